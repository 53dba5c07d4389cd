// What the scenes share: members, and a game that they play over HTTP.
import format
import json { Json }
import server/scenarios { Reply, TestClient, anonymous, as_user }
import ../design { Cut, Design }
import ../geometry/plane { Point }
import ../geometry/shapes { at }
import ../outline { Fit }
import ../placement { Placement }
import ../samples { stars_and_dominoes }

pub fn sign_up(name: Str) -> TestClient {
  as_user(name).with_login(anonymous().post("/join", "name={name}&password={name}+password", :form))
}

pub fn log_in(name: Str) -> TestClient {
  as_user(name)
    .with_login(anonymous().post("/login", "name={name}&password={name}+password", :form))
}

// The code of a 409.
pub fn conflict(reply: Reply) -> Text {
  expect reply.status() == 409
  reply.text_at("error")
}

// A game on the server. `game` is its path, and `players` are those that it started with, by seat.
pub data Bench { game: Text, invitation: Text, teacher: TestClient, players: List<TestClient> = [] }

// Nobody has joined yet.
pub fn Bench.open(teacher: TestClient, design: Design, seats: Size) -> Bench {
  id = teacher.post("/designs", json.encode(design)).text_at("id")
  opened = teacher.post("/games", json.object().put("design", id).put("seats", seats).finish())
  Bench { game: "/games/{opened.text_at("id")}", invitation: opened.text_at("invitation"), teacher }
}

pub fn Bench.start(teacher: TestClient, design: Design, players: [TestClient]) -> Bench {
  opened = Bench.open(teacher, design, players.size)
  for player in players { _ = opened.join(player) }
  Bench { ..opened, players }
}

// The usual game: Ann has seat 0, Bo has seat 1 if there is one, and the teacher has none.
pub fn start_bench(design: Design = stars_and_dominoes(), seats: Size = 2) -> Bench {
  Bench.start(
    sign_up("teacher"),
    design,
    ["ann", "bo"].first_items(seats).map(name => sign_up(name)),
  )
}

pub fn Bench.ann(self) -> TestClient { @players[0] }

pub fn Bench.bo(self) -> TestClient { @players[1] }

pub fn Bench.mover(self) -> TestClient { @players[@shown().int_at("turn")] }

pub fn Bench.join(self, member: TestClient) -> Reply {
  member.post("{@game}/join", json.object().put("invitation", @invitation).finish())
}

pub fn Bench.leave(self, player: TestClient) -> Reply { player.post("{@game}/leave", "") }

pub fn Bench.end(self, member: TestClient) -> Reply { member.post("{@game}/end", "") }

pub fn Bench.move(self, player: TestClient, placement: Placement) -> Reply {
  player.post("{@game}/moves", json.encode(placement))
}

// The players make these moves by turns, and each has to be accepted. Returns the last one's reply.
pub fn Bench.lay(self, placements: [Placement]) -> Reply {
  replies = placements.map(placement => @move(@mover(), placement))
  for reply in replies { expect reply.status() == 201 }
  replies[replies.size - 1]
}

pub fn Bench.preview(self, asker: TestClient, placement: Placement) -> Reply {
  asker.post("{@game}/previews", json.encode(placement))
}

pub fn Bench.lift(self, player: TestClient, tile: Int) -> Reply {
  player.post("{@game}/lifts", json.object().put("tile", tile).finish())
}

data Exchange is Json { tile: Int, color: Text, order: Cut? }

pub fn Bench.exchange(
  self,
  player: TestClient,
  tile: Int,
  color: Str,
  order: Cut? = none,
) -> Reply {
  player.post("{@game}/exchanges", json.encode(Exchange { tile, color, order }))
}

pub data Swap { give: Cut, order: Cut }
data Passing is Json { swap: Swap? }

pub fn Bench.pass(self, player: TestClient, swap: Swap? = none) -> Reply {
  player.post("{@game}/passes", json.encode(Passing { swap }))
}

pub fn Bench.shown(self) -> Reply { @ann().get(@game) }

pub fn Bench.picture(self) -> Text { @ann().get("{@game}/picture").body }

// These don't use the types in views.stet, so that a change to a reply's shape is noticed.
pub data Outline { version: Int, tile_count: Int, edges: List<Edge> }
pub Outline is Json

pub data Edge { place: format.Flat<EdgePlace>, dead: Bool, fits: List<Fit> }

pub data EdgePlace { from: Point, to: Point, heading: Int, tile: Int? }
pub EdgePlace is Json { writes_null = true }

pub fn Bench.outline(self) -> Outline { json.decode<Outline>(@ann().get("{@game}/outline").body) }

pub fn Outline.edge(self, from: Point, to: Point) -> Edge {
  @edges.first_where(it => it.place.value.from == from and it.place.value.to == to)
    else panic("there's no such edge")
}

pub fn Bench.dead_edges(self) -> List<EdgePlace> {
  @outline().edges.filter(edge => edge.dead).map(edge => edge.place.value)
}

// What a star at (0, 0) and a domino at (2, 0) leave between them in the usual game.
pub const dead_hole: List<EdgePlace> = [
  EdgePlace { from: at(2, 0), to: at(2, 1), heading: 90, tile: 2 },
  EdgePlace { from: at(1, 1), to: at(1, 0), heading: 270, tile: 1 },
  EdgePlace { from: at(2, 1), to: at(1, 1), heading: 180, tile: 0 },
  EdgePlace { from: at(1, 0), to: at(2, 0), heading: 0, tile: none },
]
