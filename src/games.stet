// The routes that set up, show and end games.
import json { Json }
import uuid
import server/http { Created, Reply, Request, Response, SignedIn }
import server/private_rows { Private }
import server/verbs { Verbs }
import ./access
import ./design { Design }
import ./game { Game, SeatCount }
import ./refusals
import ./state { database, SavedGame }
import ./views { GameSummary, GameView }

pub fn add_routes(edit router: http.Router<Text>) {
  router.write("POST /games", create)
  router.read("GET /games", list)
  router.read("GET /games/:id", show)
  router.read("GET /games/:id/design", show_design)
  router.write("POST /games/:id/join", join)
  router.write("POST /games/:id/leave", leave)
  router.write("POST /games/:id/end", end)
  router.write("DELETE /games/:id", delete)
}

data NewGame is Json { design: Text, seats: SeatCount = 2 }
data Opened is Json { id: Text, invitation: Text }

// The game gets its own copy of the design, which the teacher is then free to delete.
fn create(caller: SignedIn<Text>, request: Request, new: NewGame) -> Response {
  database.write(request, caller, (state, tx) => {
    game = Game(access.design(state, access.writer_for(tx), new.design), new.seats)
    (id, invitation) = (tx.new_id(), "{uuid.v4(Random.bytes(16))}")
    state.games.insert(id, Private(tx.user_id, SavedGame { teacher: tx.user_id, invitation, game }))
    tx.mark_response_secret()
    Created(Opened { id, invitation }).respond()
  })
}

type PageSize = Int where 1 <= it <= 100
data Wanted is http.Query { from: Text = "", limit: PageSize = 50 }

data GameList { games: List<GameSummary>, next: Text? }
GameList is Json { writes_null = true }

// The games that the caller teaches or plays in, newest first.
fn list(caller: SignedIn<Text>, request: Request, wanted: Wanted) -> GameList {
  database.read(request, state => {
    viewer = access.viewer_for(caller)
    rows = state.games.all_with_key(it => it.person, viewer.id()).reversed()
    page = rows.page(wanted.from, wanted.limit, (id, stored) => {
      views.summary(id, try access.read_game(viewer, stored), viewer.id())
    })

    GameList { games: page.items, next: page.next }
  })
}

fn show(caller: SignedIn<Text>, request: Request, id: Str) -> GameView {
  people = database.members()
  database.read(request, state => {
    viewer = access.viewer_for(caller)
    game = access.game(state, viewer, id)
    views.game(id, game, viewer.id(), people, access.invitation(state, viewer, id))
  })
}

fn show_design(caller: SignedIn<Text>, request: Request, id: Str) -> Design {
  database.read(request, state => access.game(state, access.viewer_for(caller), id).design)
}

data Joining is Json { invitation: Text }

fn join(caller: SignedIn<Text>, request: Request, id: Str, joining: Joining) -> Response {
  database.write(request, caller, (state, tx) => {
    var game = access.invited_game(state, id, joining.invitation)
    game.join(tx.user_id) catch refusal { fail refusals.of_game(refusal) }
    state.update_game(id, game)
    http.json_of(200, views.summary(id, game, tx.user_id))
  })
}

fn leave(caller: SignedIn<Text>, request: Request, id: Str) -> Response {
  database.write(request, caller, (state, tx) => {
    var game = access.game(state, access.writer_for(tx), id)
    game.leave(tx.user_id) catch refusal { fail refusals.of_game(refusal) }
    state.update_game(id, game)
    http.empty(204)
  })
}

fn end(caller: SignedIn<Text>, request: Request, id: Str) -> Response {
  database.write(request, caller, (state, tx) => {
    var game = access.taught_game(state, access.writer_for(tx), id)
    game.end_early() catch refusal { fail refusals.of_game(refusal) }
    state.update_game(id, game)
    http.empty(204)
  })
}

fn delete(caller: SignedIn<Text>, request: Request, id: Str) -> Response {
  database.write(request, caller, (state, tx) => {
    _ = access.taught_game(state, access.writer_for(tx), id)  // This fails for anyone else.
    state.games.remove(id)
    http.empty(204)
  })
}
