// Runs the built server with the largest design that it allows, and lays as many pieces as can be
// laid without waiting a day. It then previews another, and lifts one. In a second game, each
// player's last piece goes on an exchange. The program's path is in PROGRAM, and its address in
// URL.
import exec
import json { Json }
import settings
import unix
import web

data Login is Json { name: Text, password: Text }
data Joined is Json { token: Text }
data Saved is Json { id: Text, invitation: Text = "" }
data NewGame is Json { design: Text, seats: Int }
data Joining is Json { invitation: Text }
data Point { x: Text, y: Text }
data Fit { piece: Text, rotation: Int, at: Point }
data Edge { tile: Int?, dead: Bool, fits: List<Fit> }
data Outline is Json { tile_count: Int, edges: List<Edge>, next: Int? }
data Move is Json { piece: Text, color: Text, rotation: Int, at: Point }
data Moved is Json { tile: Int }
data Previewed is Json { picture: Text }
data Lifting is Json { tile: Int }
data Exchange is Json { tile: Int, color: Text }

data Side { length: Text, angle: Int }
data Shape { sides: List<Side>, repeat: Int = 1 }
data Piece { name: Text, shape: Shape, colors: List<Text>, is_star: Bool = true }
data Color { name: Text, rgb: Text = "#1f7a5a" }
data Cut { piece: Text, color: Text }

data Design is Json {
  name: Text,
  colors: List<Color>,
  pieces: List<Piece>,
  frame: Shape,
  tray: List<Cut>,
}

const seats = 8
const tray_size = 16
const rosettes: Str = embed "../designs/four-rosettes.json"

fn side(length: Int, angle: Int) -> Side { Side { length: "{length}", angle } }

// It has 32 corners and no symmetry, so it fits in a great many ways.
fn comb(back: Int) -> Shape {
  var sides: List<Side> = [side(15, 90), side(back, 90)]
  for _ in 0..7 {
    sides += [side(1, 90), side(1, 270), side(1, 270), side(1, 90)]
  }

  Shape { sides: sides + [side(1, 90), side(back, 90)] }
}

fn largest_design() -> Design {
  colors = List.filled_by(16, i => "color {i}")
  stairs = List.filled_by(30, i => side(1000, if i % 2 == 0 { 270 } else { 90 }))
  Design {
    name: "Combs",
    colors: colors.map(name => Color { name }),
    pieces: List.filled_by(16, i => Piece { name: "comb {i}", shape: comb(2 + i), colors }),
    frame: Shape { sides: stairs + [side(1000, 90)], repeat: 4 },
    tray: List.filled(tray_size, Cut { piece: "comb 0", color: "color 0" }),
  }
}

// Starts the server, and waits until it says that it's ready.
fn start() -> exec.Child {
  program = settings.program("PROGRAM") else panic("PROGRAM isn't set")
  options = exec.Start { output: :pipe, error: :inherit, overrides: exec.any_environment() }
  :started(server) = exec.start(program, options) else panic("the server didn't start")
  if Exec.stream(server, :output)?.next() is none { panic("the server didn't start") }
  server
}

fn sign_up(name: Str) -> web.Client {
  url = settings.url("URL") else panic("URL isn't set")
  var api = web.Client { site: web.site(url) }
  token =
    api.post_json<Joined>("/join", json.encode(Login { name, password: "a long password" })).token
  api.auth = web.bearer_from_secret(copy token, url)
  api
}

// The first place that the outline offers for a piece from the tray.
fn first_move(player: web.Client, game: Str) -> Move {
  var from = 0
  loop {
    page = player.get_json<Outline>("/games/{game}/outline?limit=4&from={from}")
    if page.edges.flat_map(edge => edge.fits).first_where(it => it.piece == "comb 0") is some(fit) {
      return Move { piece: fit.piece, color: "color 0", rotation: fit.rotation, at: fit.at }
    }

    from = page.next else panic("nothing fits")
  }
}

// Returns the id of a game in which all the players have seats.
fn start_game(players: [web.Client], design: Design) -> Text {
  saved = players[0].post_json<Saved>("/designs", json.encode(design))
  game = players[0].post_json<Saved>("/games", json.encode(NewGame { design: saved.id, seats }))
  for player in players {
    _ = player.post_json<Saved>("/games/{game.id}/join", json.encode(Joining {
      invitation: game.invitation,
    }))
  }

  game.id
}

fn lay(player: web.Client, game: Str, move: Move) {
  _ = player.post_json<Moved>("/games/{game}/moves", json.encode(move))
}

fn preview_and_lift(player: web.Client, game: Str) {
  previewed =
    player.post_json<Previewed>("/games/{game}/previews", json.encode(first_move(player, game)))
  if previewed.picture.count("</text>") != seats * tray_size + 1 { panic("a tile has no number") }

  var from = 0
  loop {
    page = player.get_json<Outline>("/games/{game}/outline?from={from}")
    if page.edges.first_where(edge => edge.dead)?.tile is some(tile) {
      _ = player.post_json<Saved>("/games/{game}/lifts", json.encode(Lifting { tile }))
      break
    }

    from = page.next else panic("no tile has a dead edge")
  }

  if player.get_json<Outline>("/games/{game}/outline").tile_count != seats * tray_size - 1 {
    panic("the lifted tile is still on the board")
  }
}

// Plays these moves again, but spends the last round on exchanging the first round's tiles.
fn replay_and_exchange(players: [web.Client], moves: [Move]) {
  var design = largest_design()
  design.tray[0].color = "color 1"
  game = start_game(players, design)
  laid = moves.size - seats
  for turn, move in moves[..laid] { lay(players[turn % seats], game, move) }
  for seat, player in players {
    body = json.encode(Exchange { tile: seat, color: "color 1" })
    if player.post_json<Moved>("/games/{game}/exchanges", body).tile != laid + seat {
      panic("an exchanged tile didn't get the next number")
    }
  }

  if players[0].get_json<Outline>("/games/{game}/outline").tile_count != laid {
    panic("an exchange changed the count of tiles")
  }
}

fn main() {
  var server = start()
  players = List.filled_by(seats, seat => sign_up("player{seat}"))
  _ = players[0].post_json<Saved>("/designs", rosettes)
  game = start_game(players, largest_design())
  var moves = List<Move>()
  for turn in 0..seats * tray_size {
    moves.push(first_move(players[turn % seats], game))
    lay(players[turn % seats], game, moves[turn])
  }

  // The moves are really on the disk.
  _ = exec.stop(server, :kill, 0s)
  server = start()
  page = players[0].get_json<Outline>("/games/{game}/outline")
  if page.tile_count != seats * tray_size { panic("a move is lost") }
  if page.next != page.edges.size or page.edges.size >= 50 {
    panic("a page full of fits didn't end early")
  }

  preview_and_lift(players[0], game)
  replay_and_exchange(players, moves)

  // On Windows, :term is a kill.
  stopped = exec.stop(server, :term, 10s)
  if stopped is not :exited(0) and Process.system() is not :windows {
    panic("the server didn't stop cleanly")
  }
}
