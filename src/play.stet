// The routes for taking a turn, and for seeing what could be laid.
import error
import format
import json { Json }
import server/http { Created, Reply, Request, Response, SignedIn }
import server/verbs { Verbs }
import ./access { Viewer }
import ./board { Misfit }
import ./design { Cut, Name }
import ./game { Game, Refusal, Swap }
import ./geometry/plane { Point }
import ./outline { Fit, OpenEdge }
import ./picture
import ./placement { Placement, Rotation }
import ./preview { Preview }
import ./refusals
import ./state { database, State }
import ./tray { TrayRefusal }
import ./trial { Trial, Turn }
import ./views { GameSummary }

pub fn add_routes(edit router: http.Router<Text>) {
  router.write("POST /games/:id/moves", lay)
  router.write("POST /games/:id/lifts", lift)
  router.write("POST /games/:id/exchanges", exchange)
  router.write("POST /games/:id/passes", pass)
  router.read("POST /games/:id/previews", show_preview)
  router.read("GET /games/:id/outline", show_outline)
  router.read("GET /games/:id/picture", show_picture)
}

// Without an `order`, the replacement is the same as the piece that was laid.
data Move is Json { piece: Name, color: Name, rotation: Rotation = 0, at: Point, order: Cut? }

data Moved is Json { tile: Size, closed_rings: List<Size>, score: Int, game: GameSummary }

fn lay(caller: SignedIn<Text>, request: Request, id: Str, move: Move) -> Response {
  placement = Placement {
    piece: move.piece,
    color: move.color,
    rotation: move.rotation,
    at: move.at,
  }

  take_turn(caller, request, id, :lay(placement, move.order else placement.cut()))
}

data Lifting is Json { tile: Int }

fn lift(caller: SignedIn<Text>, request: Request, id: Str, lifting: Lifting) -> Response {
  take_turn(caller, request, id, :lift(lifting.tile))
}

data Exchange is Json { tile: Int, color: Name, order: Cut? }

fn exchange(caller: SignedIn<Text>, request: Request, id: Str, asked: Exchange) -> Response {
  take_turn(caller, request, id, :exchange(asked.tile, asked.color, asked.order))
}

// If the game changes while the turn is being judged, it's judged again.
fn take_turn(caller: SignedIn<Text>, request: Request, id: Str, turn: Turn) -> Response {
  loop {
    now = Clock.now()
    verdict = database.read(request, state => {
      Verdict.accepted(try_turn(state, access.viewer_for(caller), id, turn, now) catch refusal {
        return Verdict.refused(refusal)
      })
    })

    return save_turn(
      caller, request, id, turn, verdict,
    ) catch error.Error { code: "game_changed", .. } {
      continue
    }
  }
}

// A refusal waits for the write too, since a retry of a turn that was taken gets its first reply.
type Verdict = accepted(Trial) | refused(error.Error)

fn try_turn(state: State, viewer: Viewer, id: Str, turn: Turn, now: Moment) -> Trial {
  game = access.game(state, viewer, id)
  Trial(game, viewer.id(), turn, now) catch e {
    fail match e {
      Refusal(refusal) => refusals.of_game(refusal)
      TrayRefusal(refusal) => refusals.of_tray(refusal)
      Misfit(misfit) => refusals.of_misfit(misfit)
    }
  }
}

fn save_turn(
  caller: SignedIn<Text>,
  request: Request,
  id: Str,
  turn: Turn,
  verdict: Verdict,
) -> Response {
  database.write(request, caller, (state, tx) => {
    trial = match verdict {
      :accepted(it) => it
      :refused(refusal) => fail refusal
    }

    game = trial.outcome_for(access.game(state, access.writer_for(tx), id)) else {
      tx.rollback()  // This lets the request write again.
      fail error.conflict("the game has changed", code: "game_changed")
    }

    state.update_game(id, game)
    summary = views.summary(id, game, tx.user_id)
    if turn is :lift(_) { return http.json_of(200, summary) }

    score = game.rings.score(summary.your_seat else panic("whoever moved has a seat"))
    Created(Moved {
      tile: game.laid.size - 1,
      closed_rings: trial.closed_rings,
      score,
      game: summary,
    }).respond()
  })
}

data Passing is Json { swap: Swap? }

fn pass(caller: SignedIn<Text>, request: Request, id: Str, passing: Passing) -> Response {
  database.write(request, caller, (state, tx) => {
    var game = access.game(state, access.writer_for(tx), id)
    game.pass(tx.user_id, passing.swap, tx.now) catch e {
      fail match e {
        Refusal(refusal) => refusals.of_game(refusal)
        TrayRefusal(refusal) => refusals.of_tray(refusal)
      }
    }

    state.update_game(id, game)
    http.json_of(200, views.summary(id, game, tx.user_id))
  })
}

// Fits are what a page costs, so it ends early with the edge that brings it to this many.
const fits_per_page = 500

type PageSize = Int where 1 <= it <= 50
data Wanted is http.Query { from: Size = 0, limit: PageSize = 50 }

// Pages belong together only while `version` stays the same.
data OutlinePage {
  version: Size,
  tile_count: Size,
  edge_count: Size,
  edges: List<EdgeView>,
  next: Size?,
}

OutlinePage is Json { writes_null = true }

data EdgePlace { from: Point, to: Point, heading: Rotation, tile: Size? }
EdgePlace is Json { writes_null = true }

data EdgeView { place: format.Flat<EdgePlace>, dead: Bool, fits: List<Fit> }

fn show_outline(caller: SignedIn<Text>, request: Request, id: Str, wanted: Wanted) -> OutlinePage {
  database.read(request, state => {
    outline_page(access.game(state, access.viewer_for(caller), id), wanted.from, wanted.limit)
  })
}

fn outline_page(shown: Game, from: Size, limit: Size) -> OutlinePage {
  claim if shown.board() returns board and outline.open_edges(board) returns all_edges {
    every i, view in result.edges {
      all_edges.get(from + i) is some(edge)
        and view.place.value == place_of(edge)
        and view.dead == outline.is_dead(board, all_edges, edge.segment)
    }
  }

  board = shown.board()
  all_edges = outline.open_edges(board)
  asked = all_edges[min(from, all_edges.size)..].first_items(limit)
  fits = outline.fits_by_edge(board, asked.map(edge => edge.segment), fits_per_page)
  edges = List.filled_by(fits.size, i => edge_view(asked[i], fits[i]))
  next = from + edges.size

  OutlinePage {
    version: shown.version(),
    tile_count: board.tiles.size,
    edge_count: all_edges.size,
    edges,
    next: if next < all_edges.size { next } else { none },
  }
}

fn edge_view(edge: OpenEdge, take fits: List<Fit>) -> EdgeView {
  EdgeView { place: format.Flat(place_of(edge)), dead: fits.is_empty(), fits }
}

fn place_of(edge: OpenEdge) -> EdgePlace {
  EdgePlace {
    from: edge.segment.from,
    to: edge.segment.to,
    heading: edge.segment.heading * 45,
    tile: edge.tile,
  }
}

fn show_picture(caller: SignedIn<Text>, request: Request, id: Str) -> Response {
  svg = database.read(
    request,
    state => picture.draw(access.game(state, access.viewer_for(caller), id)),
  )
  http.bytes(200, "image/svg+xml", svg.into_bytes())
}

// A move's body, whose `order` isn't looked at.
data DryMove is Json { placement: format.Flat<Placement>, order: json.RawJson? }

data PreviewView is Json { closed_rings: List<Size>, dead_edges: List<EdgePlace>, picture: Text }

fn show_preview(caller: SignedIn<Text>, request: Request, id: Str, move: DryMove) -> PreviewView {
  database.read(request, state => {
    game = access.game(state, access.viewer_for(caller), id)
    shown = Preview(game, move.placement.value) catch e {
      fail match e {
        Refusal(refusal) => refusals.of_game(refusal)
        Misfit(misfit) => refusals.of_misfit(misfit)
      }
    }

    PreviewView {
      closed_rings: shown.closed_rings,
      dead_edges: shown.dead_edges.map(place_of),
      picture: shown.picture,
    }
  })
}
