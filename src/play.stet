// The routes for taking a turn.
import error
import json { Json }
import server/http { Created, Reply, Request, Response, SignedIn }
import server/verbs { Verbs }
import ./access { Viewer }
import ./design { Cut, Name }
import ./game { Game, Swap }
import ./geometry/plane { Point }
import ./placement { Placement, Rotation }
import ./refusals
import ./state { database, State }
import ./trial { Trial, Turn }
import ./views

pub fn add_routes(edit router: http.Router<Text>) {
  router.write("POST /games/:id/moves", lay)
  router.write("POST /games/:id/lifts", lift)
  router.write("POST /games/:id/exchanges", exchange)
  router.write("POST /games/:id/passes", pass)
}

// Without an `order`, the replacement is the same as the piece that was laid. `Previewing`, in
// boards.stet, says why a preview doesn't share this.
data Move is Json { piece: Name, color: Name, rotation: Rotation = 0, at: Point, order: Cut? }

fn Move.placement(self) -> Placement {
  Placement { piece: @piece, color: @color, rotation: @rotation, at: @at }
}

fn lay(caller: SignedIn<Text>, request: Request, id: Str, move: Move) -> Response {
  placement = move.placement()
  take_turn(caller, request, id, :lay(placement, move.order else placement.cut()))
}

data Lifting is Json { tile: Int }

fn lift(caller: SignedIn<Text>, request: Request, id: Str, lifting: Lifting) -> Response {
  take_turn(caller, request, id, :lift(lifting.tile))
}

data Exchange is Json { tile: Int, color: Name, order: Cut? }

fn exchange(caller: SignedIn<Text>, request: Request, id: Str, asked: Exchange) -> Response {
  take_turn(caller, request, id, :exchange(asked.tile, asked.color, asked.order))
}

// If the game changes while the turn is being judged, it's judged again.
fn take_turn(caller: SignedIn<Text>, request: Request, id: Str, turn: Turn) -> Response {
  loop {
    now = Clock.now()
    verdict = database.read(request, state => {
      Verdict.accepted(try_turn(state, access.viewer_for(caller), id, turn, now) catch refusal {
        return Verdict.refused(refusal)
      })
    })

    return save_turn(
      caller, request, id, turn, verdict,
    ) catch error.Error { code: "game_changed", .. } {
      continue
    }
  }
}

// A refusal waits for the write too, since a retry of a turn that was taken gets its first reply.
type Verdict = accepted(Trial) | refused(error.Error)

fn try_turn(state: State, viewer: Viewer, id: Str, turn: Turn, now: Moment) -> Trial {
  game = access.game(state, viewer, id)
  refusals.as_errors(() => Trial(game, viewer.id(), turn, now))
}

fn save_turn(
  caller: SignedIn<Text>,
  request: Request,
  id: Str,
  turn: Turn,
  verdict: Verdict,
) -> Response {
  database.write(request, caller, (state, tx) => {
    trial = match verdict {
      :accepted(it) => it
      :refused(refusal) => fail refusal
    }

    game = trial.outcome_for(access.game(state, access.writer_for(tx), id)) else {
      tx.rollback()  // This lets the request write again.
      fail error.conflict("the game has changed", code: "game_changed")
    }

    state.update_game(id, game)
    reply_to(turn, id, game, tx.user_id, trial.closed_rings)
  })
}

fn reply_to(turn: Turn, id: Str, after: Game, member: Str, closed_rings: [Size]) -> Response {
  match turn {
    :lay(_, _) | :exchange(_, _, _) =>
      Created(views.moved(id, after, member, closed_rings)).respond()
    :lift(_) => http.json_of(200, views.summary(id, after, member))
  }
}

data Passing is Json { swap: Swap? }

fn pass(caller: SignedIn<Text>, request: Request, id: Str, passing: Passing) -> Response {
  database.write(request, caller, (state, tx) => {
    var game = access.game(state, access.writer_for(tx), id)
    refusals.as_errors(() => game.pass(tx.user_id, passing.swap, tx.now))
    state.update_game(id, game)
    http.json_of(200, views.summary(id, game, tx.user_id))
  })
}
