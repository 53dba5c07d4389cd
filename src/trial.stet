// A turn that's been taken on a copy of a game, and isn't saved yet. Judging one can take seconds,
// so that's done before the change that saves it.
import ./design { Cut, Name }
import ./game { Game }
import ./placement { Placement }

// The turns that need the board, which a pass doesn't.
pub type Turn =
  | lay(placement: Placement, order: Cut)
  | lift(Int)
  | exchange(number: Int, color: Name, order: Cut?)

pub type Trial { before: Game, after: Game, pub readonly closed_rings: List<Size> }
  claim @after.keeps_history_of(@before)

// Fails just as `Game.lay`, `Game.lift` or `Game.exchange` does.
pub fn Trial.new(take game: Game, member: Str, turn: Turn, now: Moment) -> Trial {
  var after = copy game, closed_rings = List<Size>()
  match turn {
    :lay(placement, order) => closed_rings = after.lay(member, placement, order, now)
    :lift(number) => after.lift(member, number)
    :exchange(number, color, order) => after.exchange(member, number, color, order, now)
  }

  Trial { before: game, after, closed_rings }
}

// The game after the turn. It's none if `current` isn't the game that the turn was tried on, since
// saving it would then undo what has happened in the meantime.
pub fn Trial.outcome_for(self, current: Game) -> Game? {
  claim (result is none) == (current != @before)
  claim if result is some(game) { identical(game, @after) and game.keeps_history_of(current) }

  if current == @before { @after } else { none }
}
