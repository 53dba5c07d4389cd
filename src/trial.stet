// A move that's been made on a copy of a game, and isn't saved yet. Judging one can take seconds,
// so that's done before the change that saves it.
import ./design { Cut }
import ./game { Game }
import ./placement { Placement }

pub type Trial { before: Game, after: Game, pub readonly closed_rings: List<Size> }
  claim @after.keeps_history_of(@before)

// Fails just as `Game.lay` does.
pub fn Trial.new(
  take game: Game,
  member: Str,
  placement: Placement,
  order: Cut,
  now: Moment,
) -> Trial {
  var after = copy game
  closed_rings = after.lay(member, placement, order, now)
  Trial { before: game, after, closed_rings }
}

// The game after the move. It's none if `current` isn't the game that the move was tried on, since
// saving it would then undo what has happened in the meantime.
pub fn Trial.outcome_for(self, current: Game) -> Game? {
  claim (result is none) == (current != @before)
  claim if result is some(game) { identical(game, @after) and game.keeps_history_of(current) }

  if current == @before { @after } else { none }
}
