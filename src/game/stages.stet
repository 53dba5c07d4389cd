// Whose turn it is, when a game ends, and who has won it.
part of game

// With two passes, a player can swap a piece on the first and still lay it on their next turn.
const passes_to_end = 2

pub fn Game.is_over(self) -> Bool { @stage is :over(_) }

// The seat whose turn it is. It fails outside play.
pub fn Game.mover(self) -> Size {
  match @stage {
    :waiting => fail Refusal.not_started
    :over(_) => fail Refusal.game_over
    :turn_of(seat) => seat
  }
}

fn Game.stage_after(self, seat: Size) -> Stage { @stage_from(seat + 1) }

// Gives the turn to the first player from this seat on who hasn't left, unless the game is over.
fn Game.stage_from(self, first: Size) -> Stage {
  claim result is not :waiting and result != :over(:frame_full)
  claim if @laid.size >= max_tiles { result == :over(:tile_limit) }

  if @laid.size >= max_tiles { return :over(:tile_limit) }

  for offset in 0..@players.size {
    seat = (first + offset) % @players.size
    if @players[seat].has_left { continue }
    all_passed = @players.all(player => player.has_left or player.passes >= passes_to_end)
    return if all_passed { :over(:all_passed) } else { :turn_of(seat) }
  }

  :over(:all_left)
}

pub fn Game.end_early(edit self) {
  if @is_over() { fail Refusal.game_over }
  @stage = :over(:ended_by_teacher)
}

// Once the game is over, the seats with the most rings among those who stayed. It takes a ring to
// win.
pub fn Game.winners(self) -> List<Size> {
  claim every seat: Size {
    result.has(seat)
      == (@is_over()
        and @final_score(seat) > 0
        and every other in 0..@players.size { @final_score(other) <= @final_score(seat) })
  }

  if not @is_over() { return [] }

  var winners = List<Size>(), best = 1
  for seat, player in @players {
    invariant best >= 1 and (best == 1 or any other in 0..seat { @final_score(other) == best })
    invariant every other in 0..seat { @final_score(other) <= best }
    invariant every other: Size {
      winners.has(other) == (other < seat and @final_score(other) == best)
    }

    score = @rings.score(seat)
    if player.has_left or score < best { continue }
    if score > best { winners.clear() }
    best = score
    winners.push(seat)
  }

  winners
}
