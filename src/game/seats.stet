// Joining and leaving a game.
part of game

pub fn Game.seat_of(self, member: Str) -> Size? { @players.find_where(it => it.member == member) }

// Play begins when the last seat is taken.
pub fn Game.join(edit self, member: Str) {
  // The newcomer holds the design's tray, and can use all of it whatever the date.
  claim if succeeds {
    @players.size == (old @players).size + 1 and every position, cut in @design.tray {
      @players[(old @players).size].tray.get(position) is some(held)
        and held.cut == cut
        and held.ready_at <= Moment.epoch()
    }
  }

  if @seat_of(member) is not none { fail Refusal.already_seated }
  if @stage is not :waiting { fail Refusal.not_waiting }

  starting_tray = @design.tray.map(cut => Held { cut, ready_at: Moment.epoch() })
  @players.push(Player { member, tray: starting_tray })
  if @players.size == @seat_count { @stage = :turn_of(0) }
}

// Before play begins this frees the seat. Afterward the player's turns are skipped.
pub fn Game.leave(edit self, member: Str) {
  claim succeeds == ((old self).seat_of(member) is not none and not (old self).is_over())

  seat = @seat_of(member) else fail Refusal.not_playing
  match copy @stage {
    :waiting => _ = @players.remove(seat)
    :over(_) => fail Refusal.game_over
    :turn_of(mover) => {
      @players[seat].has_left = true
      @stage = @stage_from(mover)
    }
  }
}
