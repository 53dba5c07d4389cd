// The rules of a game, as the claims state them. They're kept apart from the code that they check.
part of game

// Whether the board has just the pieces that haven't been lifted, each under its own number.
pub spec fn Game.is_played_on(self, board: Board) -> Bool {
  board.design == @design
    and board.next_number == @laid.size
    and board.listing() == remaining(@laid)
}

spec fn remaining(laid: [Laid]) -> [(Int, Placement)] {
  last = laid.last() else return []
  earlier = remaining(laid[..laid.size - 1])
  if last.lifted_by is none { earlier + [(laid.size - 1, last.placement)] } else { earlier }
}

// A lifted piece isn't on the board, and every other one is.
spec fn has_what_remains(board: Board, record: [Laid]) -> Bool {
  every tile in board.tiles {
    record.get(tile.number) is some(laid)
      and laid.lifted_by is none
      and laid.placement == tile.placement
  }
    and every number, laid in record {
      laid.lifted_by is not none or any tile in board.tiles { tile.number == number }
    }
}

// Whether it has the earlier game's design, and its record of pieces, lifts and rings. If the
// next piece was exchanged for a star, it has that star's ring.
pub spec fn Game.keeps_history_of(self, earlier: Game) -> Bool {
  opaque
  @design == earlier.design
    and earlier.laid.size <= @laid.size
    and every number, laid in earlier.laid {
      @laid[number] == laid or Laid { ..@laid[number], lifted_by: none } == laid
    }
    and every star, seat in earlier.rings.closers {
      @rings.closers.get(star) == seat
        or (@rings.closers.get(earlier.laid.size) == seat
          and @laid[star].lifted_by is not none
          and @laid[star].placement.is_in_place_of(@laid[earlier.laid.size].placement))
    }
}

// It's this member's turn, and they hold such a piece that's ready.
spec fn Game.may_use(self, member: Str, cut: Cut, now: Moment) -> Bool {
  @stage is :turn_of(seat)
    and @seat_of(member) == seat
    and @players[seat].tray.any(held => held.cut == cut and held.ready_at <= now)
}

spec fn Game.keeps_trays_of(self, earlier: Game) -> Bool {
  @players.size == earlier.players.size
    and every seat, player in earlier.players { @players[seat].tray == player.tray }
}

// Whether the tray at `seat` has given up a ready piece for the order, and no other has changed.
spec fn Game.has_restocked(
  self,
  earlier: Game,
  seat: Size,
  used: Cut,
  order: Cut,
  now: Moment,
) -> Bool {
  opaque
  @players.size == earlier.players.size and every each_seat, player in earlier.players {
    if each_seat == seat {
      tray.is_restocked(player.tray, @players[seat].tray, used, order, now)
    } else {
      @players[each_seat].tray == player.tray
    }
  }
}

spec fn Game.final_score(self, seat: Size) -> Int {
  if seat < @players.size and not @players[seat].has_left { @rings.score(seat) } else { 0 }
}
