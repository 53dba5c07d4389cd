// The record of a game: the board that follows from it, and how it may grow.
part of game

pub fn Game.board(self) -> Board {
  claim @is_played_on(result)
  claim has_what_remains(result, @laid)

  var board = Board(@design)
  for done, laid in @laid {
    invariant board.next_number == done and board.listing() == remaining(@laid[..done])

    if laid.lifted_by is none { board.restore(laid.placement) } else { board.skip_number() }
  }

  board
}

// It goes up whenever the board changes: by one for a move or a lift, and by two for an exchange.
pub fn Game.version(self) -> Size { @laid.size + @laid.count(laid => laid.lifted_by is not none) }

pub fn Game.continues(self, earlier: Game) -> Bool {
  claim result == @keeps_history_of(earlier)

  @design == earlier.design
    and earlier.laid.size <= @laid.size
    and every number, laid in earlier.laid { @laid[number].continues(laid) }
    and earlier.rings.closers.all((star, seat) => {
      next = earlier.laid.size
      @rings.closers.get(star) == seat
        or (@rings.closers.get(next) == seat and @laid[next].replaces(@laid[star]))
    })
}

// Whether it's the same piece, which may have been lifted since.
fn Laid.continues(self, earlier: Laid) -> Bool {
  @placement == earlier.placement
    and @seat == earlier.seat
    and (earlier.lifted_by is none or @lifted_by == earlier.lifted_by)
}

// Whether it's the same piece in the same place as one that's been lifted, in whatever color.
fn Laid.replaces(self, other: Laid) -> Bool {
  other.lifted_by is not none
    and Placement { ..@placement, color: other.placement.color } == other.placement
}
