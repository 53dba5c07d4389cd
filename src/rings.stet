// Closed rings around stars, and who closed each.
import server/store
import ./board { Board }
import ./geometry/hull { all_wedges }

pub type Rings {
  pub readonly closers: Map<Size, Size> = Map(),  // From a star's position to a player's seat.
}

pub Rings is store.Row

pub fn Rings.new() -> Rings { Rings {} }

// Gives `seat` each ring that's closed and hasn't scored yet, and returns their stars.
pub fn Rings.award(edit self, board: Board, seat: Size) -> List<Size> {
  // A ring that has scored keeps its player, and is never awarded again.
  claim every star, closer in old @closers { @closers.get(star) == closer and not result.has(star) }

  // Every closed ring has now scored, and nothing else is new.
  claim every star in 0..board.tiles.size {
    if is_ringed(board, star) { @closers.has(star) }
  }

  claim every star, closer in @closers {
    (old @closers).has(star)
      or (closer == seat and star < board.tiles.size and is_ringed(board, star))
  }

  var closed = List<Size>()
  for star in 0..board.tiles.size {
    if not @closers.has(star) and is_ringed(board, star) {
      @closers[star] = seat
      closed.push(star)
    }
  }

  closed
}

// A point for each ring.
pub fn Rings.score(self, seat: Size) -> Int { @closers.count((_, closer) => closer == seat) }

// Whether this tile is a star that other pieces shut in, along its sides and at its corners. Any
// opening would end at a corner of the star or of a neighbor, so it's enough to look at those.
pub fn is_ringed(board: Board, position: Size) -> Bool {
  require position < board.tiles.size

  star = board.tiles[position]
  if board.design.piece(star.placement.piece)?.is_star != true { return false }

  near = board.tiles_near(star.region.bounds)

  // The star's own corners come first, since they settle most cases at once.
  star.region.corners().all(corner => board.wedges_at(corner, near) == all_wedges)
    and board.corners_of(near).all(corner => {
      star.region.wedges_at(corner) == 0 or board.wedges_at(corner, near) == all_wedges
    })
}
