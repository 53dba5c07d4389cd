// Closed rings around stars, and who closed each.
import server/store
import ./board { Board, Tile }
import ./geometry/hull { all_wedges, has_wedge }
import ./geometry/plane { Point }
import ./geometry/region { Region, corner_meets }

pub type Rings {
  pub readonly closers: Map<Size, Size> = Map(),  // From a star's number to a player's seat.
}

pub Rings is store.Row

pub fn Rings.new() -> Rings { Rings {} }

// Gives `seat` each ring that's closed and hasn't scored yet, and returns their stars.
pub fn Rings.award(edit self, board: Board, seat: Size) -> List<Size> {
  // A ring that has scored keeps its player, and is never awarded again.
  claim every star, closer in old @closers { @closers.get(star) == closer and not result.has(star) }

  // Every closed ring has now scored, and nothing else is new.
  claim every star: Size {
    if has_ring(board, star) { @closers.has(star) }
  }

  claim every star, closer in @closers {
    (old @closers).has(star) or (closer == seat and has_ring(board, star))
  }

  // It returns just the new rings, and each is a point for `seat` alone.
  claim every star: Size {
    result.has(star) == (@closers.has(star) and not (old @closers).has(star))
  }

  claim @closers.size == (old @closers).size + result.size
  claim every player: Size {
    @score(player) == (old self).score(player) + if player == seat { result.size } else { 0 }
  }

  var closed = List<Size>()
  for star in board.tiles {
    if not @closers.has(star.number) and is_ringed(board, star) {
      @closers[star.number] = seat
      closed.push(star.number)
    }
  }

  closed
}

// A point for each ring.
pub fn Rings.score(self, seat: Size) -> Int { @closers.count((_, closer) => closer == seat) }

// Whether the tile is a star whose ring has scored, or touches one, even at a point. Two pieces
// that touch always do so at a corner of one of them.
pub fn Rings.include(self, board: Board, tile: Tile) -> Bool {
  if @closers.has(tile.number) { return true }

  near = board.tiles_near(tile.region.bounds)
  contacts = board.corners_of(near).filter(corner => tile.region.touches(corner))
  near.any(position => {
    star = board.tiles[position]
    @closers.has(star.number) and contacts.any(corner => star.region.touches(corner))
  })
}

// Whether this tile is a star that other pieces shut in, along its sides and at its corners. Any
// opening would end at a corner of the star or of a neighbor, so it's enough to look at those.
pub fn is_ringed(board: Board, star: Tile) -> Bool {
  claim result == is_ringed_star(board, star)

  if board.design.piece(star.placement.piece)?.is_star != true { return false }

  near = board.tiles_near(star.region.bounds)

  prove every other in board.tiles {
    every point: Point {
      if star.region.comes_to(point) and other.region.comes_to(point) {
        other.region.bounds.meets(star.region.bounds)
      }
    }
  } by {
    corner_meets(star.region, other.region, point)
  }

  // The star's own corners come first, since they settle most cases at once.
  star.region.corners().all(corner => is_buried(board, corner, near))
    and board.corners_of(near).all(corner => {
      not star.region.touches(corner) or is_buried(board, corner, near)
    })
}

fn is_buried(board: Board, point: Point, near: [Size]) -> Bool {
  claim if every position, tile in board.tiles {
    near.has(position) or not tile.region.reaches(point)
  } {
    result == has_tiles_all_round(board, point)
  }

  filled = board.wedges_at(point, near)
  prove (filled == all_wedges) == every wedge in 0..8 { has_wedge(filled, wedge) } by bits
  filled == all_wedges
}

// Whether the tile with this number is on the board, and is a star whose ring is closed.
pub spec fn has_ring(board: Board, number: Size) -> Bool {
  any tile in board.tiles { tile.number == number and is_ringed_star(board, tile) }
}

spec fn is_ringed_star(board: Board, tile: Tile) -> Bool {
  board.design.piece(tile.placement.piece)?.is_star == true and is_shut_in(board, tile.region)
}

// There are tiles all round each of its corners, and each corner of a tile that it touches.
spec fn is_shut_in(board: Board, star: Region) -> Bool {
  every side in star.sides { has_tiles_all_round(board, side.from) } and every tile in board.tiles {
    every side in tile.region.sides {
      if star.reaches(side.from) { has_tiles_all_round(board, side.from) }
    }
  }
}

spec fn has_tiles_all_round(board: Board, point: Point) -> Bool {
  opaque
  every wedge in 0..8 {
    any tile in board.tiles { tile.region.fills(point, wedge) }
  }
}
