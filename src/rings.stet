// Closed rings around stars, and who closed each.
import server/store
import ./board { Board, Tile }
import ./design { Name }
import ./geometry/hull { all_wedges, has_wedge }
import ./geometry/plane { Point }
import ./geometry/region { Region, corner_meets }

pub type Rings {
  pub readonly closers: Map<Size, Size> = Map(),  // From a star's number to a player's seat.
}

pub Rings is store.Row

pub fn Rings.new() -> Rings { Rings {} }

// Gives `seat` each ring that's closed and hasn't scored yet, and returns their stars.
pub fn Rings.award(edit self, board: Board, seat: Size) -> List<Size> {
  // A ring that has scored keeps its player, and is never awarded again.
  claim every star, closer in old @closers { @closers.get(star) == closer and not result.has(star) }

  // Every closed ring has now scored, and nothing else is new.
  claim every star: Size {
    if has_ring(board, star) { @closers.has(star) }
  }

  claim every star, closer in @closers {
    (old @closers).has(star) or (closer == seat and has_ring(board, star))
  }

  // It returns just the new rings, and each is a point for `seat` alone.
  claim every star: Size {
    result.has(star) == (@closers.has(star) and not (old @closers).has(star))
  }

  claim @closers.size == (old @closers).size + result.size
  claim every player: Size {
    @score(player) == (old self).score(player) + if player == seat { result.size } else { 0 }
  }

  var closed = List<Size>()
  for star in board.tiles {
    if not @closers.has(star.number) and is_ringed(board, star) {
      @closers[star.number] = seat
      closed.push(star.number)
    }
  }

  closed
}

// If this star's ring has scored, it becomes the ring of the tile that takes the star's place.
pub fn Rings.renumber(edit self, star: Size, successor: Size) {
  proved require not @closers.has(successor)
  claim @closers.get(successor) == (old @closers).get(star) and not @closers.has(star)
  claim every other: Size {
    other == star or other == successor or @closers.get(other) == (old @closers).get(other)
  }

  claim every player: Size { @score(player) == (old self).score(player) }

  if @closers.swap_remove(star) is some(closer) { @closers[successor] = closer }
}

// A point for each ring.
pub fn Rings.score(self, seat: Size) -> Int { @closers.count((_, closer) => closer == seat) }

// A tile is set if it's a star whose ring has scored, or touches one, even at a point. Two pieces
// that touch always do so at a corner of one of them.
pub fn Rings.is_tile_set(self, board: Board, tile: Tile) -> Bool {
  claim result == @is_set_by_a_ring(board, tile)

  if @closers.has(tile.number) { return true }

  near = board.tiles_near(tile.region.bounds)

  prove every other in board.tiles {
    every point: Point {
      if tile.region.contains_or_has_corner(point) and other.region.contains_or_has_corner(point) {
        other.region.bounds.meets(tile.region.bounds)
      }
    }
  } by {
    corner_meets(tile.region, other.region, point)
  }

  contacts = board.corners_of(near).filter(corner => tile.region.touches(corner))
  prove every other in board.tiles {
    every side in other.region.sides {
      if tile.region.contains(side.from) {
        other.region.has_corner(side.from) and contacts.has(side.from)
      }
    }
  }

  prove every star in board.tiles {
    if meet_at_a_corner(board, tile.region, star.region) {
      star.region.bounds.meets(tile.region.bounds)
    }
  }

  near.any(position => {
    star = board.tiles[position]
    @closers.has(star.number) and touches_star(tile.region, contacts, star.region)
  })
}

// `contacts` are the corners, its own and its neighbors', that lie on the piece. The star's are
// tried apart, since it isn't proved that a region's cells contain its own corners.
fn touches_star(piece: Region, contacts: [Point], star: Region) -> Bool {
  claim result
    == (any side in star.sides { piece.contains(side.from) }
      or any corner in contacts { star.contains(corner) })

  star.corners().any(corner => piece.touches(corner))
    or contacts.any(corner => star.touches(corner))
}

// Whether this tile is a star that other pieces shut in, along its sides and at its corners. Any
// opening would end at a corner of the star or of a neighbor, so it's enough to look at those.
pub fn is_ringed(board: Board, star: Tile) -> Bool {
  claim result == is_ringed_star(board, star)

  if board.design.piece(star.placement.piece)?.is_star != true { return false }

  near = board.tiles_near(star.region.bounds)

  prove every other in board.tiles {
    every point: Point {
      if star.region.contains_or_has_corner(point) and other.region.contains_or_has_corner(point) {
        other.region.bounds.meets(star.region.bounds)
      }
    }
  } by {
    corner_meets(star.region, other.region, point)
  }

  // The star's own corners come first, since they settle most cases at once.
  star.region.corners().all(corner => is_buried(board, corner, near))
    and board.corners_of(near).all(corner => {
      not star.region.touches(corner) or is_buried(board, corner, near)
    })
}

fn is_buried(board: Board, point: Point, near: [Size]) -> Bool {
  claim if every position, tile in board.tiles {
    near.has(position) or not tile.region.contains(point)
  } {
    result == has_tiles_all_round(board, point)
  }

  filled = board.wedges_at(point, near)
  prove (filled == all_wedges) == every wedge in 0..8 { has_wedge(filled, wedge) } by bits
  filled == all_wedges
}

// Whether the tile with this number is on the board, and is a star whose ring is closed.
pub spec fn has_ring(board: Board, number: Size) -> Bool {
  any tile in board.tiles { tile.number == number and is_ringed_star(board, tile) }
}

spec fn is_ringed_star(board: Board, tile: Tile) -> Bool {
  board.design.piece(tile.placement.piece)?.is_star == true and is_shut_in(board, tile.region)
}

// There are tiles all round each of its corners, and each corner of a tile that it touches.
spec fn is_shut_in(board: Board, star: Region) -> Bool {
  every side in star.sides { has_tiles_all_round(board, side.from) } and every tile in board.tiles {
    every side in tile.region.sides {
      if star.contains(side.from) { has_tiles_all_round(board, side.from) }
    }
  }
}

spec fn has_tiles_all_round(board: Board, point: Point) -> Bool {
  opaque
  every wedge in 0..8 {
    any tile in board.tiles { tile.region.fills(point, wedge) }
  }
}

// What `is_tile_set` returns. Unlike the code, this looks at every tile on the board.
pub spec fn Rings.is_set_by_a_ring(self, board: Board, tile: Tile) -> Bool {
  @closers.has(tile.number) or any star in board.tiles {
    @closers.has(star.number) and meet_at_a_corner(board, tile.region, star.region)
  }
}

spec fn meet_at_a_corner(board: Board, piece: Region, star: Region) -> Bool {
  any side in star.sides { piece.contains(side.from) } or any tile in board.tiles {
    any side in tile.region.sides { piece.contains(side.from) and star.contains(side.from) }
  }
}

pub spec fn Rings.stay_closed(self, before: Board, after: Board) -> Bool {
  every star, _ in @closers {
    if has_ring(before, star) { has_ring(after, star) }
  }
}

// Whether the same rings are closed on both boards, given that this tile has taken the next number.
pub spec fn has_same_rings(before: Board, exchanged: Size, after: Board) -> Bool {
  has_ring(after, before.next_number) == has_ring(before, exchanged) and every star: Size {
    star == exchanged
      or star == before.next_number
      or has_ring(after, star) == has_ring(before, star)
  }
}

// Taking off a tile that's in no scored ring leaves them all closed.
pub proof fn scored_rings_survive(rings: Rings, before: Board, lifted: Tile, after: Board) {
  require not rings.is_set_by_a_ring(before, lifted), after.design == before.design
  require every tile in after.tiles { before.tiles.has(tile) }
  require every tile in before.tiles { tile == lifted or after.tiles.has(tile) }
  claim rings.stay_closed(before, after)

  prove every point: Point {
    if has_tiles_all_round(before, point) and not lifted.region.contains(point) {
      has_tiles_all_round(after, point)
    }
  }
}

// A change of color neither opens a ring nor closes one.
pub proof fn rings_ignore_color(before: Board, was: Tile, color: Name, after: Board) {
  require after.has_recolored(before, was, color)
  require every tile in before.tiles { tile.number < before.next_number }
  claim has_same_rings(before, was.number, after)

  prove every point: Point {
    has_tiles_all_round(before, point) == has_tiles_all_round(after, point)
  }

  prove every star: Region { is_shut_in(before, star) == is_shut_in(after, star) }
}
