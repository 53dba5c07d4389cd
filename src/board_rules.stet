// The rules for a move, as the claims state them. Unlike the code, they look at every tile on the
// board, and take no shortcuts.
part of board

// Pieces never overlap or cross the frame. This is about the polygons that their sides draw.
pub proof fn nothing_overlaps(board: Board, point: Place) {
  claim every position, tile in board.tiles {
    if is_inside(tile.region.sides, point) {
      not is_outside(board.design.frame.trace(0), point)
        and every earlier in 0..position { not is_inside(board.tiles[earlier].region.sides, point) }
    }
  }
}

// What `mold` returns. A spec needs a value even for a piece that isn't in the design.
pub spec fn Board.mold_of(self, piece: Str, heading: Int) -> Region {
  @molds.get(piece)?.get(heading) else @wall
}

pub spec fn Board.obstructs(self, mold: Region, at: Point) -> Bool {
  mold.runs_into(at, @wall) or any tile in @tiles { mold.runs_into(at, tile.region) }
}

pub spec fn Board.keeps_the_rules(self, tile: Tile) -> Bool {
  @rests_on_an_edge(tile.region) and @keeps_corners_wide(tile.region) and @keeps_colors_apart(tile)
}

// One of its sides lies against the frame or a tile, and ends at a corner that's already there.
spec fn Board.rests_on_an_edge(self, region: Region) -> Bool {
  any side in region.sides {
    (@wall.sides.any(it => side.lies_against(it))
        or any tile in @tiles { tile.region.sides.any(it => side.lies_against(it)) })
      and (@has_corner(side.from) or @has_corner(side.to))
  }
}

spec fn Board.has_corner(self, point: Point) -> Bool {
  @wall.has_corner(point) or any tile in @tiles { tile.region.has_corner(point) }
}

// It leaves no sharp gap at its own corners, or where it touches a corner of the frame or of a
// tile.
spec fn Board.keeps_corners_wide(self, region: Region) -> Bool {
  every side in region.sides { not @is_sharp_at(side.from, region) }
    and every side in @wall.sides { not @is_sharp_at(side.from, region) }
    and every tile in @tiles {
      every side in tile.region.sides { not @is_sharp_at(side.from, region) }
    }
}

// Whether `region` touches the point, and would leave a gap there that's sharper than any piece.
spec fn Board.is_sharp_at(self, point: Point, region: Region) -> Bool {
  opaque
  region.contains(point) and any edge in 0..8 {
    @is_filled(point, edge, region)
      and not @is_filled(point, (edge + 1) % 8, region)
      and any width in 1..8 {
        45 * width < @sharpest_angle and @is_filled(point, (edge + 1 + width) % 8, region)
      }
  }
}

spec fn Board.is_filled(self, point: Point, wedge: Int, added: Region) -> Bool {
  opaque
  added.fills(point, wedge)
    or @wall.fills(point, wedge)
    or any tile in @tiles { tile.region.fills(point, wedge) }
}

spec fn Board.keeps_colors_apart(self, tile: Tile) -> Bool {
  every other in @tiles {
    if tile.region.lies_against(other.region) {
      not @design.keeps_apart(tile.placement.color, other.placement.color)
    }
  }
}

// No other tile that it lies against is kept apart from this color.
pub spec fn Board.may_recolor(self, tile: Tile, color: Name) -> Bool {
  every other in @tiles {
    if other.number != tile.number and tile.region.lies_against(other.region) {
      not @design.keeps_apart(color, other.placement.color)
    }
  }
}

// Whether the two boards have the same tiles, but for this one's color and number.
pub spec fn Board.has_recolored(self, before: Board, was: Tile, color: Name) -> Bool {
  successor = Tile {
    number: before.next_number,
    placement: Placement { ..was.placement, color },
    region: was.region,
  }

  @design == before.design
    and before.tiles.has(was)
    and @tiles.has(successor)
    and every tile in before.tiles { tile == was or @tiles.has(tile) }
    and every tile in @tiles {
      tile == successor or (before.tiles.has(tile) and tile.number != was.number)
    }
}

pub spec fn Board.includes_all_near(self, positions: [Size], bounds: Hull) -> Bool {
  every position in positions { position < @tiles.size } and every position, tile in @tiles {
    if tile.region.bounds.meets(bounds) { positions.has(position) }
  }
}

pub spec fn Board.listing(self) -> [(Int, Placement)] {
  @tiles.map(tile => (Int(tile.number), tile.placement))
}

// On boards of one design, a tile's number and placement settle the rest of it.
pub proof fn tiles_agree(one: Board, other: Board) {
  require one.design == other.design
  claim every ours in one.tiles {
    every theirs in other.tiles {
      if ours.number == theirs.number and ours.placement == theirs.placement { ours == theirs }
    }
  }
}

// A tile's color has no bearing on the area that it takes up.
pub proof fn regions_agree(one: Board, other: Board) {
  require one.design == other.design
  claim every ours in one.tiles {
    every theirs in other.tiles {
      if ours.placement.is_in_place_of(theirs.placement) { ours.region == theirs.region }
    }
  }
}

// So a board that's rebuilt from a saved game is the one that the moves were made on.
pub proof fn placements_decide(one: Board, other: Board) {
  require one.design == other.design, one.tiles.size == other.tiles.size
  require one.next_number == other.next_number
  require every position, tile in one.tiles {
    tile.number == other.tiles[position].number
      and tile.placement == other.tiles[position].placement
  }

  claim identical(one, other)
}
