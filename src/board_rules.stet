// The rules for a move, as the claims state them. Unlike the code, they look at every tile on the
// board, and take no shortcuts.
part of board

pub spec fn Board.keeps_the_rules(self, tile: Tile) -> Bool {
  @rests_on_an_edge(tile.region) and @keeps_colors_apart(tile)
}

// One of its sides lies against the frame or a tile, and ends at a corner that's already there.
spec fn Board.rests_on_an_edge(self, region: Region) -> Bool {
  any side in region.sides {
    (@wall.sides.any(it => side.lies_against(it))
        or any tile in @tiles { tile.region.sides.any(it => side.lies_against(it)) })
      and (@has_corner(side.from) or @has_corner(side.to))
  }
}

spec fn Board.has_corner(self, point: Point) -> Bool {
  @wall.has_corner(point) or any tile in @tiles { tile.region.has_corner(point) }
}

spec fn Board.keeps_colors_apart(self, tile: Tile) -> Bool {
  every other in @tiles {
    if tile.region.lies_against(other.region) {
      not @design.keeps_apart(tile.placement.color, other.placement.color)
    }
  }
}
