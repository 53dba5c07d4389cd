// The pieces that lie in a frame, and the rules for laying another.
part board_rules

import ./design { Design, Name }
import ./geometry/enclosure { is_inside, is_outside }
import ./geometry/hull { Hull, Wedges, has_wedge }
import ./geometry/plane { Heading, Place, Point, Segment }
import ./geometry/region { Region, corner_meets, neighbors_meet }
import ./geometry/shape { Angle }
import ./placement { Placement, Rotation }

// Players know a tile by its number, which never changes. Its position in a Board's list can.
pub data Tile { number: Size, placement: Placement, region: Region }

// Each piece at the origin, by its heading.
type Molds = Map<Name, List<Region>>

pub type Board {
  pub readonly design: Design,
  pub readonly wall: Region,
  pub readonly tiles: List<Tile> = [],  // In the order that they were laid.
  pub readonly next_number: Size = 0,
  molds: Molds,
  sharpest_angle: Angle,
}
  // No point is inside two pieces, and every piece is inside the frame.
  claim every later, tile in @tiles {
    every earlier in 0..later { tile.region.is_apart_from(@tiles[earlier].region) }
  }
  claim every tile in @tiles { tile.region.is_walled_in_by(@wall) }

  // Those claims are about cells, which leave out no part of a piece or of the wall.
  claim every _, molds in @molds { molds.all(mold => mold.holds_its_inside()) }
  claim every tile in @tiles { tile.region.holds_its_inside() }
  claim @wall.holds_the_outside_of(@design.frame.trace(0))

  // No two tiles have the same number.
  claim every later, tile in @tiles {
    tile.number < @next_number
      and every earlier in 0..later { @tiles[earlier].number < tile.number }
  }

  // All else follows from the design and the placements.
  claim @wall == Region.outside(@design.frame.trace(0))
  claim identical(@molds, molds_of(@design)) and @sharpest_angle == @design.sharpest_angle()
  claim every tile in @tiles {
    @design.offers(tile.placement.cut()) and tile.region == cast(@molds, tile.placement)
  }

// Why a piece can't be laid. A number is that of the tile that's in the way.
pub type Misfit =
  | not_offered
  | overlaps(Size)
  | crosses_frame
  | not_against_edge
  | sharp_corner
  | colors_clash(Size)

// An empty frame. The design must have no fault.
pub fn Board.new(design: Design) -> Board {
  Board {
    design,
    wall: Region.outside(design.frame.trace(0)),
    molds: molds_of(design),
    sharpest_angle: design.sharpest_angle(),
  }
}

fn molds_of(design: Design) -> Molds {
  claim every name, molds in result {
    molds.size == 8 and molds.all(mold => mold.holds_its_inside()) and any piece in design.pieces {
      piece.name == name
        and every heading in 0..8 { molds[heading].sides == piece.shape.trace(heading) }
    }
  }

  Map.of(design.pieces, piece => {
    (piece.name, List.filled_by(8, heading => Region.inside(piece.shape.trace(heading))))
  })
}

// The area that a piece of the design takes up when it's laid.
fn cast(molds: Molds, placement: Placement) -> Region {
  molds[placement.piece][placement.heading()].moved(placement.at)
}

// Lays a piece as a player does, or fails with a Misfit and changes nothing.
pub fn Board.lay(edit self, placement: Placement) {
  claim succeeds == (old self).accepts(placement)
  claim if fails { identical(self, old self) }
  claim if succeeds {
    @tiles.last() is some(tile)
      and tile.placement == placement
      and tile.number == old @next_number
      and @next_number == tile.number + 1
      and @tiles == old @tiles + [tile]
      and (old self).keeps_the_rules(tile)
  }

  // It's refused for a corner or a color only if it breaks that rule.
  claim if fails :sharp_corner {
    @tile_for(placement) is some(tile) and not @keeps_corners_wide(tile.region)
  }

  claim if fails :colors_clash(_) {
    @tile_for(placement) is some(tile) and not @keeps_colors_apart(tile)
  }

  tile = @tile_for(placement) else fail Misfit.not_offered
  if @misfit(tile) is some(misfit) { fail misfit }
  @tiles.push(tile)
  @next_number += 1
}

// Whether `lay` would succeed.
pub fn Board.accepts(self, placement: Placement) -> Bool {
  claim if result {
    not @obstructs(@mold_of(placement.piece, placement.rotation / 45), placement.at)
  }

  @tile_for(placement) is some(tile) and @misfit(tile) is none
}

// Lays the teacher's piece in an empty frame, where it needn't be against an edge.
pub fn Board.lay_first(edit self, placement: Placement) {
  require @tiles.is_empty()
  claim if succeeds { @tiles.size == 1 and @tiles[0].placement == placement }
  claim if succeeds {
    @tiles[0].number == old @next_number and @next_number == @tiles[0].number + 1
  }

  claim every tile in @tiles { (old self).keeps_corners_wide(tile.region) }

  tile = @tile_for(placement) else fail Misfit.not_offered
  if @collision(tile.region) is some(misfit) { fail misfit }
  if @is_beyond_wall(tile.region) { fail Misfit.crosses_frame }
  if @leaves_sharp_corner(tile.region, []) { fail Misfit.sharp_corner }
  @tiles.push(tile)
  @next_number += 1
}

// Puts back a piece that was laid before. It only checks what the type's claims need.
pub fn Board.restore(edit self, placement: Placement) {
  claim @tiles.last() is some(tile)
    and tile.placement == placement
    and tile.number == old @next_number
    and @next_number == tile.number + 1
    and @tiles == old @tiles + [tile]

  tile = @tile_for(placement) else panic("a saved piece is in its design")
  if @collision(tile.region) is not none { panic("a saved piece overlaps nothing") }
  if @is_beyond_wall(tile.region) { panic("a saved piece is inside the frame") }
  @tiles.push(tile)
  @next_number += 1
}

// Uses up the number of a piece that's no longer on the board.
pub fn Board.skip_number(edit self) { @next_number += 1 }

// Returns none if the design has no such piece in that color.
fn Board.tile_for(self, placement: Placement) -> Tile? {
  claim if result is some(tile) { tile.region.holds_its_inside() }

  if not @design.offers(placement.cut()) { return none }
  Tile { number: @next_number, placement, region: cast(@molds, placement) }
}

// A piece of the design, with its first side leaving the origin toward `heading`.
pub fn Board.mold(self, piece: Str, heading: Heading) -> read Region {
  claim result == @mold_of(piece, heading)

  molds = @molds.get(piece) else panic("each of the design's pieces has molds")
  molds[heading]
}

// The colors in which `lay` would accept the piece there.
pub fn Board.colors_that_fit(self, name: Name, rotation: Rotation, at: Point) -> List<Name> {
  claim result.is_empty() or not @obstructs(@mold_of(name, rotation / 45), at)
  claim every color: Name {
    result.has(color) == @accepts(Placement { piece: name, color, rotation, at })
  }

  piece = @design.piece(name) else return []
  region = @mold(name, rotation / 45).moved(at)
  if @shape_misfit(region) is not none { return [] }

  bordering = @tiles_bordering(region)
  piece.colors.filter(color => @color_clash(color, bordering) is none)
}

// The number of a neighbor that this tile couldn't border if it had that color.
pub fn Board.clashing_neighbor(self, tile: Tile, color: Name) -> Size? {
  claim (result is none) == @may_recolor(tile, color)

  neighbors =
    @tiles_bordering(tile.region).filter(position => @tiles[position].number != tile.number)
  position = try @color_clash(color, neighbors)
  @tiles[position].number
}

fn Board.misfit(self, tile: Tile) -> Misfit? {
  if @shape_misfit(tile.region) is some(misfit) { return misfit }
  position = try @color_clash(tile.placement.color, @tiles_bordering(tile.region))
  :colors_clash(@tiles[position].number)
}

fn Board.shape_misfit(self, region: Region) -> Misfit? {
  if @collision(region) is some(collision) { return collision }

  near = @tiles_near(region.bounds)
  if @is_beyond_wall(region) or not @is_against_edge(region, near) { return :not_against_edge }
  if @leaves_sharp_corner(region, near) { :sharp_corner } else { none }
}

fn Board.collision(self, region: Region) -> Misfit? {
  claim if result is none { not @obstructs(region, Point {}) }
  claim if result is none {
    region.is_apart_from(@wall) and every tile in @tiles { region.is_apart_from(tile.region) }
  }

  // Recent tiles are the likeliest to be in the way.
  if @tiles.find_last_where(tile => region.overlaps(tile.region)) is some(position) {
    return :overlaps(@tiles[position].number)
  }

  if region.overlaps(@wall) { :crosses_frame } else { none }
}

// The wall is only a band, so a piece can be clear of it and still be outside the frame.
fn Board.is_beyond_wall(self, region: Region) -> Bool { not region.bounds.is_within(@wall.bounds) }

// The positions of the tiles that could touch something within `bounds`.
pub fn Board.tiles_near(self, bounds: Hull) -> List<Size> {
  claim @includes_all_near(result, bounds)

  var near = List<Size>()
  for position, tile in @tiles {
    if tile.region.bounds.touches(bounds) { near.push(position) }
  }

  near
}

// Whether one of the region's sides lies along an open edge, flush with either of its ends.
fn Board.is_against_edge(self, region: Region, near: [Size]) -> Bool {
  claim if result { @rests_on_an_edge(region) }

  near.any(position => @is_flush(region, @tiles[position].region, near))
    or @is_flush(region, @wall, near)
}

fn Board.is_flush(self, region: Region, laid: Region, near: [Size]) -> Bool {
  claim if result {
    any side in region.sides {
      any laid_side in laid.sides {
        side.lies_against(laid_side)
          and (side.from == laid_side.to
            or side.to == laid_side.from
            or @has_corner(side.from)
            or @has_corner(side.to))
      }
    }
  }

  region.sides.any(side => laid.sides.any(laid_side => {
    side.faces(laid_side) and @open_stretches(laid_side, near)
      .any(stretch => { stretch.to == side.from or stretch.from == side.to })
  }))
}

// The stretches of a tile's or the wall's side that neither the wall nor a tile in `near` covers.
pub fn Board.open_stretches(self, side: Segment, near: [Size]) -> List<Segment> {
  claim every stretch in result {
    (stretch.from == side.from or @has_corner(stretch.from))
      and (stretch.to == side.to or @has_corner(stretch.to))
  }

  claim if side.is_straight() {
    every stretch in result { stretch.is_straight() }
  }

  var stretches: List<Segment> = [side]
  cut_away(edit stretches, side, @wall)
  for position in near { cut_away(edit stretches, side, @tiles[position].region) }
  stretches
}

fn cut_away(edit stretches: List<Segment>, side: Segment, region: Region) {
  claim every stretch in stretches {
    (region.has_corner(stretch.from) or any whole in old stretches { whole.from == stretch.from })
      and (region.has_corner(stretch.to) or any whole in old stretches { whole.to == stretch.to })
  }

  claim if every whole in old stretches { whole.is_straight() } {
    every stretch in stretches { stretch.is_straight() }
  }

  for other in region.sides {
    if side.faces(other) {
      stretches = stretches.flat_map(stretch => stretch.without(other))
    }
  }
}

// A new corner can only form at one of the region's corners, or where another's corner touches it.
fn Board.leaves_sharp_corner(self, region: Region, near: [Size]) -> Bool {
  proved require @includes_all_near(near, region.bounds)
  claim result == not @keeps_corners_wide(region)

  corners = region.corners() + @wall.corners() + @corners_of(near)
  prove every tile in @tiles {
    every side in tile.region.sides {
      if @is_sharp_at(side.from, region) { tile.region.bounds.meets(region.bounds) }
    }
  } by {
    corner_meets(region, tile.region, side.from)
  }

  corners.any(corner => @leaves_sharp_gap(corner, region, near))
}

fn Board.leaves_sharp_gap(self, point: Point, region: Region, near: [Size]) -> Bool {
  proved require @includes_all_near(near, region.bounds)
  claim result == @is_sharp_at(point, region)

  own = region.wedges_at(point)
  if own == 0 { return false }

  filled = hull.either(own, hull.either(@wall.wedges_at(point), @wedges_at(point, near)))
  prove region.contains(point)
  prove every tile in @tiles {
    if tile.region.contains(point) { tile.region.bounds.meets(region.bounds) }
  } by {
    corner_meets(region, tile.region, point)
  }

  prove every wedge in 0..8 { has_wedge(filled, wedge) == @is_filled(point, wedge, region) }

  has_gap_under(filled, @sharpest_angle)
}

pub fn Board.corners_of(self, positions: [Size]) -> List<Point> {
  claim every point: Point {
    result.has(point) == any position in positions {
      @tiles[position].region.sides.any(side => side.from == point)
    }
  }

  positions.flat_map(position => @tiles[position].region.corners())
}

// The wedges around `point` that the tiles in `near` fill.
pub fn Board.wedges_at(self, point: Point, near: [Size]) -> Wedges {
  claim every wedge in 0..8 {
    has_wedge(result, wedge) == any position in near { @tiles[position].region.fills(point, wedge) }
  }

  var wedges: Wedges = 0
  for done, position in near {
    invariant every i in 0..done { near[i] < @tiles.size }

    wedges = hull.either(wedges, @tiles[position].region.wedges_at(point))
  }

  wedges
}

// Whether some run of empty wedges, between two filled ones, is narrower than `angle`.
fn has_gap_under(filled: Wedges, angle: Angle) -> Bool {
  claim result == any edge in 0..8 {
    has_wedge(filled, edge) and not has_wedge(filled, (edge + 1) % 8) and any width in 1..8 {
      45 * width < angle and has_wedge(filled, (edge + 1 + width) % 8)
    }
  }

  for edge in 0..8 {
    if not has_wedge(filled, edge) or has_wedge(filled, edge + 1) { continue }
    for width in 1..angle / 45 {
      if has_wedge(filled, edge + 1 + width) { return true }
    }
  }

  false
}

fn Board.tiles_bordering(self, region: Region) -> List<Size> {
  claim every position in result { position < @tiles.size }
  claim every position, tile in @tiles {
    result.has(position) == region.lies_against(tile.region)
  } by {
    neighbors_meet(region, tile.region)
  }

  @tiles_near(region.bounds).filter(position => region.borders(@tiles[position].region))
}

fn Board.color_clash(self, color: Str, bordering: [Size]) -> Size? {
  bordering.first_where(position => @design.keeps_apart(color, @tiles[position].placement.color))
}
