// A slow, plain version of the board's rules for the tests to compare with. It works in floats, on
// polygons that it draws itself from the design, and shares no geometry with the program.
import ./board { Misfit }
import ./design { Design, Piece }
import ./geometry/polygon { Line, Polygon, Spot, spot_of }
import ./placement { Placement }

pub data Tile { polygon: Polygon, piece: Text, color: Text, is_star: Bool }

fn Tile.new(piece: Piece, color: Str, rotation: Int, at: Spot) -> Tile {
  Tile {
    polygon: Polygon(piece.shape, at, rotation),
    piece: piece.name,
    color,
    is_star: piece.is_star,
  }
}

pub fn Tile.is_same(self, other: Tile) -> Bool {
  @piece == other.piece and @color == other.color and @polygon.is_at(other.polygon)
}

// The empty space is on the line's left.
pub data Edge { line: Line, tile: Size? }

pub data Model { design: Design, frame: Polygon, tiles: List<Tile> = [], outline: List<Edge> = [] }

pub fn Model.new(design: Design, placements: [Placement]) -> Model {
  var model = Model { design, frame: Polygon(design.frame) }
  model.tiles = placements.map(placement => model.tile_for(placement))
  model.outline = model.open_edges()
  model
}

pub fn Model.tile_for(self, placement: Placement) -> Tile {
  piece = @design.pieces.first_where(it => it.name == placement.piece) else panic("no such piece")
  Tile(piece, placement.color, placement.rotation, spot_of(placement.at))
}

// The frame, and the tiles in one part of it.
data Patch { frame: Polygon, tiles: List<Polygon> }

fn Model.around(self, polygon: Polygon) -> Patch {
  Patch {
    frame: @frame,
    tiles: @tiles.filter(tile => tile.polygon.is_near(polygon)).map(tile => tile.polygon),
  }
}

fn Patch.corners(self) -> List<Spot> { @frame.corners() + @tiles.flat_map(tile => tile.corners()) }

fn Patch.is_tiled(self, spot: Spot) -> Bool { @tiles.any(tile => tile.contains(spot)) }

fn Patch.is_empty(self, spot: Spot) -> Bool { not @is_tiled(spot) and @frame.contains(spot) }

// Cuts a side at every corner that's on it.
fn bits(side: Line, corners: [Spot]) -> List<Line> {
  stops = corners.filter(corner => side.has(corner)).sorted_by(corner => corner.distance(side.from))
  List
    .filled_by(stops.size - 1, i => Line { from: stops[i], to: stops[i + 1] })
    .filter(bit => not bit.from.is_at(bit.to))
}

fn Model.open_edges(self) -> List<Edge> {
  var edges = @around(@frame).open_stretches(@frame.sides).map(line => Edge { line, tile: none })
  for position, tile in @tiles {
    stretches =
      @around(tile.polygon).open_stretches(tile.polygon.sides.map(side => side.reversed()))
    edges += stretches.map(line => Edge { line, tile: position })
  }

  edges
}

// The stretches of these sides that have empty space on their left.
fn Patch.open_stretches(self, sides: [Line]) -> List<Line> {
  corners = @corners()
  var stretches = List<Line>()
  for side in sides {
    for run in bits(side, corners).split_where(bit => not @is_empty(bit.left())) {
      if not run.is_empty() {
        stretches.push(Line { from: run[0].from, to: run[run.size - 1].to })
      }
    }
  }

  stretches
}

// The first rule that laying this tile would break.
pub fn Model.misfit(self, tile: Tile) -> Misfit? {
  polygon = tile.polygon
  in_the_way =
    @tiles.find_last_where(it => it.polygon.is_near(polygon) and it.polygon.overlaps(polygon))
  if in_the_way is some(position) { return :overlaps(position) }
  if not polygon.is_within(@frame) { return :crosses_frame }
  if not polygon.sides.any(side => @outline.any(edge => side.is_flush_with(edge.line))) {
    return :not_against_edge
  }

  if @leaves_sharp_corner(polygon) { return :sharp_corner }
  if @tiles.find_where(it => @clash(tile, it)) is some(position) { return :colors_clash(position) }
  none
}

pub fn Model.leaves_sharp_corner(self, polygon: Polygon) -> Bool {
  var patch = @around(polygon)
  patch.tiles.push(polygon)
  angles = @design.pieces.flat_map(piece => piece.shape.sides.map(side => side.angle))
  patch.corners().filter(corner => polygon.has_on_side(corner)).any(corner => {
    wedges = corner.probes().map(probe => patch.is_empty(probe))

    // Going round twice shows every gap whole. The first and last may be cut short.
    gaps = (wedges + wedges).split_where(is_empty => not is_empty).map(run => 45 * run.size)
    gaps[1..gaps.size - 1].any(gap => gap > 0 and angles.all(angle => gap < angle))
  })
}

pub fn Model.clash(self, one: Tile, other: Tile) -> Bool {
  apart = @design.keep_apart
  if not apart.has((one.color, other.color)) and not apart.has((other.color, one.color)) {
    return false
  }

  corners = one.polygon.corners() + other.polygon.corners()
  one.polygon.sides.any(side => bits(side, corners).any(bit => other.polygon.contains(bit.right())))
}

pub fn Model.ringed_stars(self) -> List<Size> {
  List.filled_by(@tiles.size, position => Size(position)).filter(it => @is_ringed(@tiles[it]))
}

// Whether it's a star with tiles all along its sides, and all around every corner on them.
fn Model.is_ringed(self, tile: Tile) -> Bool {
  if not tile.is_star { return false }

  patch = @around(tile.polygon)
  corners = patch.corners()
  tile.polygon.sides.all(side => bits(side, corners).all(bit => {
    patch.is_tiled(bit.right()) and bit.from.probes().all(probe => patch.is_tiled(probe))
  }))
}

// Whether the two have any point in common.
pub fn Tile.touches(self, other: Tile) -> Bool {
  @polygon.corners().any(corner => other.polygon.has_on_side(corner))
    or other.polygon.corners().any(corner => @polygon.has_on_side(corner))
}

pub fn Model.has_dead_edge(self, position: Size) -> Bool {
  @outline.any(edge => edge.tile == position and @fits(edge.line).is_empty())
}

// Every tile that could be laid, and would cover some of this edge. It tries each corner of each
// piece on every corner of the outline, at all eight rotations.
pub fn Model.fits(self, edge: Line) -> List<Tile> {
  var covering = List<Tile>()
  for piece in @design.pieces {
    for rotation in 0..360 by 45 {
      for at in @places_along(edge, Polygon(piece.shape, rotation: rotation)) {
        tile = Tile(piece, piece.colors[0], rotation, at)
        if not covering.any(it => it.is_same(tile)) {
          covering += piece.colors.map(color => Tile { ..tile, color })
        }
      }
    }
  }

  covering.filter(tile => @misfit(tile) is none)
}

fn Model.places_along(self, edge: Line, polygon: Polygon) -> List<Spot> {
  parallel = polygon.sides.filter(side => side.runs_like(edge))
  if parallel.is_empty() { return [] }

  @outline
    .flat_map(other => polygon.sides.map(side => other.line.from.minus(side.from)))
    .filter(at => parallel.any(side => side.shares_a_stretch(edge.minus(at))))
}
