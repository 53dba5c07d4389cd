// A slow, plain version of the rules for the tests to compare with. It works in floats, on polygons
// that it draws itself from the design, and shares no geometry with the program.
import ./design { Design }
import ./geometry/plane { Point }
import ./geometry/shape { Shape }
import ./placement { Placement }

pub data Spot { x: F64, y: F64 }

pub fn spot_of(point: Point) -> Spot {
  Spot { x: point.x.approximately(), y: point.y.approximately() }
}

pub fn Spot.is_at(self, other: Spot) -> Bool { @distance(other) < 0.000_001 }

pub fn Spot.distance(self, other: Spot) -> F64 {
  ((@x - other.x).powi(2) + (@y - other.y).powi(2)).sqrt()
}

fn Spot.toward(self, degrees: F64, distance: F64) -> Spot {
  Spot {
    x: @x + distance * degrees.to_radians().cos(),
    y: @y + distance * degrees.to_radians().sin(),
  }
}

// A spot just inside each of the eight wedges around this one.
fn Spot.probes(self) -> List<Spot> {
  List.filled_by(8, wedge => @toward(22.5 + 45.0 * F64(wedge), 0.000_1))
}

pub data Polygon { corners: List<Spot>, color: Text = "" }

fn draw(shape: Shape, start: Spot, rotation: Int) -> List<Spot> {
  var corners = List<Spot>(), spot = start, degrees = rotation
  for _ in 0..shape.repeat {
    for side in shape.sides {
      corners.push(spot)
      spot = spot.toward(F64(degrees), side.length.approximately())
      degrees += 180 - side.angle
    }
  }

  corners
}

fn Polygon.sides(self) -> List<(Spot, Spot)> {
  List.filled_by(@corners.size, i => (@corners[i], @corners[(i + 1) % @corners.size]))
}

fn Polygon.contains(self, spot: Spot) -> Bool {
  above = @sides().count(((a, b)) => {
    (a.x < spot.x) != (b.x < spot.x) and spot.y < a.y + (b.y - a.y) * (spot.x - a.x) / (b.x - a.x)
  })

  above % 2 == 1
}

fn lies_on(spot: Spot, side: (Spot, Spot)) -> Bool {
  side.0.distance(spot) + spot.distance(side.1) - side.0.distance(side.1) < 0.000_000_001
}

pub data Model { design: Design, frame: Polygon, tiles: List<Polygon> }

pub fn Model.new(design: Design, placements: [Placement]) -> Model {
  tiles = placements.map(placement => {
    piece = design.pieces.first_where(it => it.name == placement.piece) else panic("no such piece")
    Polygon {
      corners: draw(piece.shape, spot_of(placement.at), placement.rotation),
      color: placement.color,
    }
  })

  Model {
    design,
    frame: Polygon { corners: draw(design.frame, Spot { x: 0.0, y: 0.0 }, 0) },
    tiles,
  }
}

pub fn Model.corners(self) -> List<Spot> { @frame.corners + @tiles.flat_map(tile => tile.corners) }

// How many things are at a spot, where the outside of the frame is one.
fn Model.layers(self, spot: Spot) -> Int {
  @tiles.count(tile => tile.contains(spot)) + if @frame.contains(spot) { 0 } else { 1 }
}

// Any overlap of two polygons has a corner, which is one of theirs or a place where their sides
// cross.
pub fn Model.last_overlaps(self) -> Bool {
  last = @tiles[@tiles.size - 1]
  others = @frame.sides() + @tiles[..@tiles.size - 1].flat_map(tile => tile.sides())
  last.sides().any(side => others.any(other => straddles(side, other) and straddles(other, side)))
    or @corners()
      .any(corner => corner.probes().any(probe => last.contains(probe) and @layers(probe) > 1))
}

fn straddles(side: (Spot, Spot), line: (Spot, Spot)) -> Bool {
  leftness(side.0, line) * leftness(side.1, line) < -0.000_000_001
}

fn leftness(spot: Spot, line: (Spot, Spot)) -> F64 {
  (line.1.x - line.0.x) * (spot.y - line.0.y) - (line.1.y - line.0.y) * (spot.x - line.0.x)
}

// The sharpest empty corner anywhere on the board, in degrees.
pub fn Model.sharpest_gap(self) -> Int {
  var sharpest = 360
  for corner in @corners() {
    around = corner.probes().map(probe => @layers(probe) > 0)
    runs = (around + around).split_where(is_filled => is_filled)
    for i in 1..runs.size - 1 {
      if not runs[i].is_empty() { sharpest = min(sharpest, 45 * runs[i].size) }
    }
  }

  sharpest
}

// Cuts a polygon's sides at every corner of the board. Returns each bit's length, with a spot just
// to the right of its middle and one just to the left.
fn Model.bits(self, polygon: Polygon) -> List<(F64, Spot, Spot)> {
  var bits = List<(F64, Spot, Spot)>()
  for side in polygon.sides() {
    stops = @corners()
      .filter(corner => lies_on(corner, side))
      .sorted_by(corner => corner.distance(side.0))
    degrees = (side.1.y - side.0.y).atan2(side.1.x - side.0.x).to_degrees()
    for i in 1..stops.size {
      length = stops[i - 1].distance(stops[i])
      if length < 0.000_001 { continue }
      middle = stops[i - 1].toward(degrees, length / 2.0)
      bits.push(
        (length, middle.toward(degrees - 90.0, 0.000_1), middle.toward(degrees + 90.0, 0.000_1))
      )
    }
  }

  bits
}

pub fn Model.open_length(self) -> F64 {
  @bits(@frame).sum(((length, _, left)) => if @layers(left) == 0 { length } else { 0.0 })
    + @tiles
      .flat_map(tile => @bits(tile))
      .sum(((length, right, _)) => if @layers(right) == 0 { length } else { 0.0 })
}

pub fn Model.last_clashes(self) -> Bool {
  last = @tiles[@tiles.size - 1]
  @bits(last).any(((_, right, _)) => @tiles.any(tile => {
    tile.contains(right)
      and (@design.keep_apart.has((last.color, tile.color))
        or @design.keep_apart.has((tile.color, last.color)))
  }))
}
