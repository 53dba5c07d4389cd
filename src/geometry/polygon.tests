// Plain polygons in floats, for the tests to compare with. They share no geometry with the program.
import ./plane { Point }
import ./shape { Shape, ShapeFault }

// Rounding stays far below `noise`. The tests' coordinates have terms in the hundreds at most, so
// two that differ do so by far more than `hair`.
const noise = 0.000_000_001
const hair = 0.000_001

pub data Spot { x: F64 = 0.0, y: F64 = 0.0 }

pub fn spot_of(point: Point) -> Spot {
  Spot { x: point.x.approximately(), y: point.y.approximately() }
}

pub fn Spot.is_at(self, other: Spot) -> Bool {
  (@x - other.x).abs() < noise and (@y - other.y).abs() < noise
}

pub fn Spot.distance(self, other: Spot) -> F64 {
  ((@x - other.x).powi(2) + (@y - other.y).powi(2)).sqrt()
}

fn Spot.toward(self, degrees: F64, distance: F64) -> Spot {
  Spot {
    x: @x + distance * degrees.to_radians().cos(),
    y: @y + distance * degrees.to_radians().sin(),
  }
}

pub fn Spot.minus(self, other: Spot) -> Spot { Spot { x: @x - other.x, y: @y - other.y } }

const probe_steps = List.filled_by(8, wedge => Spot {}.toward(22.5 + 45.0 * F64(wedge), hair))

// A spot just inside each of the eight wedges around this one.
pub fn Spot.probes(self) -> List<Spot> {
  probe_steps.map(step => Spot { x: @x + step.x, y: @y + step.y })
}

pub data Line { from: Spot, to: Spot }

pub fn Line.length(self) -> F64 { @from.distance(@to) }

pub fn Line.reversed(self) -> Line { Line { from: @to, to: @from } }

pub fn Line.is_at(self, other: Line) -> Bool { @from.is_at(other.from) and @to.is_at(other.to) }

// Whether they run the same way, and begin or end together.
pub fn Line.is_flush_with(self, other: Line) -> Bool {
  (@from.is_at(other.from) and (@has(other.to) or other.has(@to)))
    or (@to.is_at(other.to) and (@has(other.from) or other.has(@from)))
}

pub fn Line.minus(self, offset: Spot) -> Line {
  Line { from: @from.minus(offset), to: @to.minus(offset) }
}

// Whether they point the same way.
pub fn Line.runs_like(self, other: Line) -> Bool {
  @progress(other.to) - @progress(other.from) > other.length() - noise
}

// Whether they have more than a point in common. They have to point the same way.
pub fn Line.shares_a_stretch(self, other: Line) -> Bool {
  @side_of(other.from) == 0 and @progress(other.to) > noise and other.progress(@to) > noise
}

// How far the spot is ahead of the line's start.
fn Line.progress(self, spot: Spot) -> F64 {
  ((@to.x - @from.x) * (spot.x - @from.x) + (@to.y - @from.y) * (spot.y - @from.y)) / @length()
}

// A spot just to the left of its middle.
pub fn Line.left(self) -> Spot {
  scale = hair / @length()
  Spot {
    x: (@from.x + @to.x) / 2.0 - (@to.y - @from.y) * scale,
    y: (@from.y + @to.y) / 2.0 + (@to.x - @from.x) * scale,
  }
}

pub fn Line.right(self) -> Spot { @reversed().left() }

// This is 1 to the left of the line, -1 to its right, and 0 on it or beyond its ends.
fn Line.side_of(self, spot: Spot) -> Int {
  cross = (@to.x - @from.x) * (spot.y - @from.y) - (@to.y - @from.y) * (spot.x - @from.x)
  if cross > noise { 1 } else if cross < -noise { -1 } else { 0 }
}

pub fn Line.has(self, spot: Spot) -> Bool {
  @side_of(spot) == 0
    and (spot.x - @from.x) * (spot.x - @to.x) + (spot.y - @from.y) * (spot.y - @to.y) < noise
}

fn Line.crosses(self, other: Line) -> Bool {
  @side_of(other.from) * @side_of(other.to) < 0 and other.side_of(@from) * other.side_of(@to) < 0
}

// No part of it is farther than `radius` from `center`, which saves looking at distant polygons.
pub data Polygon { sides: List<Line>, center: Spot, radius: F64 }

pub fn Polygon.new(shape: Shape, start: Spot = Spot {}, rotation: Int = 0) -> Polygon {
  var sides = List<Line>(), from = start, degrees = rotation
  for _ in 0..shape.repeat {
    for side in shape.sides {
      to = from.toward(F64(degrees), side.length.approximately())
      sides.push(Line { from, to })
      (from, degrees) = (to, degrees + 180 - side.angle)
    }
  }

  // Rounding would leave a crack here, and `contains` would miscount below it.
  if from.is_at(start) { sides[sides.size - 1].to = start }

  count = F64(sides.size)
  center = Spot { x: sides.sum(it => it.from.x) / count, y: sides.sum(it => it.from.y) / count }
  farthest = sides.max_by(it => it.from.distance(center)) else panic("a shape has a side")
  Polygon { sides, center, radius: farthest.from.distance(center) + hair }
}

pub fn Polygon.is_near(self, other: Polygon) -> Bool {
  @center.distance(other.center) < @radius + other.radius
}

pub fn Polygon.corners(self) -> List<Spot> { @sides.map(side => side.from) }

// A spot is inside if an odd number of sides pass above it.
pub fn Polygon.contains(self, spot: Spot) -> Bool {
  above = @sides.count((Line { from, to }) => {
    (from.x < spot.x) != (to.x < spot.x)
      and spot.y < from.y + (to.y - from.y) * (spot.x - from.x) / (to.x - from.x)
  })

  above % 2 == 1
}

pub fn Polygon.has_on_side(self, spot: Spot) -> Bool { @sides.any(side => side.has(spot)) }

pub fn Polygon.overlaps(self, other: Polygon) -> Bool { @has_part(other, is_inside: true) }

pub fn Polygon.is_within(self, other: Polygon) -> Bool { not @has_part(other, is_inside: false) }

// Whether part of this polygon is inside the other, or is outside it. Such a part has a corner,
// which is one of theirs or a place where their sides cross.
fn Polygon.has_part(self, other: Polygon, is_inside: Bool) -> Bool {
  @sides.any(ours => other.sides.any(theirs => ours.crosses(theirs)))
    or (@corners() + other.corners())
      .flat_map(corner => corner.probes())
      .any(probe => @contains(probe) and other.contains(probe) == is_inside)
}

// Whether one can be slid onto the other, without turning it.
pub fn Polygon.slides_onto(self, other: Polygon) -> Bool {
  ours = @corners().map(corner => corner.minus(@center))
  theirs = other.corners().map(corner => corner.minus(other.center))
  ours.size == theirs.size and any shift in 0..ours.size {
    every i in 0..ours.size { ours[i].is_at(theirs[(i + shift) % ours.size]) }
  }
}

pub fn Polygon.is_at(self, other: Polygon) -> Bool {
  @center.is_at(other.center) and @slides_onto(other)
}

// What `Shape.fault` should say.
pub fn fault_of(shape: Shape) -> ShapeFault? {
  sides = Polygon(shape).sides
  degrees_turned = shape.repeat * shape.sides.sum(side => 180 - side.angle)
  if not sides[sides.size - 1].to.is_at(Spot {}) or degrees_turned % 360 != 0 { return :not_closed }

  // A corner lies on the two sides that meet there, and on no other.
  touches = sides.any(side => {
    sides.count(other => other.has(side.from)) > 2 or sides.any(other => other.crosses(side))
  })

  if touches { return :touches_itself }

  twice_the_area = sides.sum((Line { from, to }) => from.x * to.y - to.x * from.y)
  if twice_the_area < 0.0 { :clockwise } else { none }
}
