// A polygon as a teacher describes it: a counterclockwise walk round its sides.
import json { Json }
import ./hull { Hull }
import ./plane { Heading, Length, Point, Segment, turned }
import ./surd { Surd }

// The angle inside a corner, in degrees.
pub type Angle = Int
  where 45 <= it <= 315 and it % 45 == 0 and it != 180,
    "must be a multiple of 45 from 45 to 315, and not 180"

// A side, and the corner at its end.
pub data Side { length: Length = Surd(1), angle: Angle }

// The walk goes through `sides` as often as `repeat` says.
pub data Shape { sides: Sides, repeat: Repeat = 1 }
pub Shape is Json

pub type Sides = List<Side> where 1 <= it.size <= 128
pub type Repeat = Int where 1 <= it <= 8

pub type ShapeFault = not_closed | touches_itself | clockwise

pub fn Shape.corner_count(self) -> Int { @sides.size * @repeat }

pub fn Shape.sharpest_angle(self) -> Angle {
  claim @sides.all(side => result <= side.angle) and @sides.any(side => side.angle == result)

  @sides.min_by(side => side.angle)?.angle else panic("a shape has a side")
}

// The sides, when the first leaves the origin toward `first_heading`.
pub fn Shape.trace(self, first_heading: Heading) -> List<Segment> {
  claim every side in result { side.is_straight() }

  var segments = List<Segment>(), from = Point {}, heading: Heading = first_heading
  for _ in 0..@repeat {
    for side in @sides {
      to = from.step(heading, side.length)
      segments.push(Segment { from, to, heading })
      (from, heading) = (to, turned(heading, side.left_turn()))
    }
  }

  segments
}

// In steps of 45°.
fn Side.left_turn(self) -> Int { (180 - @angle) / 45 }

// Why this walk isn't the outline of a piece, if it isn't.
pub fn Shape.fault(self) -> ShapeFault? {
  segments = @trace(0)
  turns = @repeat * @sides.sum(side => side.left_turn())
  if segments[segments.size - 1].to != Point {} or turns % 8 != 0 { return :not_closed }

  hulls = segments.map(segment => Hull.around([segment.from, segment.to]))
  for i, first in hulls {
    for j in i + 2..hulls.size {
      are_neighbors = i == 0 and j == hulls.size - 1
      if not are_neighbors and first.touches(hulls[j]) { return :touches_itself }
    }
  }

  if turns != 8 { :clockwise } else { none }
}

// How many steps of 45° the shape can be turned before it looks the same again.
pub fn Shape.distinct_turns(self) -> Int {
  count = @corner_count()
  for order in [8, 4, 2] {
    if count % order != 0 { continue }
    shift = count / order
    repeats = every i in 0..@sides.size { @sides[i] == @sides[(i + shift) % @sides.size] }
    if repeats { return 8 / order }
  }

  8
}
