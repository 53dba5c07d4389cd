// What it means for a point to be inside a loop of sides, for claims to use. It's the usual rule
// that an odd number of sides pass under the point, and it makes no use of cells.
part enclosure_lemmas

import ./hull { Hull }
import ./plane { Place, Point, Segment }
import ./surd { Surd, Value }

pub spec fn is_inside(sides: [Segment], point: Place) -> Bool {
  opaque
  is_clear(sides, point) and sides.count(side => passes_under(side, point)) % 2 == 1
}

pub spec fn is_outside(sides: [Segment], point: Place) -> Bool {
  opaque
  is_clear(sides, point) and sides.count(side => passes_under(side, point)) % 2 == 0
}

// A point that's on a side, or due north or south of a corner, is neither inside nor outside. Those
// lines have no area, so an overlap can't hide in them.
pub spec fn is_clear(sides: [Segment], point: Place) -> Bool {
  every side in sides {
    side.from.x.value() != point.x
      and side.to.x.value() != point.x
      and not (spans(side, point) and height(side, point.x) == point.y)
  }
}

pub spec fn passes_under(side: Segment, point: Place) -> Bool {
  opaque
  spans(side, point) and height(side, point.x).is_below(point.y)
}

pub spec fn passes_over(side: Segment, point: Place) -> Bool {
  opaque
  spans(side, point) and point.y.is_below(height(side, point.x))
}

// Whether one end of the side is west of the point, and the other is east of it.
pub spec fn spans(side: Segment, point: Place) -> Bool {
  is_between(point, side.from.x, side.to.x) or is_between(point, side.to.x, side.from.x)
}

pub spec fn is_between(point: Place, west: Surd, east: Surd) -> Bool {
  west.value().is_below(point.x) and point.x.is_below(east.value())
}

// The y at which a side's line has this x.
pub spec fn height(side: Segment, x: Value) -> Value {
  (y, run) = (side.from.y.value(), x.minus(side.from.x.value()))
  match side.heading % 4 {
    0 => y
    1 => y.plus(run)
    else => y.minus(run)
  }
}

// No test can run these definitions, and claims about them would be empty if nothing were inside.
pub proof fn a_triangle_has_an_inside_and_an_outside() {
  spec (origin, east, north) = (Point {}, Point { x: Surd(4) }, Point { y: Surd(4) })
  spec sides = [
    Segment { from: origin, to: east, heading: 0 },
    Segment { from: east, to: north, heading: 3 },
    Segment { from: north, to: origin, heading: 6 },
  ]

  claim every x in -9..9 {
    every y in -9..9 {
      point = Point { x: Surd(x), y: Surd(y) }.place()
      is_inside(sides, point) == (x > 0 and y > 0 and x + y < 4)
        and is_outside(sides, point) == (x != 0 and x != 4 and (x < 0 or y < 0 or x + y > 4))
    }
  }
}
