// Points and straight edges in the eight compass directions. x grows to the east, and y to the
// north.
import json { Json }
import ./surd { Surd, Value }

// A direction, in steps of 45° counterclockwise from east.
pub type Heading = Int where 0 <= it < 8

pub fn turned(heading: Heading, steps: Int) -> Heading { (heading + steps).floor_mod(8) }

// Its terms are whole, so that a diagonal of this length still ends on a Point.
pub type Length = Surd
  where it.halves % 2 == 0 and it.root_halves % 2 == 0, "must have whole terms, as 1+2√2 has",
    -2000 <= it.halves <= 2000 and -2000 <= it.root_halves <= 2000 and Surd {}.is_below(it),
    "must be above 0, with terms of at most 1000"

pub data Point { x: Surd = Surd {}, y: Surd = Surd {} }
pub Point is Json

pub fn Point.plus(self, other: Point) -> Point {
  Point { x: @x.plus(other.x), y: @y.plus(other.y) }
}

pub fn Point.minus(self, other: Point) -> Point {
  Point { x: @x.minus(other.x), y: @y.minus(other.y) }
}

pub fn Point.step(self, heading: Heading, length: Length) -> Point {
  claim Segment { from: self, to: result, heading }.runs_forward() by {
    surd.times_root_two_is_positive(length.halves, length.root_halves)
  }

  // (a + b√2) / √2 is b + (a / 2)√2.
  run = if heading % 2 == 0 {
    length
  } else {
    Surd { halves: length.root_halves, root_halves: length.halves / 2 }
  }

  x = match heading {
    7 | 0 | 1 => run
    3..=5 => run.negated()
    else => Surd {}
  }

  y = match heading {
    1..=3 => run
    5..=7 => run.negated()
    else => Surd {}
  }

  @plus(Point { x, y })
}

// How far this point lies toward `heading`. Diagonals have their own scale, so only compare two
// results for the same heading.
pub fn Point.along(self, heading: Heading) -> Surd {
  claim result.value() == @projection(heading)

  distance = match heading % 4 {
    0 => @x
    1 => @x.plus(@y)
    2 => @y
    else => @y.minus(@x)
  }

  if heading < 4 { distance } else { distance.negated() }
}

// What `along` returns, for claims to use.
pub spec fn Point.projection(self, heading: Int) -> Value { @place().projection(heading) }

// A point whose coordinates have no limit.
pub spec data Place { x: Value, y: Value }

pub spec fn Point.place(self) -> Place { Place { x: @x.value(), y: @y.value() } }

pub spec fn Place.minus(self, offset: Point) -> Place {
  Place { x: @x.minus(offset.x.value()), y: @y.minus(offset.y.value()) }
}

pub spec fn Place.projection(self, heading: Int) -> Value {
  (x, y, zero) = (@x, @y, Surd {}.value())
  match heading.floor_mod(8) {
    0 => x
    1 => x.plus(y)
    2 => y
    3 => y.minus(x)
    4 => zero.minus(x)
    5 => zero.minus(x).minus(y)
    6 => zero.minus(y)
    else => x.minus(y)
  }
}

pub data Segment { from: Point, to: Point, heading: Heading }

// Whether the point is on this segment's line, which goes on past its ends.
pub spec fn Segment.is_in_line_with(self, point: Point) -> Bool {
  point.projection(@heading + 2) == @from.projection(@heading + 2)
}

// Whether `to` lies ahead of `from`, in the direction of the heading. So it has some length.
pub spec fn Segment.runs_forward(self) -> Bool {
  opaque
  @from.projection(@heading).is_below(@to.projection(@heading))
}

// Whether its heading agrees with its ends.
pub spec fn Segment.is_straight(self) -> Bool { @is_in_line_with(@to) and @runs_forward() }

// Whether the two run opposite ways on one line, and each begins before the other ends.
pub spec fn Segment.lies_against(self, other: Segment) -> Bool {
  opaque
  (other.heading - @heading).abs() == 4
    and @is_in_line_with(other.from)
    and @from.projection(@heading).is_below(other.from.projection(@heading))
    and other.to.projection(@heading).is_below(@to.projection(@heading))
}

// Whether this one, if it were moved, would run the same way as `edge` over some stretch of it.
pub spec fn Segment.runs_along(self, offset: Point, edge: Segment) -> Bool {
  opaque
  (start, end) = (edge.from.place().minus(offset), edge.to.place().minus(offset))
  edge.heading == @heading
    and end.projection(@heading + 2) == @from.projection(@heading + 2)
    and @from.projection(@heading).is_below(end.projection(@heading))
    and start.projection(@heading).is_below(@to.projection(@heading))
}

pub fn Segment.reversed(self) -> Segment {
  claim result.is_in_line_with(result.to) == @is_in_line_with(@to)
  claim result.runs_forward() == @runs_forward()

  Segment { from: @to, to: @from, heading: turned(@heading, 4) }
}

pub fn Segment.moved(self, offset: Point) -> Segment {
  claim result.runs_forward() == @runs_forward()

  Segment { from: @from.plus(offset), to: @to.plus(offset), heading: @heading }
}

// Whether `other` runs the opposite way on the same line, and they share more than a point. That's
// how the sides of two pieces lie where the pieces meet.
pub fn Segment.faces(self, other: Segment) -> Bool {
  claim result == @lies_against(other)

  across = turned(@heading, 2)
  other.heading == turned(@heading, 4)
    and @from.along(across) == other.from.along(across)
    and @precedes(@from, other.from)
    and @precedes(other.to, @to)
}

// The stretches of this segment, in order, that `other` doesn't face.
pub fn Segment.without(self, other: Segment) -> List<Segment> {
  claim every stretch in result {
    (stretch.from == @from or stretch.from == other.from)
      and (stretch.to == @to or stretch.to == other.to)
  }

  claim if @is_straight() and other.is_straight() {
    every stretch in result { stretch.is_straight() }
  }

  if not @faces(other) { return [self] }

  var stretches = List<Segment>()
  if @precedes(@from, other.to) { stretches.push(Segment { ..self, to: other.to }) }
  if @precedes(other.from, @to) { stretches.push(Segment { ..self, from: other.from }) }
  stretches
}

fn Segment.precedes(self, first: Point, second: Point) -> Bool {
  first.along(@heading).is_below(second.along(@heading))
}
