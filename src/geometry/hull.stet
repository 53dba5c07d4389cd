// Convex figures whose sides run in the eight compass directions. Such a figure is just the points
// whose x, y, x + y and y - x each lie in a range, so comparing two takes no multiplication.
import ./plane { Heading, Place, Point }
import ./surd { Surd, Value }

data Span { low: Surd, high: Surd }

pub type Hull { x: Span, y: Span, sum: Span, difference: Span }

// The smallest Hull around some points.
pub fn Hull.around(points: [Point]) -> Hull {
  require not points.is_empty()
  claim every point in points { result.contains(point) }
  claim every axis in 0..4 {
    points.any(point => point.projection(axis) == result.low(axis))
      and points.any(point => point.projection(axis) == result.high(axis))
  }

  Hull {
    x: span_of(points, 0),
    y: span_of(points, 2),
    sum: span_of(points, 1),
    difference: span_of(points, 3),
  }
}

fn span_of(points: [Point], heading: Heading) -> Span {
  require not points.is_empty()
  claim every point in points { result.contains(point.projection(heading)) }
  claim points.any(point => point.projection(heading) == result.low.value())
  claim points.any(point => point.projection(heading) == result.high.value())

  first = points[0].along(heading)
  var span = Span { low: first, high: first }
  for point in points { span = span.including(point.along(heading)) }
  span
}

fn Span.including(self, added: Surd) -> Span {
  claim result.contains(added.value())
  claim every value: Value {
    if @contains(value) { result.contains(value) }
  } by {
    surd.chain(added.value(), @low.value(), value)
    surd.chain(value, @high.value(), added.value())
  }

  Span { low: @low.lesser(added), high: @high.greater(added) }
}

pub fn Hull.moved(self, offset: Point) -> Hull {
  claim every axis in 0..4 {
    result.low(axis) == @low(axis).plus(offset.projection(axis))
      and result.high(axis) == @high(axis).plus(offset.projection(axis))
  }

  claim every point: Place { result.holds(point) == @holds(point.minus(offset)) }
  claim every other: Hull {
    result.runs_into(Point {}, other) == @runs_into(offset, other)
  }

  claim every other: Hull { other.meets(result) == @would_meet(offset, other) }

  Hull {
    x: @x.moved(offset.x),
    y: @y.moved(offset.y),
    sum: @sum.moved(offset.along(1)),
    difference: @difference.moved(offset.along(3)),
  }
}

fn Span.moved(self, offset: Surd) -> Span {
  Span { low: @low.plus(offset), high: @high.plus(offset) }
}

// This one, widened until it reaches across `other`.
pub fn Hull.reaching_across(self, other: Hull) -> Hull {
  claim result.reaches_across(other)
  claim every earlier: Hull {
    if @reaches_across(earlier) { result.reaches_across(earlier) }
  }

  Hull {
    x: @x.reaching_across(other.x),
    y: @y.reaching_across(other.y),
    sum: @sum.reaching_across(other.sum),
    difference: @difference.reaching_across(other.difference),
  }
}

fn Span.reaching_across(self, other: Span) -> Span {
  @including(other.high.minus(other.low)).including(other.low.minus(other.high))
}

// Whether it would contain all of `other`, whichever point of that was moved to the origin.
pub spec fn Hull.reaches_across(self, other: Hull) -> Bool {
  every axis in 0..4 {
    @span(axis).contains(other.high(axis).minus(other.low(axis)))
      and @span(axis).contains(other.low(axis).minus(other.high(axis)))
  }
}

pub fn Hull.southwest(self) -> Point { Point { x: @x.low, y: @y.low } }

pub fn Hull.northeast(self) -> Point { Point { x: @x.high, y: @y.high } }

// Each span limits a point's projection on one of the first four headings.
spec fn Hull.span(self, axis: Int) -> Span {
  match axis {
    0 => @x
    1 => @sum
    2 => @y
    else => @difference
  }
}

pub spec fn Hull.low(self, axis: Int) -> Value { @span(axis).low.value() }

pub spec fn Hull.high(self, axis: Int) -> Value { @span(axis).high.value() }

// Whether the point is inside, and not on the boundary.
pub spec fn Hull.holds(self, point: Place) -> Bool {
  every axis in 0..4 {
    @low(axis).is_below(point.projection(axis)) and point.projection(axis).is_below(@high(axis))
  }
}

// Whether the point is inside, or on the boundary.
pub spec fn Hull.contains(self, point: Point) -> Bool {
  every axis in 0..4 { @span(axis).contains(point.projection(axis)) }
}

spec fn Span.contains(self, value: Value) -> Bool {
  @low.value().is_at_most(value) and value.is_at_most(@high.value())
}

// Whether no gap lies between the two.
pub spec fn Hull.meets(self, other: Hull) -> Bool {
  every axis in 0..4 {
    @low(axis).is_at_most(other.high(axis)) and other.low(axis).is_at_most(@high(axis))
  }
}

// Whether it would meet the other, if it were moved.
pub spec fn Hull.would_meet(self, offset: Point, other: Hull) -> Bool {
  opaque
  every axis in 0..4 {
    @low(axis).plus(offset.projection(axis)).is_at_most(other.high(axis))
      and other.low(axis).is_at_most(@high(axis).plus(offset.projection(axis)))
  }
}

// Whether this one would share some area with the other, if it were moved.
pub spec fn Hull.runs_into(self, offset: Point, other: Hull) -> Bool {
  opaque
  every axis in 0..4 {
    @low(axis).plus(offset.projection(axis)).is_below(other.high(axis))
      and other.low(axis).is_below(@high(axis).plus(offset.projection(axis)))
  }
}

// Whether the two share some area. A common side or corner doesn't count.
pub fn Hull.overlaps(self, other: Hull) -> Bool {
  claim result == @runs_into(Point {}, other) and result == other.runs_into(Point {}, self)
  claim every point: Place {
    if @holds(point) and other.holds(point) { result }
  } by {
    prove every axis in 0..4 {
      @low(axis).is_below(other.high(axis)) and other.low(axis).is_below(@high(axis))
    } by {
      surd.chain(@low(axis), point.projection(axis), other.high(axis))
      surd.chain(other.low(axis), point.projection(axis), @high(axis))
    }
  }

  @x.overlaps(other.x)
    and @y.overlaps(other.y)
    and @sum.overlaps(other.sum)
    and @difference.overlaps(other.difference)
}

fn Span.overlaps(self, other: Span) -> Bool {
  @low.is_below(other.high) and other.low.is_below(@high)
}

// Whether all of this one is in the other. Their boundaries may touch.
pub fn Hull.is_within(self, other: Hull) -> Bool {
  claim every point: Place {
    if result and @holds(point) { other.holds(point) }
  } by {
    prove every axis in 0..4 {
      other.low(axis).is_below(point.projection(axis))
        and point.projection(axis).is_below(other.high(axis))
    } by {
      surd.chain(other.low(axis), @low(axis), point.projection(axis))
      surd.chain(point.projection(axis), @high(axis), other.high(axis))
    }
  }

  @x.is_within(other.x)
    and @y.is_within(other.y)
    and @sum.is_within(other.sum)
    and @difference.is_within(other.difference)
}

fn Span.is_within(self, other: Span) -> Bool {
  not @low.is_below(other.low) and not other.high.is_below(@high)
}

// Whether the two have any point in common, even on their boundaries.
pub fn Hull.touches(self, other: Hull) -> Bool {
  claim result == @meets(other)

  @x.touches(other.x)
    and @y.touches(other.y)
    and @sum.touches(other.sum)
    and @difference.touches(other.difference)
}

fn Span.touches(self, other: Span) -> Bool {
  not @high.is_below(other.low) and not other.high.is_below(@low)
}

// Some of the eight 45° wedges around a point. Bit n is the one between headings n and n + 1.
pub type Wedges = u8

pub const all_wedges: Wedges = 0b1111_1111

// A number past 7 goes on round the point.
pub fn has_wedge(wedges: Wedges, number: Size) -> Bool { ((wedges >> (number % 8)) & 1) == 1 }

pub fn either(some_wedges: Wedges, others: Wedges) -> Wedges {
  claim every wedge in 0..8 {
    has_wedge(result, wedge) == (has_wedge(some_wedges, wedge) or has_wedge(others, wedge))
  }

  some_wedges | others
}

// Whether a small enough step from `point` into this wedge ends inside the figure.
pub spec fn Hull.fills(self, point: Point, wedge: Int) -> Bool {
  opaque
  every axis in 0..4 {
    projected = point.projection(axis)
    is_rising = (wedge - axis).floor_mod(8) is 6 | 7 | 0 | 1  // It's within 90° of the axis.
    if projected == @low(axis) {
      is_rising
    } else if projected == @high(axis) {
      not is_rising
    } else {
      @low(axis).is_below(projected) and projected.is_below(@high(axis))
    }
  }
}

// The wedges that this figure fills, right next to `point`.
pub fn Hull.wedges_at(self, point: Point) -> Wedges {
  claim every wedge in 0..8 { has_wedge(result, wedge) == @fills(point, wedge) }

  @x.wedges_at(point.x, rising: 0b1100_0011)
    & @sum.wedges_at(point.along(1), rising: 0b1000_0111)
    & @y.wedges_at(point.y, rising: 0b0000_1111)
    & @difference.wedges_at(point.along(3), rising: 0b0001_1110)
}

// `rising` is the wedges in which this span's measure grows.
fn Span.wedges_at(self, value: Surd, rising: Wedges) -> Wedges {
  if value == @low { return rising }
  if value == @high { return ~rising }
  if @low.is_below(value) and value.is_below(@high) { all_wedges } else { 0 }
}
