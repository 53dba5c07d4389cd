// Convex figures whose sides run in the eight compass directions. Such a figure is just the points
// whose x, y, x + y and y - x each lie in a range, so comparing two takes no multiplication.
import ./plane { Point }
import ./surd { Surd, Value }

data Span { low: Surd, high: Surd }

pub type Hull { x: Span, y: Span, sum: Span, difference: Span }

// The smallest Hull around some points.
pub fn Hull.around(points: [Point]) -> Hull {
  require not points.is_empty()

  Hull {
    x: span_of(points, point => point.x),
    y: span_of(points, point => point.y),
    sum: span_of(points, point => point.along(1)),
    difference: span_of(points, point => point.along(3)),
  }
}

fn span_of(points: [Point], measure: fn(Point) -> Surd) -> Span {
  require not points.is_empty()

  var low = measure(points[0]), high = low
  for point in points[1..] {
    value = measure(point)
    (low, high) = (low.lesser(value), high.greater(value))
  }

  Span { low, high }
}

pub fn Hull.moved(self, offset: Point) -> Hull {
  Hull {
    x: @x.moved(offset.x),
    y: @y.moved(offset.y),
    sum: @sum.moved(offset.along(1)),
    difference: @difference.moved(offset.along(3)),
  }
}

fn Span.moved(self, offset: Surd) -> Span {
  Span { low: @low.plus(offset), high: @high.plus(offset) }
}

pub fn Hull.southwest(self) -> Point { Point { x: @x.low, y: @y.low } }

pub fn Hull.northeast(self) -> Point { Point { x: @x.high, y: @y.high } }

// What each of a Hull's spans limits.
pub type Axis = x | y | sum | difference

pub spec fn Axis.of(self, point: Point) -> Value {
  (x, y) = (point.x.value(), point.y.value())
  match self { :x => x; :y => y; :sum => x.plus(y); :difference => y.minus(x) }
}

spec fn Hull.span(self, axis: Axis) -> Span {
  match axis { :x => @x; :y => @y; :sum => @sum; :difference => @difference }
}

pub spec fn Hull.low(self, axis: Axis) -> Value { @span(axis).low.value() }

pub spec fn Hull.high(self, axis: Axis) -> Value { @span(axis).high.value() }

// Whether the point is inside, and not on the boundary.
pub spec fn Hull.holds(self, point: Point) -> Bool {
  every axis: Axis { @low(axis).is_below(axis.of(point)) and axis.of(point).is_below(@high(axis)) }
}

// Whether the two share some area. A common side or corner doesn't count.
pub fn Hull.overlaps(self, other: Hull) -> Bool {
  claim every point: Point {
    if @holds(point) and other.holds(point) { result }
  } by {
    prove every axis: Axis {
      @low(axis).is_below(other.high(axis)) and other.low(axis).is_below(@high(axis))
    } by {
      surd.chain(@low(axis), axis.of(point), other.high(axis))
      surd.chain(other.low(axis), axis.of(point), @high(axis))
    }
  }

  @x.overlaps(other.x)
    and @y.overlaps(other.y)
    and @sum.overlaps(other.sum)
    and @difference.overlaps(other.difference)
}

fn Span.overlaps(self, other: Span) -> Bool {
  @low.is_below(other.high) and other.low.is_below(@high)
}

// Whether all of this one is in the other. Their boundaries may touch.
pub fn Hull.is_within(self, other: Hull) -> Bool {
  claim every point: Point {
    if result and @holds(point) { other.holds(point) }
  } by {
    prove every axis: Axis {
      other.low(axis).is_below(axis.of(point)) and axis.of(point).is_below(other.high(axis))
    } by {
      surd.chain(other.low(axis), @low(axis), axis.of(point))
      surd.chain(axis.of(point), @high(axis), other.high(axis))
    }
  }

  @x.is_within(other.x)
    and @y.is_within(other.y)
    and @sum.is_within(other.sum)
    and @difference.is_within(other.difference)
}

fn Span.is_within(self, other: Span) -> Bool {
  not @low.is_below(other.low) and not other.high.is_below(@high)
}

// Whether the two have any point in common, even on their boundaries.
pub fn Hull.touches(self, other: Hull) -> Bool {
  @x.touches(other.x)
    and @y.touches(other.y)
    and @sum.touches(other.sum)
    and @difference.touches(other.difference)
}

fn Span.touches(self, other: Span) -> Bool {
  not @high.is_below(other.low) and not other.high.is_below(@low)
}

// Some of the eight 45° wedges around a point. Bit n is the one between headings n and n + 1.
pub type Wedges = u8

pub const all_wedges: Wedges = 0b1111_1111

// The wedges that this figure fills, right next to `point`.
pub fn Hull.wedges_at(self, point: Point) -> Wedges {
  @x.wedges_at(point.x, rising: 0b1100_0011)
    & @sum.wedges_at(point.along(1), rising: 0b1000_0111)
    & @y.wedges_at(point.y, rising: 0b0000_1111)
    & @difference.wedges_at(point.along(3), rising: 0b0001_1110)
}

// `rising` is the wedges in which this span's measure grows.
fn Span.wedges_at(self, value: Surd, rising: Wedges) -> Wedges {
  if value == @low { return rising }
  if value == @high { return ~rising }
  if @low.is_below(value) and value.is_below(@high) { all_wedges } else { 0 }
}
