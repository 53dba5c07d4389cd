// Convex figures whose sides run in the eight compass directions. Such a figure is just the points
// whose x, y, x + y and y - x each lie in a range, so comparing two takes no multiplication.
import ./plane { Point }
import ./surd { Surd, is_positive }

data Span { low: Surd, high: Surd }

pub type Hull { x: Span, y: Span, sum: Span, difference: Span }

// The smallest Hull around some points.
pub fn Hull.around(points: [Point]) -> Hull {
  require not points.is_empty()

  Hull {
    x: span_of(points, point => point.x),
    y: span_of(points, point => point.y),
    sum: span_of(points, point => point.along(1)),
    difference: span_of(points, point => point.along(3)),
  }
}

fn span_of(points: [Point], measure: fn(Point) -> Surd) -> Span {
  require not points.is_empty()

  var low = measure(points[0]), high = low
  for point in points[1..] {
    value = measure(point)
    (low, high) = (low.lesser(value), high.greater(value))
  }

  Span { low, high }
}

pub fn Hull.moved(self, offset: Point) -> Hull {
  Hull {
    x: @x.moved(offset.x),
    y: @y.moved(offset.y),
    sum: @sum.moved(offset.along(1)),
    difference: @difference.moved(offset.along(3)),
  }
}

fn Span.moved(self, offset: Surd) -> Span {
  Span { low: @low.plus(offset), high: @high.plus(offset) }
}

pub fn Hull.southwest(self) -> Point { Point { x: @x.low, y: @y.low } }

pub fn Hull.northeast(self) -> Point { Point { x: @x.high, y: @y.high } }

// Whether the point is inside, and not on the boundary.
pub spec fn Hull.holds(self, point: Point) -> Bool {
  Point { x, y } = point
  @x.holds(x.halves, x.root_halves)
    and @y.holds(y.halves, y.root_halves)
    and @sum.holds(x.halves + y.halves, x.root_halves + y.root_halves)
    and @difference.holds(y.halves - x.halves, y.root_halves - x.root_halves)
}

spec fn Span.holds(self, halves: Int, root_halves: Int) -> Bool {
  is_positive(halves - @low.halves, root_halves - @low.root_halves)
    and is_positive(@high.halves - halves, @high.root_halves - root_halves)
}

// Whether the two share some area. A common side or corner doesn't count.
pub fn Hull.overlaps(self, other: Hull) -> Bool {
  claim every point: Point {
    if @holds(point) and other.holds(point) { result }
  } by {
    Point { x, y } = point
    spans_meet(@x, other.x, x.halves, x.root_halves)
    spans_meet(@y, other.y, y.halves, y.root_halves)
    spans_meet(@sum, other.sum, x.halves + y.halves, x.root_halves + y.root_halves)
    spans_meet(@difference, other.difference, y.halves - x.halves, y.root_halves - x.root_halves)
  }

  @x.overlaps(other.x)
    and @y.overlaps(other.y)
    and @sum.overlaps(other.sum)
    and @difference.overlaps(other.difference)
}

fn Span.overlaps(self, other: Span) -> Bool {
  @low.is_below(other.high) and other.low.is_below(@high)
}

// If two spans hold the same number, each begins before the other ends.
proof fn spans_meet(first: Span, second: Span, a: Int, b: Int) {
  claim if first.holds(a, b) and second.holds(a, b) {
    first.begins_before_end_of(second) and second.begins_before_end_of(first)
  }

  surd.sum_is_positive(
    a - first.low.halves,
    b - first.low.root_halves,
    second.high.halves - a,
    second.high.root_halves - b,
  )
  surd.sum_is_positive(
    a - second.low.halves,
    b - second.low.root_halves,
    first.high.halves - a,
    first.high.root_halves - b,
  )
}

spec fn Span.begins_before_end_of(self, other: Span) -> Bool {
  is_positive(other.high.halves - @low.halves, other.high.root_halves - @low.root_halves)
}

// Whether the two have any point in common, even on their boundaries.
pub fn Hull.touches(self, other: Hull) -> Bool {
  @x.touches(other.x)
    and @y.touches(other.y)
    and @sum.touches(other.sum)
    and @difference.touches(other.difference)
}

fn Span.touches(self, other: Span) -> Bool {
  not @high.is_below(other.low) and not other.high.is_below(@low)
}

// Some of the eight 45° wedges around a point. Bit n is the one between headings n and n + 1.
pub type Wedges = u8

pub const all_wedges: Wedges = 0b1111_1111

// The wedges that this figure fills, right next to `point`.
pub fn Hull.wedges_at(self, point: Point) -> Wedges {
  @x.wedges_at(point.x, rising: 0b1100_0011)
    & @sum.wedges_at(point.along(1), rising: 0b1000_0111)
    & @y.wedges_at(point.y, rising: 0b0000_1111)
    & @difference.wedges_at(point.along(3), rising: 0b0001_1110)
}

// `rising` is the wedges in which this span's measure grows.
fn Span.wedges_at(self, value: Surd, rising: Wedges) -> Wedges {
  if value == @low { return rising }
  if value == @high { return ~rising }
  if @low.is_below(value) and value.is_below(@high) { all_wedges } else { 0 }
}
