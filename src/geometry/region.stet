// The area that a piece, or the wall around a frame, takes up. It's kept both as its sides, to find
// what it lies against, and as convex cells, to find what it overlaps.
part region_lemmas

import ./hull { Hull, Wedges, has_wedge }
import ./plane { Point, Segment }
import ./surd { Surd }

pub type Region {
  pub readonly sides: List<Segment>,  // The region is on the left of each.
  pub readonly bounds: Hull,
  cells: List<Hull>,
}
  claim not @sides.is_empty()
  claim every side in @sides {
    side.is_in_line_with(side.to) and @bounds.covers(side.from) and @bounds.covers(side.to)
  }

// The inside of a counterclockwise loop that doesn't touch itself.
pub fn Region.inside(take sides: List<Segment>) -> Region {
  proved require every side in sides { side.is_in_line_with(side.to) }

  Region { bounds: bounds_of(sides), cells: cells_between(sides), sides }
}

// A wall all around such a loop. Its sides are just those that face the inside.
pub fn Region.outside(loop_sides: [Segment]) -> Region {
  proved require every side in loop_sides { side.is_in_line_with(side.to) }

  inner = bounds_of(loop_sides)
  margin = Point { x: Surd(1), y: Surd(1) }
  (southwest, northeast) = (inner.southwest().minus(margin), inner.northeast().plus(margin))
  bottom = Segment { from: southwest, to: Point { x: northeast.x, y: southwest.y }, heading: 0 }
  top = Segment { from: northeast, to: Point { x: southwest.x, y: northeast.y }, heading: 4 }
  sides = loop_sides.map(side => side.reversed())
  bounds = bounds_of([bottom, top])
  prove every point: Point {
    if inner.covers(point) { bounds.covers(point) }
  } by {
    surd.chain(southwest.reach(0), inner.low(0), point.reach(0))
    surd.chain(southwest.reach(2), inner.low(2), point.reach(2))
    surd.chain(point.reach(0), inner.high(0), northeast.reach(0))
    surd.chain(point.reach(2), inner.high(2), northeast.reach(2))
    box_is_covered(bounds, southwest, northeast, point)
  }

  Region { bounds, cells: cells_between(sides + [bottom, top]), sides }
}

fn bounds_of(sides: [Segment]) -> Hull {
  claim every side in sides { result.covers(side.from) and result.covers(side.to) }

  Hull.around(sides.flat_map(side => [side.from, side.to]))
}

// The area between two sides, over a range of x.
data Trapezoid { floor: Segment, ceiling: Segment, left: Surd, right: Surd }

// Cuts the area into vertical strips, at every corner. Going up a strip, the sides that cross it
// enter and leave the area by turns.
fn cells_between(sides: [Segment]) -> List<Hull> {
  var cuts = sides.flat_map(side => [side.from.x, side.to.x])
  cuts.sort_with((a, b) => a.is_below(b))
  cuts.dedup()

  var trapezoids = List<Trapezoid>()
  for i in 1..cuts.size {
    (left, right) = (cuts[i - 1], cuts[i])
    for pair in crossing_upward(sides, left, right).chunks(2) {
      [floor, ceiling] = pair else panic("a closed loop leaves each strip as often as it enters")
      continued = trapezoids.find_where(
        it => it.floor == floor and it.ceiling == ceiling and it.right == left
      )
      if continued is some(at) {
        trapezoids[at].right = right
      } else {
        trapezoids.push(Trapezoid { floor, ceiling, left, right })
      }
    }
  }

  trapezoids.map(trapezoid => trapezoid.hull())
}

// The sides that cross a strip, from the lowest up.
fn crossing_upward(sides: [Segment], left: Surd, right: Surd) -> List<Segment> {
  var crossing = sides.filter(side => {
    side.from.x.lesser(side.to.x).is_below(right) and left.is_below(side.from.x.greater(side.to.x))
  })

  crossing.sort_with((a, b) => {
    point_at(a, left).y
      .plus(point_at(a, right).y)
      .is_below(point_at(b, left).y.plus(point_at(b, right).y))
  })

  crossing
}

fn Trapezoid.hull(self) -> Hull {
  Hull.around([
    point_at(@floor, @left),
    point_at(@floor, @right),
    point_at(@ceiling, @left),
    point_at(@ceiling, @right),
  ])
}

// Where a side's line has this x.
fn point_at(side: Segment, x: Surd) -> Point {
  run = x.minus(side.from.x)
  match side.heading % 4 {
    0 => Point { x, y: side.from.y }
    1 => Point { x, y: side.from.y.plus(run) }
    3 => Point { x, y: side.from.y.minus(run) }
    else => panic("a vertical side crosses no strip")
  }
}

pub fn Region.moved(self, offset: Point) -> Region {
  Region {
    sides: @sides.map(side => side.moved(offset)),
    bounds: @bounds.moved(offset),
    cells: @cells.map(cell => cell.moved(offset)),
  }
}

pub fn Region.corners(self) -> List<Point> { @sides.map(side => side.from) }

pub spec fn Region.has_corner(self, point: Point) -> Bool {
  any side in @sides { side.from == point or side.to == point }
}

// Whether the point is inside one of the region's cells.
pub spec fn Region.holds(self, point: Point) -> Bool {
  @bounds.holds(point) and any cell in @cells { cell.holds(point) }
}

pub spec fn Region.is_apart_from(self, other: Region) -> Bool {
  every point: Point { not (@holds(point) and other.holds(point)) }
}

// Whether it's all in the hollow that `wall` surrounds, and not in the wall or beyond it.
pub spec fn Region.is_walled_in_by(self, wall: Region) -> Bool {
  every point: Point {
    if @holds(point) { wall.bounds.holds(point) and not wall.holds(point) }
  }
}

// Whether the two share some area. A common side or corner doesn't count.
pub fn Region.overlaps(self, other: Region) -> Bool {
  claim result or @is_apart_from(other)

  @bounds.overlaps(other.bounds) and other.cells.any(theirs => {
    theirs.overlaps(@bounds) and @cells.any(ours => ours.overlaps(theirs))
  })
}

// Whether the two share a stretch of a side, and not just a point.
pub spec fn Region.lies_against(self, other: Region) -> Bool {
  any ours in @sides {
    any theirs in other.sides { ours.lies_against(theirs) }
  }
}

pub fn Region.borders(self, other: Region) -> Bool {
  claim result == @lies_against(other)

  @sides.any(ours => other.sides.any(theirs => ours.faces(theirs)))
}

pub spec fn Region.fills(self, point: Point, wedge: Int) -> Bool {
  opaque
  @bounds.fills(point, wedge) and any cell in @cells { cell.fills(point, wedge) }
}

pub spec fn Region.reaches(self, point: Point) -> Bool {
  any wedge in 0..8 { @fills(point, wedge) }
}

pub spec fn Region.comes_to(self, point: Point) -> Bool { @reaches(point) or @has_corner(point) }

// Whether the point is inside, or on the boundary.
pub fn Region.touches(self, point: Point) -> Bool {
  claim result == @reaches(point)

  @wedges_at(point) != 0
}

// The wedges that this region fills, right next to `point`.
pub fn Region.wedges_at(self, point: Point) -> Wedges {
  claim every wedge in 0..8 { has_wedge(result, wedge) == @fills(point, wedge) }

  within_bounds = @bounds.wedges_at(point)
  if within_bounds == 0 { return 0 }

  var wedges: Wedges = 0
  for done, cell in @cells {
    invariant every wedge in 0..8 {
      has_wedge(wedges, wedge) == any i in 0..done { @cells[i].fills(point, wedge) }
    }

    wedges = hull.either(wedges, cell.wedges_at(point))
  }

  wedges & within_bounds
}
