// A region's bounds take in all of it, so it's safe to skip one whose bounds are out of reach.
part of region

pub proof fn neighbors_meet(one: Region, other: Region) {
  claim if one.lies_against(other) { other.bounds.meets(one.bounds) }

  prove every ours in one.sides {
    every theirs in other.sides {
      if ours.lies_against(theirs) { other.bounds.meets(one.bounds) }
    }
  } by {
    sides_meet(one.bounds, ours, other.bounds, theirs)
  }
}

proof fn sides_meet(one: Hull, ours: Segment, other: Hull, theirs: Segment) {
  require ours.is_in_line_with(ours.to), one.covers(ours.from), one.covers(ours.to)
  require theirs.is_in_line_with(theirs.to), other.covers(theirs.from), other.covers(theirs.to)
  require ours.lies_against(theirs)
  claim other.meets(one)

  prove every axis in 0..4 {
    one.low(axis).is_at_most(other.high(axis)) and other.low(axis).is_at_most(one.high(axis))
  } by {
    line_keeps_order(ours.heading, ours.from.place(), theirs.from.place(), axis)
    line_keeps_order(ours.heading, theirs.to.place(), ours.to.place(), axis)
    spans_meet(one, ours.from, other, theirs.from, axis)
    spans_meet(one, ours.to, other, theirs.to, axis)
    spans_meet(other, theirs.from, one, ours.from, axis)
    spans_meet(other, theirs.to, one, ours.to, axis)
  }
}

// Going along a line, a point's reach on an axis never falls, or else it never rises.
pub proof fn line_keeps_order(heading: plane.Heading, first: Place, second: Place, axis: Int) {
  require 0 <= axis < 4, first.reach(heading + 2) == second.reach(heading + 2)
  require first.reach(heading).is_below(second.reach(heading))
  claim if 2 < (heading - axis).abs() < 6 {
    second.reach(axis).is_at_most(first.reach(axis))
  } else {
    first.reach(axis).is_at_most(second.reach(axis))
  }

  surd.doubling_keeps_order(first.reach(0), second.reach(0))
  surd.doubling_keeps_order(first.reach(2), second.reach(2))
}

proof fn spans_meet(one: Hull, first: Point, other: Hull, second: Point, axis: Int) {
  require 0 <= axis < 4, one.covers(first), other.covers(second)
  claim if first.reach(axis).is_at_most(second.reach(axis)) {
    one.low(axis).is_at_most(other.high(axis))
  }

  surd.chain(one.low(axis), first.reach(axis), second.reach(axis))
  surd.chain(one.low(axis), second.reach(axis), other.high(axis))
}

// A Hull that covers the corners of a box covers all of it.
proof fn box_is_covered(bounds: Hull, southwest: Point, northeast: Point, point: Point) {
  spec southeast = Point { x: northeast.x, y: southwest.y }
  spec northwest = Point { x: southwest.x, y: northeast.y }

  require bounds.covers(southwest),
    bounds.covers(southeast),
    bounds.covers(northeast),
    bounds.covers(northwest)
  require southwest.reach(0).is_at_most(point.reach(0)),
    point.reach(0).is_at_most(northeast.reach(0))
  require southwest.reach(2).is_at_most(point.reach(2)),
    point.reach(2).is_at_most(northeast.reach(2))

  claim bounds.covers(point)

  (below, above) = (Point { ..point, y: southwest.y }, Point { ..point, y: northeast.y })
  prove every axis in 0..4 {
    bounds.low(axis).is_at_most(point.reach(axis))
      and point.reach(axis).is_at_most(bounds.high(axis))
  } by {
    (lowest, highest) = if axis == 3 { (southeast, northwest) } else { (southwest, northeast) }
    surd.chain(bounds.low(axis), lowest.reach(axis), below.reach(axis))
    surd.chain(bounds.low(axis), below.reach(axis), point.reach(axis))
    surd.chain(above.reach(axis), highest.reach(axis), bounds.high(axis))
    surd.chain(point.reach(axis), above.reach(axis), bounds.high(axis))
  }
}

pub proof fn corner_meets(one: Region, other: Region, point: Point) {
  spec is_shared = one.comes_to(point) and other.comes_to(point)
  claim if is_shared { other.bounds.meets(one.bounds) }

  if not is_shared { return }
  reached_point_is_covered(one, point)
  reached_point_is_covered(other, point)
  prove every axis in 0..4 {
    one.bounds.low(axis).is_at_most(other.bounds.high(axis))
      and other.bounds.low(axis).is_at_most(one.bounds.high(axis))
  } by {
    surd.chain(one.bounds.low(axis), point.reach(axis), other.bounds.high(axis))
    surd.chain(other.bounds.low(axis), point.reach(axis), one.bounds.high(axis))
  }
}

proof fn reached_point_is_covered(region: Region, point: Point) {
  claim if region.reaches(point) { region.bounds.covers(point) }

  if not region.reaches(point) { return }
  (bounds, corner) = (region.bounds, region.sides[0].from)
  prove every axis in 0..4 {
    bounds.low(axis).is_at_most(point.reach(axis))
      and point.reach(axis).is_at_most(bounds.high(axis))
  } by {
    surd.chain(bounds.low(axis), corner.reach(axis), bounds.high(axis))
    surd.chain(bounds.low(axis), point.reach(axis), bounds.high(axis))
  }
}

// `bounds` is the Hull of a box that's one unit wider than `inner` all round.
proof fn box_surrounds(
  inner: Hull,
  covered: Point,
  bounds: Hull,
  southwest: Point,
  northeast: Point,
) {
  spec corners = [
    southwest,
    Point { x: northeast.x, y: southwest.y },
    northeast,
    Point { x: southwest.x, y: northeast.y },
  ]
  spec one = Surd(1).value()

  require inner.covers(covered), every corner in corners { bounds.covers(corner) }
  require every axis in 0..4 {
    corners.any(it => it.reach(axis) == bounds.low(axis))
      and corners.any(it => it.reach(axis) == bounds.high(axis))
  }

  require southwest.reach(0) == inner.low(0).minus(one),
    northeast.reach(0) == inner.high(0).plus(one)
  require southwest.reach(2) == inner.low(2).minus(one),
    northeast.reach(2) == inner.high(2).plus(one)

  claim every point: Point {
    if inner.covers(point) { bounds.covers(point) }
  }

  claim bounds.low(0) == southwest.reach(0) and bounds.high(0) == northeast.reach(0)
  claim bounds.low(2) == southwest.reach(2) and bounds.high(2) == northeast.reach(2)

  margin_is_clear(inner, covered, 0)
  margin_is_clear(inner, covered, 2)
  prove every point: Point {
    if inner.covers(point) { bounds.covers(point) }
  } by {
    box_is_covered(bounds, southwest, northeast, point)
  }
}

proof fn margin_is_clear(inner: Hull, point: Point, axis: Int) {
  require 0 <= axis < 4, inner.covers(point)

  spec low = inner.low(axis).minus(Surd(1).value())
  spec high = inner.high(axis).plus(Surd(1).value())
  claim low.is_at_most(point.reach(axis))
    and point.reach(axis).is_at_most(high)
    and low.is_below(high)

  surd.chain(low, inner.low(axis), point.reach(axis))
  surd.chain(low, point.reach(axis), high)
}

proof fn bounds_hold_what_is_between(region: Region) {
  claim every point: Place {
    every floor in region.sides {
      every ceiling in region.sides {
        if passes_under(floor, point) and passes_over(ceiling, point) { region.bounds.holds(point) }
      }
    }
  } by {
    enclosure.between_is_held(region.bounds, floor, ceiling, point)
  }
}
