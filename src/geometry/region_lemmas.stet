// A region's bounds take in all of it, so it's safe to skip one whose bounds are far away.
part of region

pub proof fn neighbors_meet(one: Region, other: Region) {
  claim if one.lies_against(other) { other.bounds.meets(one.bounds) }

  prove every ours in one.sides {
    every theirs in other.sides {
      if ours.lies_against(theirs) { other.bounds.meets(one.bounds) }
    }
  } by {
    sides_meet(one.bounds, ours, other.bounds, theirs)
  }
}

proof fn sides_meet(one: Hull, ours: Segment, other: Hull, theirs: Segment) {
  require ours.is_in_line_with(ours.to), one.contains(ours.from), one.contains(ours.to)
  require theirs.is_in_line_with(theirs.to), other.contains(theirs.from), other.contains(theirs.to)
  require ours.lies_against(theirs)
  claim other.meets(one)

  prove every axis in 0..4 {
    one.low(axis).is_at_most(other.high(axis)) and other.low(axis).is_at_most(one.high(axis))
  } by {
    line_keeps_order(ours.heading, ours.from.place(), theirs.from.place(), axis)
    line_keeps_order(ours.heading, theirs.to.place(), ours.to.place(), axis)
    spans_meet(one, ours.from, other, theirs.from, axis)
    spans_meet(one, ours.to, other, theirs.to, axis)
    spans_meet(other, theirs.from, one, ours.from, axis)
    spans_meet(other, theirs.to, one, ours.to, axis)
  }
}

// Going along a line, a point's projection on an axis never falls, or else it never rises.
pub proof fn line_keeps_order(heading: plane.Heading, first: Place, second: Place, axis: Int) {
  require 0 <= axis < 4, first.projection(heading + 2) == second.projection(heading + 2)
  require first.projection(heading).is_below(second.projection(heading))
  claim if 2 < (heading - axis).abs() < 6 {
    second.projection(axis).is_at_most(first.projection(axis))
  } else {
    first.projection(axis).is_at_most(second.projection(axis))
  }

  surd.doubling_keeps_order(first.projection(0), second.projection(0))
  surd.doubling_keeps_order(first.projection(2), second.projection(2))
}

proof fn spans_meet(one: Hull, first: Point, other: Hull, second: Point, axis: Int) {
  require 0 <= axis < 4, one.contains(first), other.contains(second)
  claim if first.projection(axis).is_at_most(second.projection(axis)) {
    one.low(axis).is_at_most(other.high(axis))
  }

  surd.chain(one.low(axis), first.projection(axis), second.projection(axis))
  surd.chain(one.low(axis), second.projection(axis), other.high(axis))
}

// A Hull that contains the corners of a box contains all of it.
proof fn box_is_contained(bounds: Hull, southwest: Point, northeast: Point, point: Point) {
  spec southeast = Point { x: northeast.x, y: southwest.y }
  spec northwest = Point { x: southwest.x, y: northeast.y }

  require bounds.contains(southwest),
    bounds.contains(southeast),
    bounds.contains(northeast),
    bounds.contains(northwest)
  require southwest.projection(0).is_at_most(point.projection(0)),
    point.projection(0).is_at_most(northeast.projection(0))
  require southwest.projection(2).is_at_most(point.projection(2)),
    point.projection(2).is_at_most(northeast.projection(2))

  claim bounds.contains(point)

  (below, above) = (Point { ..point, y: southwest.y }, Point { ..point, y: northeast.y })
  prove every axis in 0..4 {
    bounds.low(axis).is_at_most(point.projection(axis))
      and point.projection(axis).is_at_most(bounds.high(axis))
  } by {
    (lowest, highest) = if axis == 3 { (southeast, northwest) } else { (southwest, northeast) }
    surd.chain(bounds.low(axis), lowest.projection(axis), below.projection(axis))
    surd.chain(bounds.low(axis), below.projection(axis), point.projection(axis))
    surd.chain(above.projection(axis), highest.projection(axis), bounds.high(axis))
    surd.chain(point.projection(axis), above.projection(axis), bounds.high(axis))
  }
}

pub proof fn corner_meets(one: Region, other: Region, point: Point) {
  spec is_shared = one.contains_or_has_corner(point) and other.contains_or_has_corner(point)
  claim if is_shared { other.bounds.meets(one.bounds) }

  if not is_shared { return }
  bounds_contain_the_region(one, point)
  bounds_contain_the_region(other, point)
  prove every axis in 0..4 {
    one.bounds.low(axis).is_at_most(other.bounds.high(axis))
      and other.bounds.low(axis).is_at_most(one.bounds.high(axis))
  } by {
    surd.chain(one.bounds.low(axis), point.projection(axis), other.bounds.high(axis))
    surd.chain(other.bounds.low(axis), point.projection(axis), one.bounds.high(axis))
  }
}

proof fn bounds_contain_the_region(region: Region, point: Point) {
  claim if region.contains(point) { region.bounds.contains(point) }

  if not region.contains(point) { return }
  (bounds, corner) = (region.bounds, region.sides[0].from)
  prove every axis in 0..4 {
    bounds.low(axis).is_at_most(point.projection(axis))
      and point.projection(axis).is_at_most(bounds.high(axis))
  } by {
    surd.chain(bounds.low(axis), corner.projection(axis), bounds.high(axis))
    surd.chain(bounds.low(axis), point.projection(axis), bounds.high(axis))
  }
}

// `bounds` is the Hull of a box that's one unit wider than `inner` all round.
proof fn box_surrounds(
  inner: Hull,
  inner_point: Point,
  bounds: Hull,
  southwest: Point,
  northeast: Point,
) {
  spec corners = [
    southwest,
    Point { x: northeast.x, y: southwest.y },
    northeast,
    Point { x: southwest.x, y: northeast.y },
  ]
  spec one = Surd(1).value()

  require inner.contains(inner_point), every corner in corners { bounds.contains(corner) }
  require every axis in 0..4 {
    corners.any(it => it.projection(axis) == bounds.low(axis))
      and corners.any(it => it.projection(axis) == bounds.high(axis))
  }

  require southwest.projection(0) == inner.low(0).minus(one),
    northeast.projection(0) == inner.high(0).plus(one)
  require southwest.projection(2) == inner.low(2).minus(one),
    northeast.projection(2) == inner.high(2).plus(one)

  claim every point: Point {
    if inner.contains(point) { bounds.contains(point) }
  }

  claim bounds.low(0) == southwest.projection(0) and bounds.high(0) == northeast.projection(0)
  claim bounds.low(2) == southwest.projection(2) and bounds.high(2) == northeast.projection(2)

  margin_is_clear(inner, inner_point, 0)
  margin_is_clear(inner, inner_point, 2)
  prove every point: Point {
    if inner.contains(point) { bounds.contains(point) }
  } by {
    box_is_contained(bounds, southwest, northeast, point)
  }
}

proof fn margin_is_clear(inner: Hull, point: Point, axis: Int) {
  require 0 <= axis < 4, inner.contains(point)

  spec low = inner.low(axis).minus(Surd(1).value())
  spec high = inner.high(axis).plus(Surd(1).value())
  claim low.is_at_most(point.projection(axis))
    and point.projection(axis).is_at_most(high)
    and low.is_below(high)

  surd.chain(low, inner.low(axis), point.projection(axis))
  surd.chain(low, point.projection(axis), high)
}

proof fn bounds_hold_what_is_between(region: Region) {
  claim every point: Place {
    every floor in region.sides {
      every ceiling in region.sides {
        if passes_under(floor, point) and passes_over(ceiling, point) { region.bounds.holds(point) }
      }
    }
  } by {
    enclosure.between_is_held(region.bounds, floor, ceiling, point)
  }
}
