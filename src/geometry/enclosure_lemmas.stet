// Facts about being inside a loop, which show that a region's cells leave none of it out.
part of enclosure

pub proof fn moving_keeps_inside(sides: [Segment], moved: [Segment], offset: Point, point: Place) {
  require moved.size == sides.size
  require every i, side in sides {
    moved[i].heading == side.heading
      and moved[i].from.place().minus(offset) == side.from.place()
      and moved[i].to.place().minus(offset) == side.to.place()
  }

  claim if is_inside(moved, point) { is_inside(sides, point.minus(offset)) }

  counts_agree(sides, point.minus(offset), moved, point)
}

// What's outside a loop is inside the wall that `bottom` and `top` close around it.
pub proof fn outside_is_in_wall(
  sides: [Segment],
  reversed: [Segment],
  bottom: Segment,
  top: Segment,
  point: Place,
) {
  require reversed.size == sides.size
  require every i, side in sides {
    side.is_in_line_with(side.to)
      and (reversed[i].heading - side.heading).abs() == 4
      and reversed[i].from == side.to
      and reversed[i].to == side.from
  }

  require is_outside(sides, point), passes_under(bottom, point), passes_over(top, point)
  claim is_inside(reversed + [bottom, top], point)

  prove every i, side in sides {
    if spans(side, point) { height(reversed[i], point.x) == height(side, point.x) }
  }

  counts_agree(sides, point, reversed, point)
}

proof fn counts_agree(sides: [Segment], point: Place, others: [Segment], other_point: Place) {
  require others.size == sides.size
  require every i, side in sides {
    passes_under(others[i], other_point) == passes_under(side, point)
  }

  claim others.count(side => passes_under(side, other_point))
    == sides.count(side => passes_under(side, point))
}

// However the sides are paired off, an odd count leaves some pair with just one under the point.
pub proof fn some_pair_is_split(sides: [Segment], pairs: Int, point: Place) {
  require 0 <= 2 * pairs <= sides.size
  claim if sides[..2 * pairs].count(side => passes_under(side, point)) % 2 == 1 {
    any i in 0..pairs { is_split(sides, i, point) }
  }

  if pairs > 0 { some_pair_is_split(sides, pairs - 1, point) }
}

pub spec fn is_split(sides: [Segment], pair: Int, point: Place) -> Bool {
  opaque
  0 <= 2 * pair < sides.size - 1
    and passes_under(sides[2 * pair], point) != passes_under(sides[2 * pair + 1], point)
}

// A Hull is convex, so if it contains two sides, it holds what's between them.
pub proof fn between_is_held(hull: Hull, floor: Segment, ceiling: Segment, point: Place) {
  require floor.is_in_line_with(floor.to), hull.contains(floor.from), hull.contains(floor.to)
  require ceiling.is_in_line_with(ceiling.to),
    hull.contains(ceiling.from),
    hull.contains(ceiling.to)
  claim if passes_under(floor, point) and passes_over(ceiling, point) { hull.holds(point) }

  if not passes_under(floor, point) or not passes_over(ceiling, point) { return }
  (under, over) = (on_side(floor, point), on_side(ceiling, point))
  prove every axis in 1..4 {
    hull.low(axis).is_below(point.projection(axis))
      and point.projection(axis).is_below(hull.high(axis))
  } by {
    side_is_contained(hull, floor, point, axis)
    side_is_contained(hull, ceiling, point, axis)
    surd.chain(hull.low(axis), under.projection(axis), point.projection(axis))
    surd.chain(point.projection(axis), over.projection(axis), hull.high(axis))
  }

  (west, east) = ends(floor, point)
  surd.chain(hull.low(0), west.projection(0), point.x)
  surd.chain(point.x, east.projection(0), hull.high(0))
}

spec fn on_side(side: Segment, point: Place) -> Place {
  Place { ..point, y: height(side, point.x) }
}

// The west end, and then the east one.
spec fn ends(side: Segment, point: Place) -> (Point, Point) {
  if is_between(point, side.from.x, side.to.x) {
    (side.from, side.to)
  } else {
    (side.to, side.from)
  }
}

proof fn side_is_contained(hull: Hull, side: Segment, point: Place, axis: Int) {
  require 1 <= axis < 4, spans(side, point)
  require side.is_in_line_with(side.to), hull.contains(side.from), hull.contains(side.to)

  spec projected = on_side(side, point).projection(axis)
  claim hull.low(axis).is_at_most(projected) and projected.is_at_most(hull.high(axis))

  (west, east) = ends(side, point)
  is_falling = axis == 3 or side.heading % 4 == 3
  (lowest, highest) = if is_falling { (east, west) } else { (west, east) }
  prove lowest.projection(axis).is_at_most(projected)
      and projected.is_at_most(highest.projection(axis)) by {
    surd.doubling_keeps_order(west.x.value(), point.x)
    surd.doubling_keeps_order(point.x, east.x.value())
  }

  surd.chain(hull.low(axis), lowest.projection(axis), projected)
  surd.chain(projected, highest.projection(axis), hull.high(axis))
}
