// The terms and lemmas for showing that each point inside a loop is in one of its trapezoids.
part of cells

// It doesn't matter which of the two sides is the lower.
spec fn Trapezoid.holds(self, point: Place) -> Bool {
  opaque
  is_between(point, @left, @right)
    and ((passes_under(@floor, point) and passes_over(@ceiling, point))
      or (passes_under(@ceiling, point) and passes_over(@floor, point)))
}

spec fn is_in_any(trapezoids: [Trapezoid], point: Place) -> Bool {
  opaque
  any it in trapezoids { it.holds(point) }
}

spec fn Trapezoid.has_width(self) -> Bool { @left.value().is_at_most(@right.value()) }

spec fn Trapezoid.is_cut_from(self, sides: [Segment]) -> Bool {
  @has_width() and sides.has(@floor) and sides.has(@ceiling)
}

spec fn is_rising(cuts: [Surd]) -> Bool {
  every later, cut in cuts {
    every earlier in 0..later { cuts[earlier].value().is_at_most(cut.value()) }
  }
}

spec fn are_cuts_of(sides: [Segment], cuts: [Surd]) -> Bool {
  is_rising(cuts)
    and every side in sides { cuts.has(side.from.x) and cuts.has(side.to.x) }
    and every cut in cuts {
      any side in sides { side.from.x == cut or side.to.x == cut }
    }
}

// Whether the point is between `left` and `right`, and no corner is.
spec fn is_in_strip(point: Place, sides: [Segment], left: Surd, right: Surd) -> Bool {
  opaque
  is_between(point, left, right) and every side in sides {
    is_off_strip(side.from.x, left, right) and is_off_strip(side.to.x, left, right)
  }
}

spec fn is_off_strip(x: Surd, left: Surd, right: Surd) -> Bool {
  x.value().is_at_most(left.value()) or right.value().is_at_most(x.value())
}

spec fn is_across(side: Segment, left: Surd, right: Surd) -> Bool {
  opaque
  (from, to) = (side.from.x.value(), side.to.x.value())
  (from.is_below(right.value()) or to.is_below(right.value()))
    and (left.value().is_below(from) or left.value().is_below(to))
}

proof fn some_strip_has(point: Place, sides: [Segment], cuts: [Surd]) {
  require is_inside(sides, point), are_cuts_of(sides, cuts)
  claim any i in 1..cuts.size { is_in_strip(point, sides, cuts[i - 1], cuts[i]) }

  prove any side in sides { spans(side, point) }

  i = cuts.find_where(cut => point.x.is_below(cut.value())) else 0
  prove every cut in cuts {
    if cut.value().is_below(point.x) { i > 0 }
  } by {
    surd.chain(point.x, cuts[0].value(), cut.value())
  }

  surd.one_is_lower(cuts[i - 1].value(), point.x)
  surd.one_is_lower(point.x, point.x)
  prove is_in_strip(point, sides, cuts[i - 1], cuts[i])
}

proof fn crossing_sides_span(point: Place, sides: [Segment], left: Surd, right: Surd) {
  require is_in_strip(point, sides, left, right)

  spec crossing = sides.filter(side => is_across(side, left, right))
  claim every side in crossing { spans(side, point) }
  claim crossing.count(side => passes_under(side, point))
    == sides.count(side => passes_under(side, point))

  prove every side in sides { is_across(side, left, right) == spans(side, point) } by {
    corner_is_to_one_side(side.from.x, point, left, right)
    corner_is_to_one_side(side.to.x, point, left, right)
  }
}

proof fn corner_is_to_one_side(corner: Surd, point: Place, left: Surd, right: Surd) {
  require is_between(point, left, right), is_off_strip(corner, left, right)

  spec is_west = corner.value().is_below(point.x)
  claim is_west == corner.value().is_below(right.value())
  claim is_west != point.x.is_below(corner.value())
    and is_west != left.value().is_below(corner.value())

  surd.chain(corner.value(), left.value(), point.x)
  surd.chain(corner.value(), point.x, right.value())
}

proof fn passes_one_way(side: Segment, sides: [Segment], point: Place) {
  require is_inside(sides, point), sides.has(side), spans(side, point)
  claim passes_under(side, point) or passes_over(side, point)

  surd.one_is_lower(enclosure.height(side, point.x), point.y)
}

proof fn widening_loses_nothing(west: Trapezoid, east: Trapezoid) {
  require west.has_width(), east.has_width()
  require west.floor == east.floor, west.ceiling == east.ceiling, west.right == east.left

  spec whole = Trapezoid { ..west, right: east.right }
  claim whole.has_width() by {
    surd.chain(west.left.value(), east.left.value(), east.right.value())
  }

  claim every point: Place {
    if west.holds(point) or east.holds(point) { whole.holds(point) }
  } by {
    surd.chain(west.left.value(), east.left.value(), point.x)
    surd.chain(point.x, east.left.value(), east.right.value())
  }
}
