// Cuts the inside of a loop into convex cells.
part cells_lemmas

import ./enclosure { is_between, is_inside, passes_over, passes_under, spans }
import ./hull { Hull }
import ./plane { Place, Point, Segment }
import ./surd { Surd }

pub fn cells_between(sides: [Segment]) -> List<Hull> {
  claim every point: Place {
    if is_inside(sides, point) {
      any cell in result { cell.holds(point) }
        and any side in sides { passes_under(side, point) }
        and any side in sides { passes_over(side, point) }
    }
  }

  trapezoids_between(sides).map(trapezoid => trapezoid.hull())
}

// The area between two sides, over a range of x.
data Trapezoid { floor: Segment, ceiling: Segment, left: Surd, right: Surd }

// Cuts the area into vertical strips, at every corner. Going up a strip, the sides that cross it
// enter and leave the area by turns.
fn trapezoids_between(sides: [Segment]) -> List<Trapezoid> {
  claim every it in result { it.is_cut_from(sides) }
  claim every point: Place {
    if is_inside(sides, point) { is_in_any(result, point) }
  }

  cuts = cuts_of(sides)
  var trapezoids = List<Trapezoid>()
  for i in 1..cuts.size {
    invariant every point: Place {
      every done in 1..i {
        if is_inside(sides, point) and is_in_strip(point, sides, cuts[done - 1], cuts[done]) {
          is_in_any(trapezoids, point)
        }
      }
    }

    add_strip(edit trapezoids, sides, cuts[i - 1], cuts[i])
  }

  prove every point: Place {
    if is_inside(sides, point) { is_in_any(trapezoids, point) }
  } by {
    some_strip_has(point, sides, cuts)
  }

  trapezoids
}

// The x of every corner, from west to east.
fn cuts_of(sides: [Segment]) -> List<Surd> {
  claim are_cuts_of(sides, result)

  var cuts = List<Surd>()
  for side in sides {
    add_cut(edit cuts, side.from.x)
    add_cut(edit cuts, side.to.x)
  }

  cuts
}

// A proof can't rely on `sort_with` here, since comparing two arbitrary Surds may overflow.
fn add_cut(edit cuts: List<Surd>, x: Surd) {
  proved require is_rising(cuts)
  claim is_rising(cuts)
  claim every cut: Surd { cuts.has(cut) == (cut == x or (old cuts).has(cut)) }

  if cuts.has(x) { return }
  at = cuts.find_where(cut => x.is_below(cut)) else cuts.size
  prove every later in at..cuts.size { x.value().is_at_most(cuts[later].value()) } by {
    surd.chain(x.value(), cuts[at].value(), cuts[later].value())
  }

  cuts.insert(at, x)
}

fn add_strip(edit trapezoids: List<Trapezoid>, sides: [Segment], left: Surd, right: Surd) {
  proved require left.value().is_at_most(right.value())
  proved require every it in trapezoids { it.is_cut_from(sides) }
  claim every it in trapezoids { it.is_cut_from(sides) }
  claim every point: Place {
    if is_in_any(old trapezoids, point)
        or (is_inside(sides, point) and is_in_strip(point, sides, left, right)) {
      is_in_any(trapezoids, point)
    }
  }

  crossing = crossing_upward(sides, left, right)
  if crossing.size % 2 != 0 {
    panic("a closed loop leaves each strip as often as it enters")
  }

  for pair in 0..crossing.size / 2 {
    added = Trapezoid { floor: crossing[2 * pair], ceiling: crossing[2 * pair + 1], left, right }
    prove every point: Place {
      if is_inside(sides, point)
          and is_in_strip(point, sides, left, right)
          and enclosure.is_split(crossing, pair, point) {
        added.holds(point)
      }
    } by {
      passes_one_way(added.floor, sides, point)
    }

    add_or_widen(edit trapezoids, added)
  }

  prove every point: Place {
    if is_inside(sides, point) and is_in_strip(point, sides, left, right) {
      is_in_any(trapezoids, point)
    }
  } by {
    enclosure.some_pair_is_split(crossing, crossing.size / 2, point)
  }
}

fn add_or_widen(edit trapezoids: List<Trapezoid>, added: Trapezoid) {
  proved require added.has_width() and every it in trapezoids { it.has_width() }
  claim every it in trapezoids {
    (old trapezoids).has(it)
      or (it.has_width() and it.floor == added.floor and it.ceiling == added.ceiling)
  }

  claim every point: Place {
    if is_in_any(old trapezoids, point) or added.holds(point) { is_in_any(trapezoids, point) }
  }

  continued = trapezoids.find_where(
    it => it.floor == added.floor and it.ceiling == added.ceiling and it.right == added.left
  )
  if continued is some(at) {
    proof widening_loses_nothing(trapezoids[at], added)
    trapezoids[at].right = added.right
  } else {
    trapezoids.push(added)
  }
}

// The sides that cross a strip, from the lowest up.
fn crossing_upward(sides: [Segment], left: Surd, right: Surd) -> List<Segment> {
  claim every side in result { sides.has(side) }
  claim every point: Place {
    if is_in_strip(point, sides, left, right) {
      every side in result { spans(side, point) }
        and result.count(side => passes_under(side, point))
          == sides.count(side => passes_under(side, point))
    }
  }

  var crossing = sides.filter(side => crosses(side, left, right))
  prove crossing == sides.filter(side => is_across(side, left, right))
  prove every point: Place {
    if is_in_strip(point, sides, left, right) {
      every side in crossing { spans(side, point) }
        and crossing.count(side => passes_under(side, point))
          == sides.count(side => passes_under(side, point))
    }
  } by {
    crossing_sides_span(point, sides, left, right)
  }

  crossing.sort_with((a, b) => {
    point_at(a, left).y
      .plus(point_at(a, right).y)
      .is_below(point_at(b, left).y.plus(point_at(b, right).y))
  })

  crossing
}

fn crosses(side: Segment, left: Surd, right: Surd) -> Bool {
  claim result == is_across(side, left, right)

  (side.from.x.is_below(right) or side.to.x.is_below(right))
    and (left.is_below(side.from.x) or left.is_below(side.to.x))
}

fn Trapezoid.hull(self) -> Hull {
  claim every point: Place {
    if @holds(point) { result.holds(point) }
  }

  (floor, ceiling) = (@clipped(@floor), @clipped(@ceiling))
  cell = Hull.around([floor.from, floor.to, ceiling.from, ceiling.to])
  prove every point: Place {
    if @holds(point) { cell.holds(point) }
  } by {
    enclosure.between_is_held(cell, floor, ceiling, point)
    enclosure.between_is_held(cell, ceiling, floor, point)
  }

  cell
}

// The part of a side's line that's between `left` and `right`.
fn Trapezoid.clipped(self, side: Segment) -> Segment {
  claim result.is_in_line_with(result.to)
  claim every point: Place {
    if is_between(point, @left, @right) {
      spans(result, point) and enclosure.height(result, point.x) == enclosure.height(side, point.x)
    }
  }

  eastward = if side.heading is 3..=5 { plane.turned(side.heading, 4) } else { side.heading }
  Segment { from: point_at(side, @left), to: point_at(side, @right), heading: eastward }
}

// Where a side's line has this x.
pub fn point_at(side: Segment, x: Surd) -> Point {
  run = x.minus(side.from.x)
  match side.heading % 4 {
    0 => Point { x, y: side.from.y }
    1 => Point { x, y: side.from.y.plus(run) }
    3 => Point { x, y: side.from.y.minus(run) }
    else => panic("a vertical side crosses no strip")
  }
}
