// The area that a piece, or the wall around a frame, takes up. It's kept both as its sides, to find
// what it lies against, and as convex cells, to find what it overlaps.
part region_lemmas

import ./cells { cells_between }
import ./enclosure { is_inside, is_outside, passes_over, passes_under }
import ./hull { Hull, Wedges, has_wedge }
import ./plane { Place, Point, Segment }
import ./surd { Surd }

pub type Region {
  pub readonly sides: List<Segment>,  // The region is on the left of each.
  pub readonly bounds: Hull,
  cells: List<Hull>,
}
  claim not @sides.is_empty()
  claim every side in @sides {
    side.is_straight() and @bounds.contains(side.from) and @bounds.contains(side.to)
  }

// The inside of a counterclockwise loop that doesn't touch itself.
pub fn Region.inside(take sides: List<Segment>) -> Region {
  proved require every side in sides { side.is_straight() }
  claim result.sides == old sides and result.holds_its_inside()

  region = Region { bounds: bounds_of(sides), cells: cells_between(sides), sides }
  proof bounds_hold_what_is_between(region)
  region
}

// A wall all around such a loop. Its sides are just those that face the inside.
pub fn Region.outside(loop_sides: [Segment]) -> Region {
  proved require every side in loop_sides { side.is_straight() }
  claim result.holds_the_outside_of(loop_sides)

  inner = bounds_of(loop_sides)
  margin = Point { x: Surd(1), y: Surd(1) }
  (southwest, northeast) = (inner.southwest().minus(margin), inner.northeast().plus(margin))
  bottom = Segment { from: southwest, to: Point { x: northeast.x, y: southwest.y }, heading: 0 }
  top = Segment { from: northeast, to: Point { x: southwest.x, y: northeast.y }, heading: 4 }
  sides = loop_sides.map(side => side.reversed())
  bounds = Hull.around([bottom.from, bottom.to, top.from, top.to])
  proof box_surrounds(inner, loop_sides[0].from, bounds, southwest, northeast)
  prove every point: Place {
    if bounds.holds(point) and is_outside(loop_sides, point) {
      is_inside(sides + [bottom, top], point)
    }
  } by {
    enclosure.outside_is_in_wall(loop_sides, sides, bottom, top, point)
  }

  Region { bounds, cells: cells_between(sides + [bottom, top]), sides }
}

fn bounds_of(sides: [Segment]) -> Hull {
  claim every side in sides { result.contains(side.from) and result.contains(side.to) }

  Hull.around(sides.flat_map(side => [side.from, side.to]))
}

pub fn Region.moved(self, offset: Point) -> Region {
  claim every other: Region {
    if @runs_into(offset, other) { result.runs_into(Point {}, other) }
  }

  claim if @holds_its_inside() { result.holds_its_inside() } by {
    prove every point: Place {
      if is_inside(result.sides, point) { result.holds(point) }
    } by {
      enclosure.moving_keeps_inside(@sides, result.sides, offset, point)
      prove @holds(point.minus(offset))
    }
  }

  Region {
    sides: @sides.map(side => side.moved(offset)),
    bounds: @bounds.moved(offset),
    cells: @cells.map(cell => cell.moved(offset)),
  }
}

pub fn Region.corners(self) -> List<Point> { @sides.map(side => side.from) }

pub spec fn Region.has_corner(self, point: Point) -> Bool {
  any side in @sides { side.from == point or side.to == point }
}

// Whether the point is inside one of the region's cells.
pub spec fn Region.holds(self, point: Place) -> Bool {
  @bounds.holds(point) and any cell in @cells { cell.holds(point) }
}

// Whether the cells leave out no part of the polygon that the sides draw.
pub spec fn Region.holds_its_inside(self) -> Bool {
  opaque
  every point: Place {
    if is_inside(@sides, point) { @holds(point) }
  }
}

// The same for a wall, as far as its bounds go.
pub spec fn Region.holds_the_outside_of(self, loop_sides: [Segment]) -> Bool {
  opaque
  every point: Place {
    if @bounds.holds(point) and is_outside(loop_sides, point) { @holds(point) }
  }
}

pub spec fn Region.is_apart_from(self, other: Region) -> Bool {
  every point: Place { not (@holds(point) and other.holds(point)) }
}

// Whether it's all in the hollow that `wall` surrounds, and not in the wall or beyond it.
pub spec fn Region.is_walled_in_by(self, wall: Region) -> Bool {
  every point: Place {
    if @holds(point) { wall.bounds.holds(point) and not wall.holds(point) }
  }
}

// Whether this one would share some area with the other, if it were moved.
pub spec fn Region.runs_into(self, offset: Point, other: Region) -> Bool {
  opaque
  @bounds.runs_into(offset, other.bounds) and any theirs in other.cells {
    @bounds.runs_into(offset, theirs) and any ours in @cells { ours.runs_into(offset, theirs) }
  }
}

// Whether the two share some area. A common side or corner doesn't count.
pub fn Region.overlaps(self, other: Region) -> Bool {
  claim result or @is_apart_from(other)
  claim if @runs_into(Point {}, other) { result }

  @bounds.overlaps(other.bounds) and other.cells.any(theirs => {
    theirs.overlaps(@bounds) and @cells.any(ours => ours.overlaps(theirs))
  })
}

// The position of a cell of `other` that this region would overlap if it were moved.
pub fn Region.cell_hit(self, offset: Point, other: Region) -> Size? {
  claim if result is not none { @runs_into(offset, other) }

  bounds = @bounds.moved(offset)
  if not bounds.overlaps(other.bounds) { return none }
  for cell, theirs in other.cells {
    if theirs.overlaps(bounds) and @would_hit(offset, other, cell) { return cell }
  }

  none
}

// Whether `@moved(offset)` overlaps that cell of `other`, without making the moved region.
pub fn Region.would_hit(self, offset: Point, other: Region, cell: Size) -> Bool {
  claim if result { @runs_into(offset, other) }

  back = Point {}.minus(offset)
  theirs = other.cells[cell].moved(back)
  prove every ours: Hull {
    every fixed: Hull { fixed.runs_into(back, ours) == ours.runs_into(offset, fixed) }
  }

  theirs.overlaps(@bounds)
    and @cells.any(ours => ours.overlaps(theirs))
    and @bounds.overlaps(other.bounds.moved(back))
}

// Whether the two share a stretch of a side, and not just a point.
pub spec fn Region.lies_against(self, other: Region) -> Bool {
  any ours in @sides {
    any theirs in other.sides { ours.lies_against(theirs) }
  }
}

pub fn Region.borders(self, other: Region) -> Bool {
  claim result == @lies_against(other)

  @sides.any(ours => other.sides.any(theirs => ours.faces(theirs)))
}

pub spec fn Region.fills(self, point: Point, wedge: Int) -> Bool {
  opaque
  @bounds.fills(point, wedge) and any cell in @cells { cell.fills(point, wedge) }
}

// What `touches` returns, for claims to use.
pub spec fn Region.contains(self, point: Point) -> Bool {
  any wedge in 0..8 { @fills(point, wedge) }
}

// A region does contain its own corners, but that isn't proved.
pub spec fn Region.contains_or_has_corner(self, point: Point) -> Bool {
  @contains(point) or @has_corner(point)
}

// Whether the point is inside, or on the boundary.
pub fn Region.touches(self, point: Point) -> Bool {
  claim result == @contains(point)

  @wedges_at(point) != 0
}

// The wedges that this region fills, right next to `point`.
pub fn Region.wedges_at(self, point: Point) -> Wedges {
  claim every wedge in 0..8 { has_wedge(result, wedge) == @fills(point, wedge) }

  within_bounds = @bounds.wedges_at(point)
  if within_bounds == 0 { return 0 }

  var wedges: Wedges = 0
  for done, cell in @cells {
    invariant every wedge in 0..8 {
      has_wedge(wedges, wedge) == any i in 0..done { @cells[i].fills(point, wedge) }
    }

    wedges = hull.either(wedges, cell.wedges_at(point))
  }

  wedges & within_bounds
}
