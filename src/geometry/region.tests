import random
import ./drawn
import ./polygon { Polygon, spot_of }
import ./shape { Shape }
import ./shapes { at, cup, khatam, rectangle, rhombus, triangle }
import ./cells

// Looks all around the shape's corners and the given points, and compares with the plain polygon.
fn expect_exact_cover(shape: Shape, heading: Int, points: [Point]) {
  sides = shape.trace(heading)
  (inside, wall) = (Region.inside(sides), Region.outside(sides))
  plain = Polygon(shape, rotation: 45 * heading)
  for point in inside.corners() + points {
    var expected: Wedges = 0
    for wedge, probe in spot_of(point).probes() {
      if plain.contains(probe) { expected |= u8(1 << wedge) }
    }

    expect inside.wedges_at(point) == expected
    expect wall.wedges_at(point) == (wall.bounds.wedges_at(point) & ~expected)
  }

  // The wall goes all the way round.
  expect inside.corners().all(corner => wall.bounds.wedges_at(corner) == hull.all_wedges)
}

test "the cells cover a shape, its wall covers the rest, and neither covers more" {
  var points = List<Point>()
  for x in -8..=8 {
    for y in -8..=8 {
      points.push(Point { x: Surd { halves: x }, y: Surd { root_halves: y } })
    }
  }

  expect_exact_cover(each(khatam(), cup(), rhombus(), triangle()), each(0..8), points)
}

test "that holds for drawn pieces and frames, up to the largest" (
  seed: u32,
  heading: plane.Heading,
) {
  set_time_limit(120s)
  var rng = random.new(seed)
  shape = drawn.shape(edit rng, drawn.one_of(edit rng, [5, 8, 16, 32, 32, 128]))

  // Cells end where a side passes above or below a corner.
  sides = shape.trace(heading)
  points = List.filled_by(16, _ => drawn.one_of(edit rng, sides).from.x).flat_map(x => {
    sides
      .filter(side => side.from.x.is_below(x) != side.to.x.is_below(x))
      .map(side => cells.point_at(side, x))
  })

  expect_exact_cover(shape, heading, points)
}

test "drawn pieces that meet at a corner overlap just when plain polygons do" (seed: u32) {
  set_time_limit(120s)
  var rng = random.new(seed)
  (fixed, loose) = (drawn.shape(edit rng, 32), drawn.shape(edit rng, 3 + rng.below(10)))
  heading = rng.below(8)
  (region, mold) = (Region.inside(fixed.trace(0)), Region.inside(loose.trace(heading)))
  for corner in region.corners() {
    offset = corner.minus(drawn.one_of(edit rng, mold.corners()))
    expected = Polygon(loose, spot_of(offset), 45 * heading).overlaps(Polygon(fixed))
    expect region.overlaps(mold.moved(offset)) == expected
    expect mold.moved(offset).overlaps(region) == expected
    expect (mold.cell_hit(offset, region) is not none) == expected
  }
}

test "a square sits in a cup's hollow, and overlaps it anywhere else" {
  (vessel, square) = (Region.inside(cup().trace(0)), Region.inside(rectangle(1, 1).trace(0)))
  (x, y) = (each(0..3), each(0..2))
  expect vessel.overlaps(square.moved(at(x, y))) == ((x, y) != (1, 1))
}

test "a region overlaps its twin, and one that it wholly contains" {
  large = Region.inside(rectangle(5, 5).trace(0))
  small = Region.inside(triangle().trace(0)).moved(at(2, 2))
  expect large.overlaps(large) and large.overlaps(small) and small.overlaps(large)
}

test "regions that meet at a corner don't border each other" {
  square = Region.inside(rectangle(1, 1).trace(0))
  expect square.borders(square.moved(at(1, 0))) and not square.borders(square.moved(at(1, 1)))
}
