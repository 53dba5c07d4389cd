import ./shapes { at, cup, khatam, rectangle, rhombus, triangle }

// A plain test of whether a point is in a loop, by counting the sides above it in floats.
fn is_inside(sides: [Segment], x: F64, y: F64) -> Bool {
  above = sides.count(side => {
    (x0, y0) = (side.from.x.approximately(), side.from.y.approximately())
    (x1, y1) = (side.to.x.approximately(), side.to.y.approximately())
    (x0 < x) != (x1 < x) and y < y0 + (y1 - y0) * (x - x0) / (x1 - x0)
  })

  above % 2 == 1
}

test "the cells cover a shape, its wall covers the rest, and neither covers more" {
  sides = each(khatam(), cup(), rhombus(), triangle()).trace(each(0..8))
  (inside, wall) = (Region.inside(sides), Region.outside(sides))
  var points = inside.corners()
  for x in -8..=8 {
    for y in -8..=8 {
      points.push(Point { x: Surd { halves: x }, y: Surd { root_halves: y } })
    }
  }

  for point in points {
    for wedge in 0..8 {
      toward = (22.5 + 45.0 * F64(wedge)).to_radians()
      x = point.x.approximately() + 0.0001 * toward.cos()
      y = point.y.approximately() + 0.0001 * toward.sin()
      bit = u8(1 << wedge)
      expect ((inside.wedges_at(point) & bit) != 0) == is_inside(sides, x, y)
      if (wall.bounds.wedges_at(point) & bit) != 0 {
        expect ((wall.wedges_at(point) & bit) == 0) == is_inside(sides, x, y)
      }
    }
  }
}

test "a square sits in a cup's hollow, and overlaps it anywhere else" {
  (vessel, square) = (Region.inside(cup().trace(0)), Region.inside(rectangle(1, 1).trace(0)))
  (x, y) = (each(0..3), each(0..2))
  expect vessel.overlaps(square.moved(at(x, y))) == ((x, y) != (1, 1))
}

test "a region overlaps its twin, and one that it wholly contains" {
  large = Region.inside(rectangle(5, 5).trace(0))
  small = Region.inside(triangle().trace(0)).moved(at(2, 2))
  expect large.overlaps(large) and large.overlaps(small) and small.overlaps(large)
}

test "regions that meet at a corner don't border each other" {
  square = Region.inside(rectangle(1, 1).trace(0))
  expect square.borders(square.moved(at(1, 0))) and not square.borders(square.moved(at(1, 1)))
}
