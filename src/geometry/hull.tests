import ./shapes { at }

fn triangle() -> Hull { Hull.around([at(0, 0), at(4, 0), at(0, 4)]) }

test "two halves of a square touch, and don't overlap" {
  other_half = Hull.around([at(4, 4), at(4, 0), at(0, 4)])
  expect triangle().touches(other_half) and not triangle().overlaps(other_half)
}

test "the smallest shift makes an overlap or a gap" {
  hair = Point { x: Surd(665_857, -470_832) }  // This is under a millionth.
  other_half = Hull.around([at(4, 4), at(4, 0), at(0, 4)])
  expect triangle().overlaps(other_half.moved(Point {}.minus(hair)))
  expect not triangle().touches(other_half.moved(hair))
}

test "the wedges at a corner, on a side, inside and outside" {
  expect triangle().wedges_at(at(0, 0)) == 0b0000_0011
  expect triangle().wedges_at(at(4, 0)) == 0b0000_1000
  expect triangle().wedges_at(at(0, 4)) == 0b0100_0000
  expect triangle().wedges_at(at(2, 2)) == 0b0111_1000
  expect triangle().wedges_at(at(1, 1)) == all_wedges
  expect triangle().wedges_at(at(3, 3)) == 0
}
