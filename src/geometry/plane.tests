fn eastward(from: Int, to: Int, y: Int = 0) -> Segment {
  Segment {
    from: Point { x: Surd(from), y: Surd(y) },
    to: Point { x: Surd(to), y: Surd(y) },
    heading: 0,
  }
}

test "a diagonal of √2 crosses a unit square" {
  expect Point {}.step(3, Surd(0, 1)) == Point { x: Surd(-1), y: Surd(1) }
}

test "a walk round an octagon ends exactly where it began" (whole: u8, roots: u8) {
  var point = Point {}
  for heading in 0..8 {
    point = point.step(heading, Surd(Int(whole) + 1, roots))
    expect (point == Point {}) == (heading == 7)
  }
}

test "segments face each other only along a shared stretch" {
  side = eastward(0, 4)
  expect side.faces(eastward(3, 9).reversed()) and side.faces(eastward(-1, 9).reversed())
  expect not side.faces(eastward(1, 2))
  expect not side.faces(eastward(4, 9).reversed()) and not side.faces(eastward(-2, 0).reversed())
  expect not side.faces(eastward(0, 4, y: 1).reversed())
}

test "what a facing side leaves of a segment" {
  side = eastward(0, 4)
  expect side.without(eastward(1, 2).reversed()) == [eastward(0, 1), eastward(2, 4)]
  expect side.without(eastward(-1, 2).reversed()) == [eastward(2, 4)]
  expect side.without(side.reversed()).is_empty()
  expect side.without(eastward(4, 5).reversed()) == [side]
}
