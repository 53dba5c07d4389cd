import ./shapes { cup, khatam, rectangle, rhombus, triangle, walk }

test "stars and polygons close exactly" {
  expect each(khatam(), cup(), rhombus(), triangle(), rectangle(1, 1000)).fault() is none
}

test "a walk that doesn't come back, or comes back at another angle, isn't closed" {
  expect walk([(1, 90)], 3).fault() == :not_closed
  expect walk([(1, 90), (1, 90), (1, 90), (1, 45)]).fault() == :not_closed

  // 99√2 is 140.007.
  expect walk([(99, 45), (140, 45), (99, 90)]).fault() == :not_closed
}

test "a walk can't cross or touch itself, or go clockwise" {
  expect walk([(1, 90)], 8).fault() == :touches_itself
  expect walk([(2, 270), (1, 270), (1, 270), (2, 90), (1, 90), (1, 90)]).fault() == :touches_itself
  expect walk([(1, 270)], 4).fault() == :clockwise
}

test "symmetry is found however the shape is written" {
  expect khatam().distinct_turns() == 1
  expect rectangle(1, 1).distinct_turns() == 2 and walk([(1, 90)], 4).distinct_turns() == 2
  expect rhombus().distinct_turns() == 4 and rectangle(1, 2).distinct_turns() == 4
  expect triangle().distinct_turns() == 8 and cup().distinct_turns() == 8
}
