import random
import ./drawn
import ./polygon { Polygon }
import ./shapes { cup, khatam, rectangle, rhombus, triangle, walk, written_out }

test "stars and polygons close exactly" {
  expect each(khatam(), cup(), rhombus(), triangle(), rectangle(1, 1000)).fault() is none
}

test "a walk that doesn't come back, or comes back at another angle, isn't closed" {
  expect walk([(1, 90)], 3).fault() == :not_closed
  expect walk([(1, 90), (1, 90), (1, 90), (1, 45)]).fault() == :not_closed

  // 99√2 is 140.007.
  expect walk([(99, 45), (140, 45), (99, 90)]).fault() == :not_closed
}

test "a walk can't cross or touch itself, or go clockwise" {
  expect walk([(1, 90)], 8).fault() == :touches_itself
  expect walk([(2, 270), (1, 270), (1, 270), (2, 90), (1, 90), (1, 90)]).fault() == :touches_itself
  expect walk([(1, 270)], 4).fault() == :clockwise
}

test "symmetry is found however the shape is written" {
  expect khatam().distinct_turns() == 1
  expect rectangle(1, 1).distinct_turns() == 2 and walk([(1, 90)], 4).distinct_turns() == 2
  expect rhombus().distinct_turns() == 4 and rectangle(1, 2).distinct_turns() == 4
  expect triangle().distinct_turns() == 8 and cup().distinct_turns() == 8
}

test "a closed walk has the fault that the model finds, forward or mirrored" (seed: u32) {
  var rng = random.new(seed)
  for walked in drawn.closed_walks(edit rng, 32) {
    mirrored = Shape { sides: walked.sides.map(side => Side { ..side, angle: 360 - side.angle }) }
    expect walked.fault() == polygon.fault_of(walked)
    expect mirrored.fault() == polygon.fault_of(mirrored)
  }
}

test "so does a walk as long as a frame's" (seed: u32) {
  set_time_limit(120s)
  var rng = random.new(seed)
  for walked in drawn.closed_walks(edit rng, 128).last_items(8) {
    expect walked.fault() == polygon.fault_of(walked)
  }
}

test "a shape with one length or angle changed isn't closed" (seed: u32) {
  var rng = random.new(seed), shape = drawn.shape(edit rng, 3 + rng.below(30))
  shape = written_out(shape)
  edit side = shape.sides[rng.below(shape.sides.size)]
  if each(true, false) {
    side.length = side.length.plus(Surd(577, -408))  // This is under a thousandth.
  } else {
    side.angle = 360 - side.angle
  }

  expect shape.fault() == :not_closed
}

test "a drawn shape looks the same at just the turns that are left out" (seed: u32) {
  var rng = random.new(seed)
  shape = drawn.shape(edit rng, 3 + rng.below(30))
  for turn in 1..8 {
    looks_the_same = Polygon(shape, rotation: 45 * turn).slides_onto(Polygon(shape))
    expect looks_the_same == (turn % shape.distinct_turns() == 0)
  }
}
