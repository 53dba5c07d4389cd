import random
import ./geometry/shape
import ./geometry/shapes { cup, khatam, rectangle, rhombus, triangle, walk }
import ./geometry/surd { Surd }
import ./model { Model }
import ./random_play
import ./samples { plain_design, red, white }

test "a piece may not overlap another, or cross the frame" {
  var board = Board(plain_design(cup(), [("domino", rectangle(2, 1))]))
  board.lay(white("domino", 0, 0))
  expect board.lay(white("star", 1, 0)) fails :overlaps(0)
  expect board.lay(white("domino", 2, 0)) fails :crosses_frame
  expect board.lay(white("star", 1, 1)) fails :crosses_frame
  expect board.lay(white("vase", 2, 0)) fails :not_offered
  board.lay(white("domino", 3, 0, rotation: 90))
  expect board.tiles.size == 2
}

test "a piece has to lie flush against an open edge" {
  var board = Board(plain_design(rectangle(9, 9), [("bar", rectangle(3, 1))]))
  board.lay(white("bar", 0, 0))
  expect board.lay(white("star", 4, 4)) fails :not_against_edge    // It touches nothing.
  expect board.lay(white("star", 50, 50)) fails :not_against_edge  // It's beyond the wall.
  expect board.lay(white("star", 3, 1)) fails :not_against_edge    // It only touches a corner.
  expect board.lay(white("star", 1, 1)) fails :not_against_edge    // It could slide along the bar.

  // Now the bar's open edge ends where the next one begins.
  board.lay(white("star", 0, 1))
  board.lay(white("star", 1, 1))
}

test "a miss of under a millionth is still a miss" {
  var board = Board(plain_design(rectangle(9, 9)))
  board.lay(white("star", 0, 0))
  var beside = white("star", 1, 0)
  beside.at.x = Surd(1 + 665_857, -470_832)
  expect board.lay(beside) fails :not_against_edge
  beside.at.x = Surd(1 - 665_857, 470_832)
  expect board.lay(beside) fails :overlaps(0)
}

fn octagon() -> shape.Shape { walk([(1, 135)], 8) }

test "a 45° gap is refused, unless the set has a piece that sharp" {
  // The octagon's side lies on the frame, and leaves 45° beside it.
  on_the_frame = white("octagon", 7, 0)
  frame = walk([(8, 135)], 8)
  expect Board(plain_design(frame, [("octagon", octagon())])).lay(on_the_frame) fails :sharp_corner

  var board = Board(plain_design(frame, [("octagon", octagon()), ("rhombus", rhombus())]))
  board.lay(on_the_frame)
}

test "a sharp corner is found where another piece's corner touches the middle of a side" {
  // A square stands on its corner, with its top at (0, 3+√2). A beam is then hung across that
  // corner.
  var board = Board(plain_design(walk([(9, 135)], 8), [("beam", rectangle(4, 1))]))
  board.restore(Placement { ..white("star", 0, 3), rotation: 45 })
  board.restore(Placement { ..white("star", 0, 0), at: Point { x: Surd(2), y: Surd(3, 1) } })
  beam = Placement { ..white("beam", 0, 0), at: Point { x: Surd(-2), y: Surd(3, 1) } }
  expect board.lay(beam) fails :sharp_corner
}

test "a gap is measured between filled wedges, all the way round" {
  expect has_gap_under(0b1111_1110, 90) and has_gap_under(0b0111_1111, 90)
  expect not has_gap_under(0b0111_1110, 90) and has_gap_under(0b0111_1110, 135)
  expect has_gap_under(0b0000_0101, 90) and not has_gap_under(0b0000_0101, 45)
  expect not has_gap_under(each(0, 0b1111_1111), 315)
}

test "colors that are kept apart may share a corner, but not an edge" {
  var board = Board(plain_design(rectangle(9, 9)))
  board.lay(red("star", 0, 0))
  expect board.lay(red("star", 1, 0)) fails :colors_clash(0)
  board.lay(white("star", 1, 0))
  board.lay(red("star", 1, 1))
}

test "a refusal names a tile by its number, even after one that's skipped" {
  var board = Board(plain_design(rectangle(9, 9)))
  board.skip_number()
  board.lay(red("star", 0, 0))
  expect board.lay(red("star", 0, 0)) fails :overlaps(1)
  expect board.lay(red("star", 1, 0)) fails :colors_clash(1)
}

test "the teacher's first tile may lie anywhere inside the frame, but leaves no sharp corner" {
  var board = Board(plain_design(rectangle(9, 9)))
  expect board.lay_first(white("star", 50, 50)) fails :crosses_frame
  expect board.lay_first(white("star", 9, 0)) fails :crosses_frame
  expect board.lay_first(white("star", 4, 0, rotation: 45)) fails :sharp_corner
  board.lay_first(white("star", 4, 4))
  board.lay(white("star", 5, 4))
}

test "in a drawn frame, the first tile is refused just when the model refuses it" (seed: u32) {
  set_time_limit(120s)
  var rng = random.new(seed)
  empty = Board(random_play.drawn_design(edit rng))
  model = Model(empty.design, [])
  for _ in 0..30 {
    point = random_play.point_near_frame(edit rng, empty)
    attempt = random_play.attempt_at(edit rng, empty.design, point)
    polygon = model.tile_for(attempt).polygon
    var board = copy empty
    if not polygon.is_within(model.frame) {
      expect board.lay_first(attempt) fails :crosses_frame
    } else if model.leaves_sharp_corner(polygon) {
      expect board.lay_first(attempt) fails :sharp_corner
    } else {
      expect board.lay_first(attempt) succeeds
    }
  }
}
