import ./geometry/shapes { rectangle }
import ./samples { plain_design, white }

fn grid(width: Int, height: Int) -> Board {
  Board(plain_design(rectangle(width, height), [
    ("dot", rectangle(1, 1)),
    ("bar", rectangle(3, 1)),
  ]))
}

// Fills a frame with dots, apart from the cells in `stars` and the one at `hole`.
fn filled(width: Int, height: Int, stars: [(Int, Int)], hole: (Int, Int)) -> Board {
  var board = grid(width, height)
  for y in 0..height {
    for x in 0..width {
      if (x, y) != hole {
        board.restore(white(if stars.has((x, y)) { "star" } else { "dot" }, x, y))
      }
    }
  }

  board
}

test "a ring is open until its last side or corner is filled, and then scores once" {
  hole = (each(0..3), each(0..3))
  var board = filled(3, 3, [(1, 1)], hole), rings = Rings()
  expect rings.award(board, 0).is_empty()

  board.lay(white(if hole == (1, 1) { "star" } else { "dot" }, hole.0, hole.1))
  expect rings.award(board, 1).size == 1
  expect rings.award(board, 0).is_empty()
  expect rings.score(0) == 0 and rings.score(1) == 1
}

test "one piece can close two rings" {
  var board = filled(5, 3, [(1, 1), (3, 1)], hole: (2, 1)), rings = Rings()
  board.lay(white("dot", 2, 1))
  expect rings.award(board, 0).size == 2 and rings.score(0) == 2
}

test "the frame isn't part of a ring" {
  var board = filled(3, 3, [each((0, 0), (1, 0))], hole: (2, 2)), rings = Rings()
  board.lay(white("dot", 2, 2))
  expect rings.award(board, 0).is_empty()
}

test "a gap in the middle of a star's side keeps its ring open" {
  var design = grid(5, 3).design
  design.pieces[2].is_star = true
  var board = Board(design)
  board.restore(white("bar", 1, 1))
  for y in 0..3 {
    for x in 0..5 {
      if (y != 1 or x == 0 or x == 4) and (x, y) != (2, 2) { board.restore(white("dot", x, y)) }
    }
  }

  expect not is_ringed(board, 0)
  board.lay(white("dot", 2, 2))
  expect is_ringed(board, 0)
}
