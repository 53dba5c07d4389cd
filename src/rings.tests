import random
import ./geometry/shapes { rectangle }
import ./geometry/hull { Hull }
import ./geometry/plane { Point, turned }
import ./geometry/surd { Surd }
import ./model { Model }
import ./outline
import ./placement { Placement }
import ./random_play
import ./samples { plain_design, rosettes, white }

fn grid(width: Int, height: Int) -> Board {
  Board(plain_design(rectangle(width, height), [
    ("dot", rectangle(1, 1)),
    ("bar", rectangle(3, 1)),
  ]))
}

// Fills a frame with dots, apart from the cells in `stars` and the one at `hole`.
fn filled(width: Int, height: Int, stars: [(Int, Int)], hole: (Int, Int)) -> Board {
  var board = grid(width, height)
  for y in 0..height {
    for x in 0..width {
      if (x, y) != hole {
        board.restore(white(if stars.has((x, y)) { "star" } else { "dot" }, x, y))
      }
    }
  }

  board
}

test "a ring is open until its last side or corner is filled, and then scores once" {
  hole = (each(0..3), each(0..3))
  var board = filled(3, 3, [(1, 1)], hole), rings = Rings()
  expect rings.award(board, 0).is_empty()

  board.lay(white(if hole == (1, 1) { "star" } else { "dot" }, hole.0, hole.1))
  expect rings.award(board, 1).size == 1
  expect rings.award(board, 0).is_empty()
  expect rings.score(0) == 0 and rings.score(1) == 1
}

test "one piece can close two rings" {
  var board = filled(5, 3, [(1, 1), (3, 1)], hole: (2, 1)), rings = Rings()
  board.lay(white("dot", 2, 1))
  expect rings.award(board, 0).size == 2 and rings.score(0) == 2
}

test "the frame isn't part of a ring" {
  var board = filled(3, 3, [each((0, 0), (1, 0))], hole: (2, 2)), rings = Rings()
  board.lay(white("dot", 2, 2))
  expect rings.award(board, 0).is_empty()
}

test "a gap in the middle of a star's side keeps its ring open" {
  var design = grid(5, 3).design
  design.pieces[2].is_star = true
  var board = Board(design)
  board.restore(white("bar", 1, 1))
  for y in 0..3 {
    for x in 0..5 {
      if (y != 1 or x == 0 or x == 4) and (x, y) != (2, 2) { board.restore(white("dot", x, y)) }
    }
  }

  expect not is_ringed(board, board.tiles[0])
  board.lay(white("dot", 2, 2))
  expect is_ringed(board, board.tiles[0])
}

// The sample's whole pattern: four stars with eight petals each, around a square.
fn solution(board: Board) -> List<Placement> {
  first = board.design.first_tile else panic("the sample has a first tile")
  var pattern: List<Placement> = [
    Placement {
      piece: "square",
      color: "black",
      rotation: 45,
      at: Point { x: Surd(2, 2), y: Surd(2, 2) },
    },
  ]
  for (column, row) in [(0, 0), (1, 0), (0, 1), (1, 1)] {
    at = first.at.plus(Point { x: Surd(4 * column, 2 * column), y: Surd(4 * row, 2 * row) })
    pattern.push(Placement { ..first, at })
    for number, side in board.mold("khatam", 0).moved(at).sides {
      if number % 2 == 1 { continue }  // The others end in a notch.
      pattern.push(Placement {
        piece: "petal",
        color: "black",
        rotation: 45 * turned(side.heading, 4),
        at: side.to,
      })
    }
  }

  pattern
}

test "in any order, the sample's rings score just when the outline leaves their stars" (seed: u8) {
  var board = Board(rosettes()), rings = Rings(), waiting = solution(board), rng = random.new(seed)
  while not waiting.is_empty() {
    rng.shuffle(edit waiting)
    before = waiting.size
    waiting.retain(placement => {
      board.lay(placement) catch _ { return true }  // It has no edge to lie against yet.
      _ = rings.award(board, 0)
      open =
        outline.open_edges(board).map(edge => Hull.around([edge.segment.from, edge.segment.to]))
      for position, tile in board.tiles {
        is_shut_in = not tile.region.sides.any(side => open.any(edge => edge.touches(Hull.around([
          side.from,
          side.to,
        ]))))
        expect rings.closers.has(position) == (tile.placement.piece == "khatam" and is_shut_in)
      }

      false
    })

    expect waiting.size < before
  }

  expect outline.is_full(board) and rings.score(0) == 4
}

test "on drawn designs, a move is awarded just the rings that the model sees it close" (seed: u32) {
  set_time_limit(5m)
  var rng = random.new(seed), rings = Rings(), ringed = List<Size>()
  _ = random_play.play(edit rng, 50, board => {
    model = Model(board.design, board.tiles.map(tile => tile.placement))
    before = replace(edit ringed, model.ringed_stars())
    expect rings.award(board, 0) == ringed.filter(star => not before.has(star))
  })

  expect rings.score(0) == ringed.size
}
