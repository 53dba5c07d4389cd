// Random designs, and random moves on them.
import random { Rng }
import ./board { Board }
import ./design { Color, Cut, Design, Piece }
import ./geometry/drawn { one_of }
import ./geometry/plane { Point, Segment }
import ./geometry/shape { Shape, Side }
import ./geometry/shapes { at, cup, rectangle, rhombus, triangle, walk }
import ./geometry/surd { Surd }
import ./outline { Fit, OpenEdge }
import ./placement { Placement }
import ./samples { plain_design, stars_and_dominoes }

// It has some small, plain pieces beside the drawn ones, so that gaps get filled and rings close.
pub fn drawn_design(edit rng: Rng) -> Design {
  var shapes = one_of<List<Shape>>(edit rng, [
    [triangle()],
    [triangle(), rhombus()],
    [rectangle(1, 1), rhombus()],
    [rectangle(1, 1)],
    [rectangle(1, 1), rectangle(3, 1)],
    [walk([(1, 135)], 8)],
  ])

  min_angle = shapes.map(shape => shape.sharpest_angle()).min() else panic("there's a shape")
  for max_corners in [8, one_of(edit rng, [8, 12, 32])] {
    shapes.push(drawn.shape(edit rng, max_corners, min_angle))
  }

  frame = drawn.shape(edit rng, one_of(edit rng, [8, 16, 32, 128]), min_angle)
  var design = plain_design(enlarged(frame, 2 + rng.below(5)))
  design.pieces = List.filled_by(shapes.size, i => Piece {
    name: "piece {i}",
    shape: shapes[i],
    colors: ["white", "red"],
    is_star: i == 0 or rng.below(3) > 0,
  })

  design.tray[0].piece = "piece 0"
  design.keep_apart = [one_of(edit rng, [("red", "red"), ("red", "white"), ("white", "red")])]

  // Such a notch is only refused in a new design, so a saved one may have it.
  expect design.fault() is none | some(:notch_too_sharp(_, _))
  design
}

fn enlarged(shape: Shape, times: Int) -> Shape {
  sides = shape.sides.map((Side { length, angle }) => Side {
    length: Surd { halves: times * length.halves, root_halves: times * length.root_halves },
    angle,
  })

  Shape { sides, repeat: shape.repeat }
}

// Any piece, with one of its corners at `point`. It probably doesn't fit.
pub fn attempt_at(edit rng: Rng, design: Design, point: Point) -> Placement {
  (piece, heading) = (one_of(edit rng, design.pieces), rng.below(8))
  Placement {
    piece: piece.name,
    color: one_of(edit rng, piece.colors),
    rotation: 45 * heading,
    at: point.minus(one_of(edit rng, piece.shape.trace(heading)).from),
  }
}

// A few whole steps from a corner of the frame, on either side of it.
pub fn point_near_frame(edit rng: Rng, board: Board) -> Point {
  one_of(edit rng, board.wall.corners()).plus(at(rng.below(13) - 6, rng.below(13) - 6))
}

// A small design in which rings close and edges die often. The tray has one of everything.
pub fn spoilable_design(edit rng: Rng) -> Design {
  var design = Design { ..stars_and_dominoes(), frame: rectangle(5, 4) }
  extra = one_of(edit rng, [rectangle(3, 1), triangle(), cup()])
  design.pieces.push(Piece {
    name: "extra",
    shape: extra,
    colors: ["blue"],
    is_star: rng.below(2) == 0,
  })

  design.tray = design.pieces.map(piece => Cut { piece: piece.name, color: piece.colors[0] })
  if rng.below(3) == 0 { design.first_tile = none }
  design
}

// Every piece also comes in green, which is kept apart from one of the colors.
pub fn with_green(edit rng: Rng, take design: Design) -> Design {
  design.colors.push(Color { name: "green", rgb: "#1f7a5a" })
  design.keep_apart.push(("green", one_of(edit rng, design.colors).name))
  for edit piece in design.pieces { piece.colors.push("green") }
  design.tray += design.pieces.map(piece => Cut { piece: piece.name, color: "green" })
  design
}

// What a page of just this edge would list.
pub fn fits_at(board: Board, edge: Segment) -> List<Fit> {
  outline.fits_by_edge(board, [edge], enough: 1)[0]
}

// Every open edge in order, with its fits.
pub fn whole_outline(board: Board) -> Map<OpenEdge, List<Fit>> {
  edges = outline.open_edges(board)
  fits = outline.fits_by_edge(board, edges.map(edge => edge.segment), enough: 1 << 48)
  Map.of_pairs(List.filled_by(edges.size, i => (edges[i], fits[i])))
}

// One of the listed fits. It's mostly a plain piece beside the oldest tile, which closes rings.
pub fn listed_move(edit rng: Rng, board: Board) -> Placement? {
  var edges = outline.open_edges(board)
  rng.shuffle(edit edges)
  if rng.below(8) > 0 { edges.sort_by(edge => edge.tile else board.tiles.size) }
  for edge in edges.first_items(12) {
    var fits = fits_at(board, edge.segment)
    if fits.is_empty() { continue }
    plainest = copy fits[0].piece
    if rng.below(3) > 0 { fits.retain(fit => fit.piece == plainest) }
    fit = one_of(edit rng, fits)
    color = one_of(edit rng, fit.colors)
    return Placement { piece: fit.piece, color, rotation: fit.rotation, at: fit.at }
  }

  none
}

// Lays a first tile if it finds room, and then up to `moves` more. It calls `after_each` each time.
pub fn play(edit rng: Rng, moves: Int, after_each: fn(Board)) -> Board {
  var board = Board(drawn_design(edit rng))
  for _ in 0..10 {
    point = point_near_frame(edit rng, board)
    board.lay_first(attempt_at(edit rng, board.design, point)) catch _ { continue }
    break
  }

  for _ in 0..moves {
    move = listed_move(edit rng, board) else break
    board.lay(move) catch e { panic("a listed fit was refused: {e}") }
    after_each(board)
  }

  board
}
