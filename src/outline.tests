import random
import ./board { Misfit }
import ./design { Design, Piece }
import ./geometry/drawn { one_of }
import ./geometry/shape { Shape, Side }
import ./geometry/shapes { at, rectangle }
import ./geometry/polygon { Line, spot_of }
import ./geometry/surd { Surd }
import ./model { Model }
import ./placement { Placement }
import ./random_play { fits_at, whole_outline }
import ./rings
import ./samples { Sample, plain_design, red, white }

test "an edge that's partly covered stays open for the rest" {
  var board = Board(plain_design(rectangle(3, 1)))
  board.lay(white("star", 0, 0))
  expect open_edges(board).map(edge => (edge.segment.from, edge.segment.to, edge.tile)) == [
    (at(1, 1), at(1, 0), some(0)),
    (at(1, 0), at(3, 0), none),
    (at(3, 0), at(3, 1), none),
    (at(3, 1), at(1, 1), none),
  ]
}

test "a hole lists just what fills it, and then the outline is empty" {
  var board = Board(plain_design(rectangle(2, 1), [("domino", rectangle(2, 1))]))
  board.lay(red("star", 0, 0))
  for edge in open_edges(board) {
    expect fits_at(board, edge.segment)
      == [Fit { piece: "star", rotation: 0, at: at(1, 0), colors: ["white"] }]
  }

  expect not is_full(board)
  board.lay(white("star", 1, 0))
  expect is_full(board) and open_edges(board).is_empty()
}

fn Fit.placements(self) -> List<Placement> {
  @colors.map(color => Placement { piece: @piece, color, rotation: @rotation, at: @at })
}

fn listed_moves(board: Board) -> List<Placement> {
  whole_outline(board).values().flat_map(fits => fits).flat_map(fit => fit.placements())
}

fn placements(board: Board) -> List<Placement> { board.tiles.map(tile => tile.placement) }

type Choices = List<u16> where it.size <= 12

// Lays one of the listed fits for each choice. It stays near the newest tiles, to make tight spots.
fn random_board(sample: Sample, choices: Choices) -> Board {
  var board = Board(sample.design())
  if board.design.first_tile is some(first) { board.restore(first) }
  for choice in choices {
    edges = open_edges(board).first_items(6)
    moves = edges.flat_map(edge => fits_at(board, edge.segment)).flat_map(fit => fit.placements())
    if moves.is_empty() { break }
    board.lay(moves[choice % moves.size]) catch e { panic("a listed fit was refused: {e}") }
  }

  board
}

fn line_of(segment: Segment) -> Line {
  Line { from: spot_of(segment.from), to: spot_of(segment.to) }
}

fn expect_same_outline(board: Board, model: Model) {
  edges = open_edges(board)
  expect edges.size == model.outline.size and is_full(board) == edges.is_empty()
  for expected in model.outline {
    expect edges.any(
      edge => edge.tile == expected.tile and line_of(edge.segment).is_at(expected.line)
    )
  }
}

// Each fit has to be listed, and only once.
fn expect_same_fits(board: Board, model: Model, edge: Segment) {
  listed = fits_at(board, edge).flat_map(fit => fit.placements()).map(move => model.tile_for(move))
  expected = model.fits(line_of(edge))
  expect listed.size == expected.size
  for tile in expected { expect listed.any(it => it.is_same(tile)) }
}

test "the outline and its fits are the model's" (sample: Sample, choices: Choices, pick: u16) {
  set_time_limit(120s)
  board = random_board(sample, choices)
  model = Model(board.design, placements(board))
  expect_same_outline(board, model)
  edges = open_edges(board).first_items(8)
  if not edges.is_empty() {
    expect_same_fits(board, model, edges[pick % edges.size].segment)
  }
}

// Every way to put a corner of a piece on one corner of the outline, whether it fits or not.
fn attempts_at(board: Board, corner: Point, color_choice: u8) -> List<Placement> {
  var attempts = List<Placement>()
  for piece in board.design.pieces {
    color = piece.colors[color_choice % piece.colors.size]
    for heading in 0..8 {
      for side in piece.shape.trace(heading) {
        attempts.push(Placement {
          piece: piece.name,
          color,
          rotation: heading * 45,
          at: corner.minus(side.from),
        })
      }
    }
  }

  attempts
}

fn refusal(board: Board, placement: Placement) -> Misfit? {
  var trial = copy board
  trial.lay(placement) catch misfit { return misfit }
  none
}

// What a placement covers, however it's written.
fn footprint(board: Board, placement: Placement) -> (Text, Text, Set<Point>) {
  corners = board.mold(placement.piece, placement.heading()).moved(placement.at).corners()
  (placement.piece, placement.color, Set.of(corners))
}

test "the board refuses what the model does, and the rest is listed" (
  sample: Sample,
  choices: Choices,
  pick: u16,
  color: u8,
) {
  set_time_limit(120s)
  board = random_board(sample, choices)
  edges = open_edges(board).first_items(8)
  if edges.is_empty() { return }

  listed = listed_moves(board).map(move => footprint(board, move))
  model = Model(board.design, placements(board))
  for number, attempt in attempts_at(board, edges[pick % edges.size].segment.from, color) {
    misfit = refusal(board, attempt)
    expect listed.has(footprint(board, attempt)) == (misfit is none)

    // The model is slow, so it's shown one attempt in seven.
    if (number + pick) % 7 == 0 { expect misfit == model.misfit(model.tile_for(attempt)) }
  }
}

test "in long games on drawn designs, the outline, fits and refusals are the model's" (seed: u32) {
  set_time_limit(5m)
  var rng = random.new(seed)
  moves = rng.below(60)
  board = random_play.play(edit rng, moves, _ => {})
  model = Model(board.design, placements(board))
  expect_same_outline(board, model)

  edges = open_edges(board)
  if edges.is_empty() { return }
  expect_same_fits(board, model, one_of(edit rng, edges).segment)
  for _ in 0..100 {
    // Some are slid along the edge, so that they needn't be flush with its end.
    edge = one_of(edit rng, edges).segment
    point = one_of(edit rng, [edge.from, edge.to, edge.from.step(edge.heading, Surd(1))])
    attempt = random_play.attempt_at(edit rng, board.design, point)
    expect refusal(board, attempt) == model.misfit(model.tile_for(attempt))
  }
}

// The open edges that this move would shorten, split or do away with.
fn edges_closed_by(board: Board, move: Placement) -> List<OpenEdge> {
  var after = copy board
  after.lay(move) catch e { panic("a listed fit was refused: {e}") }
  still_open = Set.of(open_edges(after))
  open_edges(board).filter(edge => not still_open.has(edge))
}

test "a move is listed at just the edges that it would close, and only the others are dead" (
  sample: Sample,
  choices: Choices,
  seed: u32,
) {
  set_time_limit(120s)
  board = random_board(sample, choices)
  listed = whole_outline(board)
  var rng = random.new(seed), moves = listed.values().flat_map(it => it)
  rng.shuffle(edit moves)
  for fit in moves.first_items(10) {
    expect listed.keys().filter(edge => listed[edge].has(fit))
      == edges_closed_by(board, fit.placements()[0])
  }

  dead = listed.keys().filter(edge => listed[edge].is_empty())
  expect survey(board).dead == dead
  for tile in board.tiles {
    expect has_dead_edge(board, tile) == dead.any(edge => edge.tile == tile.number)
  }
}

// Multiplies by a number whose terms are whole.
fn times(x: Surd, factor: Surd) -> Surd {
  (whole, roots) = (factor.halves / 2, factor.root_halves / 2)
  Surd {
    halves: x.halves * whole + 2 * x.root_halves * roots,
    root_halves: x.halves * roots + x.root_halves * whole,
  }
}

fn scaled_shape(shape: Shape, factor: Surd) -> Shape {
  Shape { ..shape, sides: shape.sides.map(it => Side { ..it, length: times(it.length, factor) }) }
}

fn scaled_design(design: Design, factor: Surd) -> Design {
  Design {
    ..design,
    pieces: design.pieces.map(it => Piece { ..it, shape: scaled_shape(it.shape, factor) }),
    frame: scaled_shape(design.frame, factor),
  }
}

fn scaled_move(move: Placement, factor: Surd) -> Placement {
  Placement { ..move, at: Point { x: times(move.at.x, factor), y: times(move.at.y, factor) } }
}

// The model's floats can't judge lengths whose terms nearly cancel, but size shouldn't matter.
test "a game goes the same way at 1/198 of its size, and at 198 times" (
  sample: Sample,
  choices: Choices,
  is_smaller: Bool,
) {
  set_time_limit(120s)
  factor = Surd(99, if is_smaller { -70 } else { 70 })
  board = random_board(sample, choices)
  var scaled = Board(scaled_design(board.design, factor))
  expect scaled.design.fault() is none
  for move in placements(board) { scaled.restore(scaled_move(move, factor)) }

  expect listed_moves(scaled) == listed_moves(board).map(move => scaled_move(move, factor))
  for position, tile in board.tiles {
    expect rings.is_ringed(scaled, scaled.tiles[position]) == rings.is_ringed(board, tile)
  }
}
