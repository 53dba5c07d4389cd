import ./board { Misfit }
import ./geometry/shapes { at, rectangle }
import ./model { Model, spot_of }
import ./placement { Placement }
import ./samples { Sample, plain_design, red, white }

test "an edge that's partly covered stays open for the rest" {
  var board = Board(plain_design(rectangle(3, 1)))
  board.lay(white("star", 0, 0))
  expect open_edges(board).map(edge => (edge.segment.from, edge.segment.to, edge.tile)) == [
    (at(1, 1), at(1, 0), some(0)),
    (at(1, 0), at(3, 0), none),
    (at(3, 0), at(3, 1), none),
    (at(3, 1), at(1, 1), none),
  ]
}

test "a hole lists just what fills it, and then the outline is empty" {
  var board = Board(plain_design(rectangle(2, 1), [("bar", rectangle(2, 1))]))
  board.lay(red("star", 0, 0))
  for edge in open_edges(board) {
    expect fits(board, edge.segment)
      == [Fit { piece: "star", rotation: 0, at: at(1, 0), colors: ["white"] }]
  }

  expect not is_full(board)
  board.lay(white("star", 1, 0))
  expect is_full(board) and open_edges(board).is_empty()
}

fn Fit.placements(self) -> List<Placement> {
  @colors.map(color => Placement { piece: @piece, color, rotation: @rotation, at: @at })
}

fn listed_moves(board: Board) -> List<Placement> {
  open_edges(board).flat_map(edge => fits(board, edge.segment)).flat_map(fit => fit.placements())
}

fn placements(board: Board) -> List<Placement> { board.tiles.map(tile => tile.placement) }

type Choices = List<u16> where it.size <= 12

// Lays one of the listed fits for each choice. It stays near the newest tiles, to make tight spots.
fn random_board(sample: Sample, choices: Choices) -> Board {
  var board = Board(sample.design())
  if board.design.first_tile is some(first) { board.restore(first) }
  for choice in choices {
    edges = open_edges(board).first_items(6)
    moves = edges.flat_map(edge => fits(board, edge.segment)).flat_map(fit => fit.placements())
    if moves.is_empty() { break }
    board.lay(moves[choice % moves.size]) catch e { panic("a listed fit was refused: {e}") }
  }

  board
}

test "the outline is as long as the model says" (sample: Sample, choices: Choices) {
  board = random_board(sample, choices)
  length =
    open_edges(board).sum(edge => spot_of(edge.segment.from).distance(spot_of(edge.segment.to)))
  expect (length - Model(board.design, placements(board)).open_length()).abs() < 0.000_1
}

// Every way to put a corner of a piece on one corner of the outline, whether it fits or not.
fn attempts_at(board: Board, corner: Point, color_choice: u8) -> List<Placement> {
  var attempts = List<Placement>()
  for piece in board.design.pieces {
    color = piece.colors[color_choice % piece.colors.size]
    for heading in 0..8 {
      for side in piece.shape.trace(heading) {
        attempts.push(Placement {
          piece: piece.name,
          color,
          rotation: heading * 45,
          at: corner.minus(side.from),
        })
      }
    }
  }

  attempts
}

fn refusal(board: Board, placement: Placement) -> Misfit? {
  var trial = copy board
  trial.lay(placement) catch misfit { return misfit }
  none
}

// What a placement covers, however it's written.
fn footprint(board: Board, placement: Placement) -> (Text, Text, Set<Point>) {
  corners = board.mold(placement.piece, placement.heading()).moved(placement.at).corners()
  (placement.piece, placement.color, Set.of(corners))
}

test "the board refuses what the model does, and the rest is listed" (
  sample: Sample,
  choices: Choices,
  pick: u16,
  color: u8,
) {
  set_time_limit(120s)
  board = random_board(sample, choices)
  edges = open_edges(board).first_items(8)
  if edges.is_empty() { return }

  listed = listed_moves(board).map(move => footprint(board, move))
  sharpest = if sample is :sharp { 45 } else { 90 }
  for number, attempt in attempts_at(board, edges[pick % edges.size].segment.from, color) {
    misfit = refusal(board, attempt)
    expect listed.has(footprint(board, attempt)) == (misfit is none)

    // The model is slow, so it's shown one attempt in seven.
    if (number + pick) % 7 != 0 { continue }
    model = Model(board.design, placements(board) + [attempt])
    match misfit {
      some(:overlaps(_) | :crosses_frame) => expect model.last_overlaps()
      some(:not_against_edge) => expect not model.last_overlaps()
      some(:sharp_corner) => expect model.sharpest_gap() < sharpest
      some(:colors_clash(_)) => expect model.last_clashes()
      some(:not_offered) => panic("only the design's pieces are tried")
      none => expect not model.last_overlaps()
        and model.sharpest_gap() >= sharpest
        and not model.last_clashes()
    }
  }
}
