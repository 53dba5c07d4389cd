// The outline that's still open, and the pieces that fit along it.
import ./board { Board }
import ./design { Name, Piece }
import ./geometry/hull { Hull }
import ./geometry/plane { Point, Segment }
import ./geometry/region { Region }
import ./placement { Placement, Rotation }

// The empty space is on the segment's left. `tile` is a number, or none for a stretch of the frame.
pub data OpenEdge { segment: Segment, tile: Size? }

// The newest tile's edges come first, and the frame's last.
pub fn open_edges(board: Board) -> List<OpenEdge> {
  var edges = List<OpenEdge>()
  for tile in reverse board.tiles {
    for segment in open_around(board, tile.region) {
      edges.push(OpenEdge { segment, tile: tile.number })
    }
  }

  for segment in open_around(board, board.wall) { edges.push(OpenEdge { segment, tile: none }) }
  edges
}

pub fn is_full(board: Board) -> Bool {
  open_around(board, board.wall).is_empty()
    and board.tiles.all(tile => open_around(board, tile.region).is_empty())
}

fn open_around(board: Board, region: Region) -> List<Segment> {
  near = board.tiles_near(region.bounds)
  region.sides.flat_map(side => {
    bounds = Hull.around([side.from, side.to])
    beside = near.filter(position => board.tiles[position].region.bounds.touches(bounds))
    board.open_stretches(side, beside).map(stretch => stretch.reversed())
  })
}

// A way to lay a piece, in any of these colors.
pub data Fit { piece: Name, rotation: Rotation, at: Point, colors: List<Name> }

// Whether it has some colors, and they're just those that the board would accept.
pub spec fn Fit.is_true_of(self, board: Board) -> Bool {
  not @colors.is_empty() and every color: Name {
    @colors.has(color)
      == board.accepts(Placement { piece: @piece, color, rotation: @rotation, at: @at })
  }
}

// Every way to lay a piece of the design flush with an end of this edge. Rotations that a
// symmetrical piece can't tell apart are given once.
pub fn fits(board: Board, edge: Segment) -> List<Fit> {
  claim every fit in result { fit.is_true_of(board) }
  claim if is_dead(board, edge) returns dead { dead == result.is_empty() }

  beside = tiles_beside(board, edge)
  board.design.pieces.flat_map(piece => fits_of(board, piece, edge, beside))
}

// Whether no piece of the design fits this edge, in any color.
pub fn is_dead(board: Board, edge: Segment) -> Bool {
  beside = tiles_beside(board, edge)
  board.design.pieces.all(piece => fits_of(board, piece, edge, beside).is_empty())
}

// Whether one of a tile's own open edges is dead.
pub fn has_dead_edge(board: Board, tile: Region) -> Bool {
  open_around(board, tile).any(edge => is_dead(board, edge))
}

// Every open edge. Each list is in the outline's order.
pub data Survey { live: List<OpenEdge> = [], dead: List<OpenEdge> = [] }

pub fn survey(board: Board) -> Survey {
  var found = Survey {}
  for edge in open_edges(board) {
    if is_dead(board, edge.segment) { found.dead.push(edge) } else { found.live.push(edge) }
  }

  found
}

// A few of the tiles that may touch an edge. If pieces are nested, every one of them may.
fn tiles_beside(board: Board, edge: Segment) -> List<Size> {
  near = board.tiles_near(Hull.around([edge.from, edge.to]))
  near.last_items(4)
}

fn fits_of(board: Board, piece: Piece, edge: Segment, beside: [Size]) -> List<Fit> {
  claim every fit in result { fit.is_true_of(board) }

  var found = List<Fit>()
  for heading in 0..piece.shape.distinct_turns() {
    mold = board.mold(piece.name, heading)
    for at in flush_offsets(mold, edge) {
      // Most tries run into a tile beside the edge, which saves searching the whole board.
      if beside.any(position => mold.would_overlap(at, board.tiles[position].region)) { continue }

      colors = board.colors_that_fit(piece.name, heading * 45, at)
      if not colors.is_empty() {
        found.push(Fit { piece: piece.name, rotation: heading * 45, at, colors })
      }
    }
  }

  found
}

// The ways to move `mold` so that one of its sides begins or ends where `edge` does.
fn flush_offsets(mold: Region, edge: Segment) -> List<Point> {
  var offsets = List<Point>()
  for side in mold.sides {
    if side.heading != edge.heading { continue }
    offsets.push_unique(edge.from.minus(side.from))
    offsets.push_unique(edge.to.minus(side.to))
  }

  offsets
}
