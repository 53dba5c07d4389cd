// What an edge's fits should be, as the claims state it. Unlike the code, this takes no shortcuts.
part of outline

// Whether it has some colors, and they're just those that the board would accept.
pub spec fn Fit.is_true_of(self, board: Board) -> Bool {
  not @colors.is_empty() and every color: Name {
    @colors.has(color)
      == board.accepts(Placement { piece: @piece, color, rotation: @rotation, at: @at })
  }
}

spec fn Fit.has_pose(self, board: Board, pose: Pose) -> Bool {
  opaque
  board.design.pieces.get(pose.piece)?.name == @piece
    and @rotation == 45 * pose.heading
    and @at == pose.at
}

// Whether the board would accept the pose in some color. `accepts` claims that such a pose is never
// blocked, but a proof can only use that where the call is known to return.
spec fn is_legal(board: Board, pose: Pose) -> Bool {
  opaque
  not pose.is_blocked(board)
    and board.design.pieces.get(pose.piece) is some(piece)
    and any color: Name {
      board.accepts(Placement {
        piece: piece.name,
        color,
        rotation: 45 * pose.heading,
        at: pose.at,
      })
    }
}

// Whether the pose is flush with any edge of the outline, and covers some of this one.
spec fn goes_along(board: Board, outline: [OpenEdge], pose: Pose, edge: Segment) -> Bool {
  pose.lies_along(board, edge)
    and any anchor in outline { pose.is_flush_with(board, anchor.segment) }
}

// No legal move goes along the edge. The outline, lifts, previews and pictures all go by this.
pub spec fn is_dead(board: Board, outline: [OpenEdge], edge: Segment) -> Bool {
  not any pose: Pose {
    is_legal(board, pose) and goes_along(board, outline, pose, edge)
  }
}

// Whether the fits are just the legal poses that go along the edge.
spec fn are_fits_of(board: Board, outline: [OpenEdge], edge: Segment, fits: [Fit]) -> Bool {
  opaque
  fits.is_empty() == is_dead(board, outline, edge)
    and every fit in fits {
      any pose: Pose { fit.has_pose(board, pose) and pose.lies_along(board, edge) }
    }
    and every pose: Pose {
      if is_legal(board, pose) and goes_along(board, outline, pose, edge) {
        any fit in fits { fit.has_pose(board, pose) }
      }
    }
}

spec fn has_move_from(board: Board, anchor: Segment, edge: Segment) -> Bool {
  any pose: Pose {
    is_legal(board, pose) and pose.is_flush_with(board, anchor) and pose.lies_along(board, edge)
  }
}

spec fn has_flush_move(board: Board, edge: Segment) -> Bool {
  any pose: Pose { is_legal(board, pose) and pose.is_flush_with(board, edge) }
}

// Whether each one's heading is in line with its ends, as an open edge's is.
spec fn are_in_line(edges: [Segment]) -> Bool {
  every edge in edges { edge.is_in_line_with(edge.to) }
}

pub spec fn is_open(outline: [OpenEdge], edge: Segment) -> Bool {
  any it in outline { it.segment == edge }
}

// Whether the edges that have this tile's number are just those around it.
spec fn has_edges_of(board: Board, tile: Tile, outline: [OpenEdge]) -> Bool {
  if open_around(board, tile.region) returns own {
    every segment: Segment {
      outline.has(OpenEdge { segment, tile: tile.number }) == own.has(segment)
    }
  }
}
