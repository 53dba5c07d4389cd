// What the search should find, as the claims state it. Unlike the code, this takes no shortcuts.
part of poses

spec fn Pose.mold_on(self, board: Board) -> Region {
  board.mold_of(board.design.pieces.get(@piece)?.name else "", @heading)
}

pub spec fn Pose.is_blocked(self, board: Board) -> Bool {
  opaque
  board.obstructs(@mold_on(board), @at)
}

pub spec fn Pose.lies_along(self, board: Board, edge: Segment) -> Bool {
  opaque
  any side in @mold_on(board).sides { side.runs_along(@at, edge) }
}

pub spec fn Pose.is_flush_with(self, board: Board, anchor: Segment) -> Bool {
  opaque
  board.design.pieces.get(@piece) is some(piece)
    and @heading < piece.shape.distinct_turns()
    and any side in @mold_on(board).sides { is_flush(side, @at, anchor) }
}

spec fn is_flush(side: Segment, at: Point, anchor: Segment) -> Bool {
  side.heading == anchor.heading
    and (anchor.from.place().minus(at) == side.from.place()
      or anchor.to.place().minus(at) == side.to.place())
}

spec fn reaches_across_molds(reach: Hull, board: Board) -> Bool {
  every piece in board.design.pieces {
    every heading in 0..8 {
      reach.reaches_across(board.mold_of(piece.name, heading).bounds)
    }
  }
}

// Whether this is a search of that board for the edge, whose heading has to agree with its ends.
pub spec fn Search.seeks(self, board: Board, edge: Segment) -> Bool {
  opaque
  reaches_across_molds(@reach, board)
    and edge.is_in_line_with(edge.to)
    and any target in @targets { target.edge == edge }
}
