// Finds the places where a piece might go along some open edges. The board has the last word.
//
// A move has to be flush with an end of an open edge, its anchor, but it may cover other edges too.
// So the search for an edge's moves starts from every anchor within a piece's reach.
import ./board { Board }
import ./geometry/hull { Hull }
import ./geometry/plane { Heading, Point, Segment }
import ./geometry/region { Region }

// A placement without a color. `piece` is a position in the design's list.
pub data Pose { piece: Size, heading: Heading, at: Point }

fn Pose.mold(self, board: Board) -> read Region {
  board.mold(board.design.pieces[@piece].name, @heading)
}

// Whether a side would lie along some stretch of the edge.
fn Pose.covers(self, board: Board, edge: Segment) -> Bool {
  facing = edge.reversed().moved(Point {}.minus(@at))
  @mold(board).sides.any(side => side.faces(facing))
}

// Every pose in which a side begins or ends where `anchor` does. Rotations that a symmetrical piece
// can't tell apart are given once.
pub fn flush_with(board: Board, anchor: Segment) -> List<Pose> {
  var poses = List<Pose>()
  for piece, it in board.design.pieces {
    for heading in 0..it.shape.distinct_turns() {
      for side in board.mold(it.name, heading).sides {
        if side.heading != anchor.heading { continue }
        (at_start, at_end) = (anchor.from.minus(side.from), anchor.to.minus(side.to))
        poses.push(Pose { piece, heading, at: at_start })
        if at_end != at_start { poses.push(Pose { piece, heading, at: at_end }) }
      }
    }
  }

  poses
}

// Most poses run into a tile beside their anchor, which saves searching the whole board.
pub type Obstacles { beside: List<Size> }

pub fn Obstacles.new(board: Board, anchor: Segment) -> Obstacles {
  Obstacles { beside: board.tiles_near(Hull.around([anchor.from, anchor.to])).last_items(4) }
}

pub fn Obstacles.block(self, board: Board, pose: Pose) -> Bool {
  @beside.any(position => pose.mold(board).would_overlap(pose.at, board.tiles[position].region))
}

data Target { edge: Segment, bounds: Hull }

// A search for the poses that cover some edges.
pub type Search { targets: List<Target>, reach: Hull }

pub fn Search.new(board: Board, edges: [Segment]) -> Search {
  targets = edges.map(edge => Target { edge, bounds: Hull.around([edge.from, edge.to]) })
  Search { targets, reach: reach_of(board) }
}

// Any piece that has a corner at the origin lies within this.
fn reach_of(board: Board) -> Hull {
  var corners = List<Point>()
  for piece in board.design.pieces {
    for heading in 0..8 {
      sides = board.mold(piece.name, heading).sides
      corners += sides.flat_map(pinned => sides.map(side => side.from.minus(pinned.from)))
    }
  }

  Hull.around(corners)
}

pub data Cover { pose: Pose, edge: Segment }

// The poses that are flush with `anchor`, each with every edge of the search that it covers.
pub fn Search.covers_from(self, board: Board, anchor: Segment) -> List<Cover> {
  (around_start, around_end) = (@reach.moved(anchor.from), @reach.moved(anchor.to))
  in_reach = @targets.filter(it => it.bounds.touches(around_start) or it.bounds.touches(around_end))
  if in_reach.is_empty() { return [] }

  obstacles = Obstacles(board, anchor)
  var covers = List<Cover>()
  for pose in flush_with(board, anchor) {
    if obstacles.block(board, pose) { continue }
    bounds = pose.mold(board).bounds.moved(pose.at)
    for target in in_reach {
      if target.bounds.touches(bounds) and pose.covers(board, target.edge) {
        covers.push(Cover { pose, edge: target.edge })
      }
    }
  }

  covers
}
