// Finds the places where a piece might go along some open edges. The board has the last word.
//
// A move has to be flush with an end of an open edge, its anchor, but it may cover other edges too.
// So the search for an edge's moves starts from every anchor within a piece's reach.
import ./board { Board }
import ./geometry/hull { Hull }
import ./geometry/plane { Heading, Point, Segment }
import ./geometry/region { Region }

// A placement without a color. `piece` is a position in the design's list.
pub data Pose { piece: Size, heading: Heading, at: Point }

fn Pose.mold(self, board: Board) -> read Region {
  board.mold(board.design.pieces[@piece].name, @heading)
}

// Whether a side would lie along some stretch of the edge.
fn Pose.covers(self, board: Board, edge: Segment) -> Bool {
  facing = edge.reversed().moved(Point {}.minus(@at))
  @mold(board).sides.any(side => side.faces(facing))
}

// Every pose in which a side begins or ends where `anchor` does. Rotations that a symmetrical piece
// can't tell apart are given once.
pub fn flush_with(board: Board, anchor: Segment) -> List<Pose> {
  var poses = List<Pose>()
  for piece, it in board.design.pieces {
    for heading in 0..it.shape.distinct_turns() {
      for side in board.mold(it.name, heading).sides {
        if side.heading != anchor.heading { continue }
        (at_start, at_end) = (anchor.from.minus(side.from), anchor.to.minus(side.to))
        poses.push(Pose { piece, heading, at: at_start })
        if at_end != at_start { poses.push(Pose { piece, heading, at: at_end }) }
      }
    }
  }

  poses
}

// What's in the way around one anchor. Most of its poses run into the same few cells, so those are
// remembered and tried first, the latest first of all.
pub type Obstacles { near: List<Obstacle>, hits: List<Hit> = [] }

type Obstacle = wall | tile(position: Size)

data Hit { obstacle: Obstacle, cell: Size }

fn Obstacle.region(self, board: Board) -> read Region {
  match self {
    :wall => board.wall
    :tile(position) => board.tiles[position].region
  }
}

pub fn Obstacles.new(board: Board, anchor: Segment, reach: Hull) -> Obstacles {
  var near = board.tiles_near(reach.moved(anchor.from)) + board.tiles_near(reach.moved(anchor.to))

  // Bounds can't tell nested tiles apart, but neighbors were usually laid at about the same time.
  owner = near.first_where(it => board.tiles[it].region.sides.any(side => side.faces(anchor)))
    else board.tiles.size
  near.sort_by(position => ((position - owner).abs(), position))
  near.dedup()
  Obstacles { near: [Obstacle.wall] + near.map(position => Obstacle.tile(position)) }
}

// Whether the pose overlaps one of them.
pub fn Obstacles.block(edit self, board: Board, pose: Pose) -> Bool {
  mold = pose.mold(board)
  known =
    @hits.find_last_where(hit => mold.would_hit(pose.at, hit.obstacle.region(board), hit.cell))
  if known is some(position) {
    @hits.push(@hits.remove(position))
    return true
  }

  for obstacle in @near {
    cell = mold.cell_hit(pose.at, obstacle.region(board)) else continue
    @hits.push(Hit { obstacle, cell })
    return true
  }

  false
}

data Target { edge: Segment, bounds: Hull }

// A search for the poses that cover some edges.
pub type Search { targets: List<Target>, reach: Hull }

pub fn Search.new(board: Board, edges: [Segment]) -> Search {
  targets = edges.map(edge => Target { edge, bounds: Hull.around([edge.from, edge.to]) })
  Search { targets, reach: reach_of(board) }
}

// Any piece that has a corner at the origin lies within this.
pub fn reach_of(board: Board) -> Hull {
  var corners = List<Point>()
  for piece in board.design.pieces {
    for heading in 0..8 {
      sides = board.mold(piece.name, heading).sides
      corners += sides.flat_map(pinned => sides.map(side => side.from.minus(pinned.from)))
    }
  }

  Hull.around(corners)
}

pub data Cover { pose: Pose, edge: Segment }

// The poses that are flush with `anchor`, each with every edge of the search that it covers.
pub fn Search.covers_from(self, board: Board, anchor: Segment) -> List<Cover> {
  (around_start, around_end) = (@reach.moved(anchor.from), @reach.moved(anchor.to))
  in_reach = @targets.filter(it => it.bounds.touches(around_start) or it.bounds.touches(around_end))
  if in_reach.is_empty() { return [] }

  var obstacles = Obstacles(board, anchor, @reach)
  var covers = List<Cover>()
  for pose in flush_with(board, anchor) {
    if obstacles.block(board, pose) { continue }
    bounds = pose.mold(board).bounds.moved(pose.at)
    for target in in_reach {
      if target.bounds.touches(bounds) and pose.covers(board, target.edge) {
        covers.push(Cover { pose, edge: target.edge })
      }
    }
  }

  covers
}
