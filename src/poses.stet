// Finds the places where a piece might go along some open edges. The board has the last word.
//
// A move has to be flush with an end of an open edge, its anchor, but it may cover other edges too.
// So the search for an edge's moves starts from every anchor within a piece's reach.
part poses_lemmas, poses_rules

import ./board { Board }
import ./geometry/hull { Hull }
import ./geometry/plane { Heading, Point, Segment }
import ./geometry/region { Region }
import ./geometry/surd

// A placement without a color. `piece` is a position in the design's list.
pub data Pose { piece: Size, heading: Heading, at: Point }

fn Pose.mold(self, board: Board) -> read Region {
  claim result == @mold_on(board)

  board.mold(board.design.pieces[@piece].name, @heading)
}

// Whether a side would lie along some stretch of the edge.
pub fn Pose.covers(self, board: Board, edge: Segment) -> Bool {
  claim result == @lies_along(board, edge)

  facing = edge.reversed().moved(Point {}.minus(@at))
  @mold(board).sides.any(side => side.faces(facing))
}

// Every pose in which a side begins or ends where `anchor` does. Rotations that a symmetrical piece
// can't tell apart are given once.
pub fn flush_with(board: Board, anchor: Segment) -> List<Pose> {
  claim every pose: Pose { result.has(pose) == pose.is_flush_with(board, anchor) }

  var poses = List<Pose>()
  for piece, it in board.design.pieces {
    invariant every pose: Pose {
      poses.has(pose) == (pose.piece < piece and pose.is_flush_with(board, anchor))
    }

    for heading in 0..it.shape.distinct_turns() {
      invariant every pose: Pose {
        poses.has(pose)
          == ((pose.piece < piece or (pose.piece == piece and pose.heading < heading))
            and pose.is_flush_with(board, anchor))
      }

      poses += flush_offsets(board.mold(it.name, heading), anchor)
        .map(at => Pose { piece, heading, at })
    }
  }

  poses
}

fn flush_offsets(mold: Region, anchor: Segment) -> List<Point> {
  claim every at: Point {
    result.has(at) == any side in mold.sides { is_flush(side, at, anchor) }
  }

  var offsets = List<Point>()
  for side in mold.sides {
    if side.heading != anchor.heading { continue }
    offsets.push_unique(anchor.from.minus(side.from))
    offsets.push_unique(anchor.to.minus(side.to))
  }

  offsets
}

// What's in the way around one anchor. Most of its poses run into the same few cells, so those are
// remembered and tried first, the latest first of all.
pub type Obstacles { near: List<Obstacle>, hits: List<Hit> = [] }

type Obstacle = wall | tile(position: Size)

data Hit { obstacle: Obstacle, cell: Size }

fn Obstacle.region(self, board: Board) -> read Region {
  match self {
    :wall => board.wall
    :tile(position) => board.tiles[position].region
  }
}

pub fn Obstacles.new(board: Board, anchor: Segment, reach: Hull) -> Obstacles {
  var near = board.tiles_near(reach.moved(anchor.from)) + board.tiles_near(reach.moved(anchor.to))

  // Bounds can't tell nested tiles apart, but neighbors were usually laid at about the same time.
  owner = near.first_where(it => board.tiles[it].region.sides.any(side => side.faces(anchor)))
    else board.tiles.size
  near.sort_by(position => ((position - owner).abs(), position))
  near.dedup()
  Obstacles { near: [Obstacle.wall] + near.map(position => Obstacle.tile(position)) }
}

// Whether the pose overlaps one of them.
pub fn Obstacles.block(edit self, board: Board, pose: Pose) -> Bool {
  claim if result { pose.is_blocked(board) }

  mold = pose.mold(board)
  known =
    @hits.find_last_where(hit => mold.would_hit(pose.at, hit.obstacle.region(board), hit.cell))
  if known is some(position) {
    @hits.push(@hits.remove(position))
    return true
  }

  for obstacle in @near {
    cell = mold.cell_hit(pose.at, obstacle.region(board)) else continue
    @hits.push(Hit { obstacle, cell })
    return true
  }

  false
}

data Target { edge: Segment, bounds: Hull }

// A search for the poses that cover some edges.
pub type Search { targets: List<Target>, reach: Hull }
  claim every it in @targets {
    it.bounds.contains(it.edge.from) and it.bounds.contains(it.edge.to)
  }

pub fn Search.new(board: Board, edges: [Segment]) -> Search {
  claim every edge in edges { result.seeks(board, edge) == edge.is_in_line_with(edge.to) }

  targets = edges.map(edge => Target { edge, bounds: Hull.around([edge.from, edge.to]) })
  Search { targets, reach: reach_of(board) }
}

// Any piece that has a corner at the origin lies within this.
pub fn reach_of(board: Board) -> Hull {
  claim reaches_across_molds(result, board)

  var reach = Hull.around([Point {}])
  for piece in board.design.pieces {
    for heading in 0..8 {
      reach = reach.reaching_across(board.mold(piece.name, heading).bounds)
    }
  }

  reach
}

// A pose and an edge that it would cover. The board hasn't judged it yet.
pub data Candidate { pose: Pose, edge: Segment }

// The poses that are flush with `anchor`, each with every edge of the search that it covers.
pub fn Search.candidates_from(self, board: Board, anchor: Segment) -> List<Candidate> {
  claim every it in result {
    it.pose.is_flush_with(board, anchor) and it.pose.lies_along(board, it.edge)
  }

  claim every it: Candidate {
    if @seeks(board, it.edge)
        and it.pose.is_flush_with(board, anchor)
        and it.pose.lies_along(board, it.edge) {
      it.pose.is_blocked(board) or result.has(it)
    }
  }

  prove every pose: Pose {
    every target in @targets {
      if @seeks(board, target.edge)
          and pose.is_flush_with(board, anchor)
          and pose.lies_along(board, target.edge) {
        pose.mold_on(board).bounds.would_meet(pose.at, target.bounds)
          and (@reach.would_meet(anchor.from, target.bounds)
            or @reach.would_meet(anchor.to, target.bounds))
      }
    }
  } by {
    target_is_in_reach(board, pose, anchor, target, @reach)
  }

  in_reach = @in_reach_of(anchor)
  if in_reach.is_empty() { return [] }

  var obstacles = Obstacles(board, anchor, @reach), candidates = List<Candidate>()
  flush = flush_with(board, anchor)
  for done, pose in flush {
    invariant every it: Candidate {
      if @seeks(board, it.edge)
          and flush[..done].has(it.pose)
          and it.pose.lies_along(board, it.edge) {
        it.pose.is_blocked(board) or candidates.has(it)
      }
    }

    prove every edge: Segment {
      if @seeks(board, edge) and pose.lies_along(board, edge) {
        any it in in_reach {
          it.edge == edge and pose.mold_on(board).bounds.would_meet(pose.at, it.bounds)
        }
      }
    }

    if not obstacles.block(board, pose) { candidates += pair_with_covered(board, pose, in_reach) }
  }

  candidates
}

// The targets that a piece could cover while it's flush with `anchor`.
fn Search.in_reach_of(self, anchor: Segment) -> List<Target> {
  claim every it in @targets {
    if @reach.would_meet(anchor.from, it.bounds) or @reach.would_meet(anchor.to, it.bounds) {
      result.has(it)
    }
  }

  (around_start, around_end) = (@reach.moved(anchor.from), @reach.moved(anchor.to))

  // With `filter` the claim isn't proved: the prover fails on `filter` itself for this use.
  var in_reach = List<Target>()
  for it in @targets {
    if it.bounds.touches(around_start) or it.bounds.touches(around_end) { in_reach.push(it) }
  }

  in_reach
}

fn pair_with_covered(board: Board, pose: Pose, targets: [Target]) -> List<Candidate> {
  claim every it in result { it.pose == pose and pose.lies_along(board, it.edge) }
  claim every it in targets {
    if pose.mold_on(board).bounds.would_meet(pose.at, it.bounds)
        and pose.lies_along(board, it.edge) {
      result.has(Candidate { pose, edge: it.edge })
    }
  }

  bounds = pose.mold(board).bounds.moved(pose.at)
  targets
    .filter(it => it.bounds.touches(bounds) and pose.covers(board, it.edge))
    .map(it => Candidate { pose, edge: it.edge })
}
