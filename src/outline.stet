// The outline that's still open, and the pieces that fit along it.
part outline_rules

import ./board { Board, Tile }
import ./design { Name }
import ./geometry/hull { Hull }
import ./geometry/plane { Point, Segment }
import ./geometry/region { Region }
import ./placement { Placement, Rotation }
import ./poses { Candidate, Obstacles, Pose, Search }

// The empty space is on the segment's left. `tile` is a number, or none for a stretch of the frame.
pub data OpenEdge { segment: Segment, tile: Size? }

// The newest tile's edges come first, and the frame's last.
pub fn open_edges(board: Board) -> List<OpenEdge> {
  claim every edge in result { edge.segment.is_straight() }
  claim every tile in board.tiles { has_edges_of(board, tile, result) }

  var edges = List<OpenEdge>()
  for position, tile in reverse board.tiles {
    invariant every i in position..board.tiles.size { has_edges_of(board, board.tiles[i], edges) }
    invariant every edge in edges {
      any i in position..board.tiles.size { edge.tile == board.tiles[i].number }
    }

    edges += open_around(board, tile.region).map(segment => OpenEdge { segment, tile: tile.number })
  }

  edges + open_around(board, board.wall).map(segment => OpenEdge { segment, tile: none })
}

pub fn is_full(board: Board) -> Bool {
  open_around(board, board.wall).is_empty()
    and board.tiles.all(tile => open_around(board, tile.region).is_empty())
}

fn open_around(board: Board, region: Region) -> List<Segment> {
  claim every edge in result { edge.is_straight() }

  near = board.tiles_near(region.bounds)
  region.sides.flat_map(side => {
    bounds = Hull.around([side.from, side.to])
    beside = near.filter(position => board.tiles[position].region.bounds.touches(bounds))
    board.open_stretches(side, beside).map(stretch => stretch.reversed())
  })
}

// A way to lay a piece, in any of these colors.
pub data Fit { piece: Name, rotation: Rotation, at: Point, colors: List<Name> }

// For each of these open edges, every way to lay a piece that would cover some stretch of it. The
// list ends early with the edge that brings it to `enough` fits.
pub fn fits_by_edge(board: Board, edges: [Segment], enough: Size) -> List<List<Fit>> {
  claim every fits in result {
    every fit in fits { fit.is_true_of(board) }
  }

  claim if open_edges(board) returns outline and are_in_line(edges) {
    result.size <= edges.size
      and every i, fits in result { are_fits_of(board, outline, edges[i], fits) }
  }

  anchors = open_edges(board)
  candidates = find_candidates(board, anchors, edges)
  var lists = List<List<Fit>>()
  for done, edge in edges {
    invariant lists.size == done
    invariant if are_in_line(edges) {
      every i, fits in lists { are_fits_of(board, anchors, edges[i], fits) }
    }

    found = list_one_edge(board, candidates, edge)
    prove found.is_empty() or any pose: Pose {
      found[0].has_pose(board, pose)
        and is_legal(board, pose)
        and goes_along(board, anchors, pose, edge)
    }

    prove every pose: Pose {
      if are_in_line(edges) and is_legal(board, pose) and goes_along(board, anchors, pose, edge) {
        candidates.has(Candidate { pose, edge }) and not found.is_empty()
      }
    }

    prove if are_in_line(edges) { are_fits_of(board, anchors, edge, found) }
    lists.push(found)
    if lists.sum(fits => fits.size) >= enough { break }
  }

  lists
}

fn find_candidates(board: Board, anchors: [OpenEdge], edges: [Segment]) -> Set<Candidate> {
  claim every it in result { goes_along(board, anchors, it.pose, it.edge) }
  claim every it: Candidate {
    if are_in_line(edges)
        and edges.has(it.edge)
        and is_legal(board, it.pose)
        and goes_along(board, anchors, it.pose, it.edge) {
      result.has(it)
    }
  }

  search = Search(board, edges)
  var candidates = Set<Candidate>()
  for anchor in anchors {
    candidates.extend(search.candidates_from(board, anchor.segment))
  }

  candidates
}

// The fits among this edge's candidates. Those that are flush with the edge itself come first.
fn list_one_edge(board: Board, candidates: Set<Candidate>, edge: Segment) -> List<Fit> {
  claim every fit in result { fit.is_true_of(board) }
  claim every fit in result {
    any pose: Pose {
      fit.has_pose(board, pose)
        and is_legal(board, pose)
        and candidates.has(Candidate { pose, edge })
    }
  }

  claim every pose: Pose {
    if is_legal(board, pose) and candidates.has(Candidate { pose, edge }) {
      any fit in result { fit.has_pose(board, pose) }
    }
  }

  var covering =
    Set.of(poses.flush_with(board, edge).filter(pose => candidates.has(Candidate { pose, edge })))
  covering.extend(candidates.filter_map(it => if it.edge == edge { it.pose } else { none }))
  prove every pose: Pose {
    covering.has(pose) == candidates.has(Candidate { pose, edge })
  }

  keep_legal(board, covering.keys())
}

fn keep_legal(board: Board, tried: [Pose]) -> List<Fit> {
  claim every fit in result {
    fit.is_true_of(board)
      and any pose in tried { is_legal(board, pose) and fit.has_pose(board, pose) }
  }

  claim every pose in tried {
    if is_legal(board, pose) {
      any fit in result { fit.has_pose(board, pose) }
    }
  }

  var fits = List<Fit>()
  for pose in tried {
    if judge_pose(board, pose) is some(fit) { fits.push(fit) }
  }

  fits
}

// Returns none if the board would refuse the pose in every color.
fn judge_pose(board: Board, pose: Pose) -> Fit? {
  claim (result is not none) == is_legal(board, pose)
  claim if result is some(fit) { fit.is_true_of(board) and fit.has_pose(board, pose) }

  (piece, rotation) = (board.design.pieces[pose.piece].name, pose.heading * 45)
  colors = board.colors_that_fit(piece, rotation, pose.at)
  prove colors.is_empty() or colors.has(colors[0])
  if colors.is_empty() { none } else { Fit { piece, rotation, at: pose.at, colors } }
}

// Those of these open edges that are dead. It's much quicker than listing their fits.
pub fn dead_among(board: Board, edges: [Segment]) -> Set<Segment> {
  claim if open_edges(board) returns outline and every edge in edges { is_open(outline, edge) } {
    every edge: Segment {
      result.has(edge) == (edges.has(edge) and is_dead(board, outline, edge))
    }
  }

  prove every edge in edges {
    every pose: Pose {
      if edge.is_straight() and pose.is_flush_with(board, edge) { pose.lies_along(board, edge) }
    }
  } by {
    poses.flush_pose_covers_its_anchor(board, pose, edge)
  }

  // Most edges are settled by a piece that's flush with them, so only the rest need a search.
  reach = poses.reach_of(board)
  doubtful = edges.filter(edge => not has_flush_fit(board, edge, reach))
  if doubtful.is_empty() { return Set() }

  (search, tried) = (Search(board, doubtful), Set.of(doubtful))
  var dead = copy tried
  anchors = open_edges(board)
  for done, anchor in anchors {
    invariant if are_in_line(edges) {
      every edge: Segment {
        dead.has(edge)
          == (tried.has(edge)
            and every i in 0..done { not has_move_from(board, anchors[i].segment, edge) })
      }
    }

    // No legal move is flush with a doubtful edge, so a search from there would find nothing.
    if not tried.has(anchor.segment) { remove_covered(edit dead, board, search, anchor.segment) }
  }

  dead
}

// Removes the edges that a move which is flush with `anchor` would cover.
fn remove_covered(edit edges: Set<Segment>, board: Board, search: Search, anchor: Segment) {
  claim every edge in edges { (old edges).has(edge) }
  claim every edge in old edges {
    if search.seeks(board, edge) { edges.has(edge) == not has_move_from(board, anchor, edge) }
  }

  candidates = search.candidates_from(board, anchor)
  for done, candidate in candidates {
    invariant every edge: Segment {
      edges.has(edge)
        == ((old edges).has(edge) and every i in 0..done {
          candidates[i].edge != edge or not is_legal(board, candidates[i].pose)
        })
    }

    if edges.has(candidate.edge) and judge_pose(board, candidate.pose) is not none {
      edges.swap_remove(candidate.edge)
    }
  }
}

fn has_flush_fit(board: Board, edge: Segment, reach: Hull) -> Bool {
  claim result == has_flush_move(board, edge)

  var obstacles = Obstacles(board, edge, reach)
  flush = poses.flush_with(board, edge)
  for done, pose in flush {
    invariant every i in 0..done { not is_legal(board, flush[i]) }

    if not obstacles.block(board, pose) and judge_pose(board, pose) is not none { return true }
  }

  false
}

// Whether one of a tile's own open edges is dead.
pub fn has_dead_edge(board: Board, tile: Tile) -> Bool {
  claim if board.tiles.has(tile) and open_edges(board) returns outline {
    result == any edge in outline {
      edge.tile == tile.number and is_dead(board, outline, edge.segment)
    }
  }

  edges = open_around(board, tile.region)
  dead = dead_among(board, edges)
  edges.any(edge => dead.has(edge))
}

// Every open edge. Each list is in the outline's order.
pub data Survey { live: List<OpenEdge>, dead: List<OpenEdge> }

pub fn survey(board: Board) -> Survey {
  claim if open_edges(board) returns outline {
    every edge: OpenEdge {
      result.dead.has(edge) == (outline.has(edge) and is_dead(board, outline, edge.segment))
        and result.live.has(edge)
          == (outline.has(edge) and not is_dead(board, outline, edge.segment))
    }
  }

  edges = open_edges(board)
  dead = dead_among(board, edges.map(edge => edge.segment))
  Survey {
    live: edges.filter(edge => not dead.has(edge.segment)),
    dead: edges.filter(edge => dead.has(edge.segment)),
  }
}
