// The outline that's still open, and the pieces that fit along it.
import ./board { Board }
import ./design { Name }
import ./geometry/hull { Hull }
import ./geometry/plane { Point, Segment }
import ./geometry/region { Region }
import ./placement { Placement, Rotation }
import ./poses { Cover, Obstacles, Pose, Search }

// The empty space is on the segment's left. `tile` is a number, or none for a stretch of the frame.
pub data OpenEdge { segment: Segment, tile: Size? }

// The newest tile's edges come first, and the frame's last.
pub fn open_edges(board: Board) -> List<OpenEdge> {
  var edges = List<OpenEdge>()
  for tile in reverse board.tiles {
    for segment in open_around(board, tile.region) {
      edges.push(OpenEdge { segment, tile: tile.number })
    }
  }

  for segment in open_around(board, board.wall) { edges.push(OpenEdge { segment, tile: none }) }
  edges
}

pub fn is_full(board: Board) -> Bool {
  open_around(board, board.wall).is_empty()
    and board.tiles.all(tile => open_around(board, tile.region).is_empty())
}

fn open_around(board: Board, region: Region) -> List<Segment> {
  near = board.tiles_near(region.bounds)
  region.sides.flat_map(side => {
    bounds = Hull.around([side.from, side.to])
    beside = near.filter(position => board.tiles[position].region.bounds.touches(bounds))
    board.open_stretches(side, beside).map(stretch => stretch.reversed())
  })
}

// A way to lay a piece, in any of these colors.
pub data Fit { piece: Name, rotation: Rotation, at: Point, colors: List<Name> }

// Whether it has some colors, and they're just those that the board would accept.
pub spec fn Fit.is_true_of(self, board: Board) -> Bool {
  not @colors.is_empty() and every color: Name {
    @colors.has(color)
      == board.accepts(Placement { piece: @piece, color, rotation: @rotation, at: @at })
  }
}

// For each of these open edges, every way to lay a piece that would cover some stretch of it. The
// list ends early with the edge that brings it to `enough` fits.
pub fn fits_along(board: Board, edges: [Segment], enough: Size) -> List<List<Fit>> {
  claim every fits in result {
    every fit in fits { fit.is_true_of(board) }
  }

  search = Search(board, edges)
  var covers = Set<Cover>()
  for anchor in open_edges(board) { covers.extend(search.covers_from(board, anchor.segment)) }

  var lists = List<List<Fit>>()
  for edge in edges {
    lists.push(fits_among(board, covers, edge))
    if lists.sum(fits => fits.size) >= enough { break }
  }

  lists
}

// Those that are flush with the edge itself come first.
fn fits_among(board: Board, covers: Set<Cover>, edge: Segment) -> List<Fit> {
  claim every fit in result { fit.is_true_of(board) }

  var covering =
    Set.of(poses.flush_with(board, edge).filter(pose => covers.has(Cover { pose, edge })))
  for cover in covers {
    if cover.edge == edge { covering.add(cover.pose) }
  }

  covering.filter_map(pose => fit_for(board, pose))
}

fn fit_for(board: Board, pose: Pose) -> Fit? {
  claim if result is some(fit) { fit.is_true_of(board) }

  (piece, rotation) = (board.design.pieces[pose.piece].name, pose.heading * 45)
  colors = board.colors_that_fit(piece, rotation, pose.at)
  if colors.is_empty() { none } else { Fit { piece, rotation, at: pose.at, colors } }
}

// Those of these open edges that have no fits.
pub fn dead_among(board: Board, edges: [Segment]) -> Set<Segment> {
  reach = poses.reach_of(board)
  doubtful = edges.filter(edge => not has_flush_fit(board, edge, reach))
  if doubtful.is_empty() { return Set() }

  (search, tried) = (Search(board, doubtful), Set.of(doubtful))
  var dead = copy tried
  for anchor in open_edges(board) {
    if tried.has(anchor.segment) { continue }
    for cover in search.covers_from(board, anchor.segment) {
      if dead.has(cover.edge) and fit_for(board, cover.pose) is not none {
        dead.swap_remove(cover.edge)
      }
    }
  }

  dead
}

fn has_flush_fit(board: Board, edge: Segment, reach: Hull) -> Bool {
  var obstacles = Obstacles(board, edge, reach)
  poses.flush_with(board, edge)
    .any(pose => not obstacles.block(board, pose) and fit_for(board, pose) is not none)
}

// Whether one of a tile's own open edges is dead.
pub fn has_dead_edge(board: Board, tile: Region) -> Bool {
  not dead_among(board, open_around(board, tile)).is_empty()
}

// Every open edge. Each list is in the outline's order.
pub data Survey { live: List<OpenEdge>, dead: List<OpenEdge> }

pub fn survey(board: Board) -> Survey {
  edges = open_edges(board)
  dead = dead_among(board, edges.map(edge => edge.segment))
  Survey {
    live: edges.filter(edge => not dead.has(edge.segment)),
    dead: edges.filter(edge => dead.has(edge.segment)),
  }
}
