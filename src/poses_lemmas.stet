// Why the search's shortcuts are sound: a flush pose covers its anchor, and no pose covers what's
// out of its reach.
part of poses

pub proof fn flush_pose_covers_its_anchor(board: Board, pose: Pose, anchor: Segment) {
  claim if anchor.is_straight() and pose.is_flush_with(board, anchor) {
    pose.lies_along(board, anchor)
  }

  prove every side in pose.mold_on(board).sides {
    if anchor.is_straight() and is_flush(side, pose.at, anchor) { side.runs_along(pose.at, anchor) }
  } by {
    flush_side_runs_along(side, pose.at, anchor)
  }
}

proof fn flush_side_runs_along(side: Segment, at: Point, anchor: Segment) {
  require side.is_straight(), anchor.is_straight(), is_flush(side, at, anchor)
  claim side.runs_along(at, anchor)
}

proof fn target_is_in_reach(
  board: Board,
  pose: Pose,
  anchor: Segment,
  target: Target,
  reach: Hull,
) {
  spec mold = pose.mold_on(board)

  require reaches_across_molds(reach, board), target.edge.is_in_line_with(target.edge.to)
  require target.bounds.contains(target.edge.from), target.bounds.contains(target.edge.to)
  require pose.is_flush_with(board, anchor), pose.lies_along(board, target.edge)

  claim mold.bounds.would_meet(pose.at, target.bounds)
  claim reach.would_meet(anchor.from, target.bounds) or reach.would_meet(anchor.to, target.bounds)

  prove every side in mold.sides {
    if side.runs_along(pose.at, target.edge) { mold.bounds.would_meet(pose.at, target.bounds) }
  } by {
    side_would_meet_edge(mold.bounds, side, pose.at, target.bounds, target.edge)
  }

  prove every side in mold.sides {
    if is_flush(side, pose.at, anchor) {
      reach.would_meet(anchor.from, target.bounds) or reach.would_meet(anchor.to, target.bounds)
    }
  } by {
    reach_goes_as_far(reach, mold.bounds, side.from, pose.at, anchor.from, target.bounds)
    reach_goes_as_far(reach, mold.bounds, side.to, pose.at, anchor.to, target.bounds)
  }
}

proof fn side_would_meet_edge(mold: Hull, side: Segment, at: Point, target: Hull, edge: Segment) {
  require side.is_in_line_with(side.to), mold.contains(side.from), mold.contains(side.to)
  require edge.is_in_line_with(edge.to), target.contains(edge.from), target.contains(edge.to)
  require side.runs_along(at, edge)
  claim mold.would_meet(at, target)

  prove every axis in 0..4 {
    mold.low(axis).plus(at.projection(axis)).is_at_most(target.high(axis))
      and target.low(axis).is_at_most(mold.high(axis).plus(at.projection(axis)))
  } by {
    region.line_keeps_order(side.heading, side.from.place(), edge.to.place().minus(at), axis)
    region.line_keeps_order(side.heading, edge.from.place().minus(at), side.to.place(), axis)
    bounds_keep_order(mold, side.from, at, target, edge.to, axis)
    bounds_keep_order(mold, side.to, at, target, edge.from, axis)
  }
}

proof fn bounds_keep_order(
  mold: Hull,
  corner: Point,
  at: Point,
  target: Hull,
  end: Point,
  axis: Int,
) {
  spec low = mold.low(axis).plus(at.projection(axis))
  spec high = mold.high(axis).plus(at.projection(axis))
  spec moved_back = end.place().minus(at).projection(axis)

  require 0 <= axis < 4, mold.contains(corner), target.contains(end)

  claim if corner.projection(axis).is_at_most(moved_back) { low.is_at_most(target.high(axis)) }
  claim if moved_back.is_at_most(corner.projection(axis)) { target.low(axis).is_at_most(high) }

  moved = corner.projection(axis).plus(at.projection(axis))
  surd.chain(low, moved, end.projection(axis))
  surd.chain(low, end.projection(axis), target.high(axis))
  surd.chain(end.projection(axis), moved, high)
  surd.chain(target.low(axis), end.projection(axis), high)
}

// If moving a mold puts its corner on `pin`, then it's all within reach of that.
proof fn reach_goes_as_far(
  reach: Hull,
  mold: Hull,
  corner: Point,
  at: Point,
  pin: Point,
  target: Hull,
) {
  require reach.reaches_across(mold), mold.contains(corner), mold.would_meet(at, target)
  claim if pin.place().minus(at) == corner.place() { reach.would_meet(pin, target) }

  if pin.place().minus(at) != corner.place() { return }
  prove every axis in 0..4 {
    reach.low(axis).plus(pin.projection(axis)).is_at_most(target.high(axis))
      and target.low(axis).is_at_most(reach.high(axis).plus(pin.projection(axis)))
  } by {
    (low, high, pinned) = (mold.low(axis), mold.high(axis), corner.projection(axis))
    prove pin.projection(axis) == pinned.plus(at.projection(axis))
    surd.chain(reach.low(axis), low.minus(high), low.minus(pinned))
    surd.chain(reach.low(axis), low.minus(pinned), target.high(axis).minus(pin.projection(axis)))
    surd.chain(high.minus(pinned), high.minus(low), reach.high(axis))
    surd.chain(target.low(axis).minus(pin.projection(axis)), high.minus(pinned), reach.high(axis))
  }
}
