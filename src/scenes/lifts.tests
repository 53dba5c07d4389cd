// Lifting a tile that has a dead edge.
import tasks
import server/scenarios { kill, start }
import ../main { with_server }
import ../samples { blue, honey }
import ./bench { Outline, conflict, sign_up, start_bench }

test "a lift takes a turn, and leaves the board as if the piece had never been laid"
    with scenarios {
  with_server(() => {
    bench = start_bench()
    _ = bench.lay([honey("star", 0, 0)])
    unspoiled = bench.outline()
    expect unspoiled.version == 2
    _ = bench.lay([blue("domino", 2, 0)])
    before = bench.shown()
    expect bench.lift(sign_up("cy"), 2).status() == 404
    expect conflict(bench.lift(bench.teacher, 2)) == "not_playing"
    expect conflict(bench.lift(bench.bo(), 2)) == "not_your_turn"
    expect conflict(bench.lift(bench.ann(), 0)) == "tile_set"
    for tile in [9, -1] {
      expect conflict(bench.lift(bench.ann(), tile)) == "no_such_tile"
    }

    expect bench.shown().body == before.body

    lifted = bench.lift(bench.ann(), 2)
    expect lifted.status() == 200 and lifted.int_at("turn") == 1
    after = bench.shown()
    expect after.int_at("tiles.2.laid_by") == 1 and after.int_at("tiles.2.lifted_by") == 0
    expect after.json_at("tiles.1.lifted_by") == "null"
    expect after.json_at("players") == before.json_at("players")
    expect bench.outline() == Outline { version: 4, tile_count: 2, edges: unspoiled.edges }
    expect conflict(bench.lift(bench.bo(), 2)) == "no_such_tile"
    expect conflict(bench.lift(bench.bo(), 1)) == "no_dead_edge"
  })
}

test "a mended ring scores, and a lifted tile's number isn't used again" with scenarios {
  with_server(() => {
    bench = start_bench()
    _ = bench.lay([honey("star", 0, 0), blue("domino", 2, 0)])
    expect bench.lift(bench.ann(), 2).status() == 200
    kill()
    start([])
    expect bench.lay([blue("domino", 1, 0)]).int_at("tile") == 3
    expect bench.preview(bench.ann(), blue("domino", 2, 0)).text_at("message")
      == "the piece would overlap tile 3"
    expect bench.outline().edges[0].place.value.tile == 3
    svg = bench.picture()
    expect svg.contains(">3</text>")
      and svg.contains("<title>3: blue domino")
      and not svg.contains(">2")

    _ = bench.lay([blue("domino", 3, 1, 90), blue("domino", 2, 2, 90)])
    expect bench.preview(bench.ann(), blue("domino", 1, 1, 90)).json_at("closed_rings") == "[0]"
    last = bench.lay([blue("domino", 1, 1, 90)])
    expect last.int_at("tile") == 6 and last.json_at("closed_rings") == "[0]"
    expect bench.shown().int_at("players.0.score") == 1
  })
}

test "a scored ring is set, and a lift lets the frame be filled" with scenarios {
  with_server(() => {
    bench = start_bench()
    closing = bench.lay([
      blue("domino", 0, 0),
      blue("domino", 3, 0, 90),
      blue("domino", 3, 3, 180),
      blue("domino", 0, 3, 270),
    ])
    expect closing.json_at("closed_rings") == "[0]"
    expect bench.lay([honey("star", 3, 1)]).int_at("tile") == 5
    expect bench.dead_edges().map(edge => edge.tile) == [some(5), some(2), none, none]
    expect conflict(bench.lift(bench.bo(), 2)) == "tile_set"
    expect bench.lift(bench.bo(), 5).status() == 200

    _ = bench.lay([
      blue("domino", 4, 0, 90),
      blue("domino", 4, 2, 90),
      blue("domino", 0, 3),
      honey("star", 2, 3),
    ])
    shown = bench.shown()
    expect shown.text_at("ending") == "frame_full" and shown.json_at("winners") == "[1]"
    expect shown.int_at("tiles.size") == 10
  })
}

test "a tile that touches a scored star only at a point is set" with scenarios {
  with_server(() => {
    bench = start_bench()
    moves = [
      blue("domino", 2, 1),
      honey("star", 2, 0),
      honey("star", 2, 2),
      blue("domino", 0, 0),
      blue("domino", 1, 1, 90),
      blue("domino", 2, 2, 90),
    ]
    expect bench.lay(moves).json_at("closed_rings") == "[0]"
    expect conflict(bench.lift(bench.ann(), 2)) == "tile_set"
  })
}

test "a lifted star never scores" with scenarios {
  with_server(() => {
    bench = start_bench()
    _ = bench.lay([blue("domino", 2, 1), honey("star", 2, 2), blue("domino", 2, 3)])
    expect bench.lift(bench.bo(), 2).status() == 200
    for move in [
      blue("domino", 2, 2),
      blue("domino", 2, 2, 90),
      blue("domino", 1, 1, 90),
      blue("domino", 0, 0),
    ] {
      expect bench.lay([move]).json_at("closed_rings") == "[]"
    }

    last = bench.lay([blue("domino", 2, 0)])
    expect last.int_at("tile") == 8 and last.json_at("closed_rings") == "[0]"
    expect bench.shown().int_at("tiles.0.ring_closed_by") == 0
    expect bench.shown().json_at("tiles.2.ring_closed_by") == "null"
  })
}

test "a lift starts the count of passes afresh" with scenarios {
  with_server(() => {
    bench = start_bench()
    _ = bench.lay([honey("star", 0, 0), blue("domino", 2, 0)])
    for _ in 0..3 { expect bench.pass(bench.mover()).status() == 200 }
    expect bench.lift(bench.bo(), 2).status() == 200
    for _ in 0..3 {
      expect bench.pass(bench.mover()).text_at("status") == "playing"
    }

    expect bench.pass(bench.bo()).status() == 200
    expect bench.shown().text_at("ending") == "all_passed"
    expect conflict(bench.lift(bench.ann(), 1)) == "game_over"
    expect conflict(bench.preview(bench.ann(), blue("domino", 1, 0))) == "game_over"
  })
}

test "of two lifts and a move sent at once on one turn, one is taken" with scenarios {
  set_time_limit(120s)
  with_server(() => {
    bench = start_bench()
    _ = bench.lay([honey("star", 0, 0), blue("domino", 2, 0)])
    statuses = simulate(only: [], () => tasks.map_index(4, i => match i {
      0 => bench.preview(bench.bo(), blue("domino", 0, 3)).status()
      1 | 2 => bench.lift(bench.ann(), i).status()
      else => bench.move(bench.ann(), blue("domino", 2, 3)).status()
    }))

    expect statuses[0] == 200 and statuses.count(status => status == 409) == 2
    expect bench.outline().version == 4 and bench.shown().int_at("turn") == 1
    for tile in [1, 2] {
      expect bench.shown().json_at("tiles.{tile}.lifted_by")
        == if statuses[tile] == 200 { "0" } else { "null" }
    }
  })
}

test "whatever fails, an acknowledged lift is kept, and a retry gets its reply" with scenarios {
  set_time_limit(5m)
  with_server(() => {
    bench = start_bench()
    _ = bench.lay([honey("star", 0, 0), blue("domino", 2, 0)])
    with_key = bench.ann().with_header("idempotency-key", "lift")
    reply = simulate(() => bench.lift(with_key, 2))
    if reply.end is :status(200) { expect bench.outline().version == 4 }

    expect bench.lift(with_key, 2).int_at("turn") == 1
    _ = bench.lay([blue("domino", 2, 0)])
    expect bench.lift(with_key, 2).int_at("turn") == 1
    expect bench.outline().version == 5 and bench.shown().int_at("turn") == 0
  })
}
