// Exchanging a tile for the same piece in another color.
import json
import tasks
import server/scenarios { kill, start }
import ../design { Cut, Design }
import ../geometry/shapes { rectangle }
import ../main { with_server }
import ../placement { Placement }
import ../samples {
  all_blue, also_in_green, blue, blue_and_green, green, honey, ring_around_tile_1,
  stars_in_two_colors,
}
import ./bench { Bench, EdgePlace, conflict, sign_up, start_bench }

data Held is json.Json { piece: Text, color: Text, ready_at: Moment }

// The names of Ann's pieces that are ready, or of those being cut, in alphabetical order.
fn Bench.anns_pieces(self, are_ready: Bool) -> List<Text> {
  now = Clock.now()
  json.decode<List<Held>>(@shown().json_at("players.0.tray"))
    .filter(held => (held.ready_at <= now) == are_ready)
    .map(held => "{held.color} {held.piece}")
    .sorted()
}

// Neither color of domino now fits at (3, 0) 90, and it's Ann's turn.
fn start_patchy_bench() -> Bench {
  bench = start_bench(blue_and_green())
  _ = bench.lay([blue("domino", 0, 0), green("domino", 3, 3, 180)])
  bench
}

test "an exchange takes a turn and a piece, and changes only a tile's color and number"
    with scenarios {
  with_server(() => {
    bench = start_patchy_bench()
    for move in [blue("domino", 3, 0, 90), green("domino", 3, 0, 90)] {
      expect conflict(bench.move(bench.ann(), move)) == "colors_clash"
    }

    expect conflict(bench.lift(bench.ann(), 1)) == "no_dead_edge"
    before = bench.outline()

    reply = bench.exchange(bench.ann(), 1, "green")
    expect reply.status() == 201 and reply.int_at("tile") == 3 and reply.int_at("game.turn") == 1
    expect reply.json_at("closed_rings") == "[]" and reply.int_at("score") == 0
    shown = bench.shown()
    expect json.decode<Placement>(shown.json_at("tiles.1")) == blue("domino", 0, 0)
    expect json.decode<Placement>(shown.json_at("tiles.3")) == green("domino", 0, 0)
    expect shown.int_at("tiles.1.lifted_by") == 0 and shown.int_at("tiles.3.laid_by") == 0
    for are_ready in [true, false] {
      expect bench.anns_pieces(are_ready) == ["blue domino", "green domino"]
    }

    after = bench.outline()
    expect after.tile_count == 3 and after.version == 5
    expect before.edges.size == 12 and after.edges.size == 12
    for edge in before.edges {
      place = edge.place.value
      tile = if place.tile == 1 { some(3) } else { place.tile }
      expect after.edge(place.from, place.to).place.value == EdgePlace { ..place, tile }
    }

    svg = bench.picture()
    expect [0, 1, 2, 3].filter(number => svg.contains(">{number}</text>")) == [0, 2, 3]
    expect svg.contains("<title>3: green domino")
  })
}

test "a refused exchange says why, and changes nothing" with scenarios {
  with_server(() => {
    bench = start_patchy_bench()
    expect bench.exchange(bench.ann(), 1, "green").status() == 201
    before = (bench.shown().body, bench.outline())
    expect conflict(bench.exchange(bench.ann(), 3, "blue")) == "not_your_turn"
    expect bench.exchange(sign_up("cy"), 3, "blue").status() == 404
    expect conflict(bench.exchange(bench.teacher, 3, "blue")) == "not_playing"
    for tile in [1, 9, -1] {
      expect conflict(bench.exchange(bench.bo(), tile, "blue")) == "no_such_tile"
    }

    for tile in [0, 3] {
      expect conflict(bench.exchange(bench.bo(), tile, "blue")) == "not_your_tile"
    }

    expect conflict(bench.exchange(bench.bo(), 2, "green")) == "same_color"
    expect conflict(bench.exchange(bench.bo(), 2, "honey")) == "not_in_tray"
    blue_star = Cut { piece: "star", color: "blue" }
    expect conflict(bench.exchange(bench.bo(), 2, "blue", blue_star)) == "order_not_offered"
    expect (bench.shown().body, bench.outline()) == before
  })
}

test "after a restart, an exchange isn't repeated, and its new color counts" with scenarios {
  with_server(() => {
    bench = start_patchy_bench()
    with_key = bench.ann().with_header("idempotency-key", "exchange")
    first = bench.exchange(with_key, 1, "green")
    kill()
    start([])
    again = bench.exchange(with_key, 1, "green")
    expect again.status() == 201 and again.body == first.body
    expect bench.shown().int_at("tiles.size") == 4

    expect bench.lay([blue("domino", 3, 0, 90)]).int_at("tile") == 4
    before = bench.shown().body
    clash = bench.exchange(bench.ann(), 3, "blue")
    expect conflict(clash) == "colors_clash" and bench.shown().body == before
    expect clash.text_at("message") == "that color may not border tile 4's"
    closing = bench.lay([blue("domino", 0, 3, 270)])
    expect closing.int_at("tile") == 5 and bench.shown().int_at("players.0.score") == 1
  })
}

test "each exchange takes a piece from the tray" with scenarios {
  with_server(() => {
    bench = start_bench(blue_and_green(), seats: 1)
    _ = bench.lay([blue("domino", 0, 0)])
    expect bench.exchange(bench.ann(), 1, "green").status() == 201
    expect bench.exchange(bench.ann(), 2, "blue").status() == 201
    expect bench.exchange(bench.ann(), 3, "green", honey("star", 0, 0).cut()).status() == 201
    expect conflict(bench.exchange(bench.ann(), 4, "blue")) == "being_cut"
    expect bench.anns_pieces(are_ready: false)
      == ["blue domino", "blue domino", "green domino", "honey star"]
    expect bench.outline().tile_count == 2 and bench.outline().version == 8
  })
}

test "an exchange starts the count of passes afresh" with scenarios {
  with_server(() => {
    bench = start_bench(blue_and_green())
    _ = bench.lay([blue("domino", 0, 0)])
    for _ in 0..3 { expect bench.pass(bench.mover()).status() == 200 }
    expect bench.exchange(bench.ann(), 1, "green").status() == 201
    for _ in 0..3 {
      expect bench.pass(bench.mover()).text_at("status") == "playing"
    }

    expect bench.pass(bench.ann()).status() == 200
    expect bench.shown().text_at("ending") == "all_passed"
    expect conflict(bench.exchange(bench.ann(), 2, "blue")) == "game_over"
  })
}

test "a tile that touches nothing can be exchanged" with scenarios {
  with_server(() => {
    var design = Design { ..blue_and_green(), frame: rectangle(6, 6) }
    design.keep_apart.push(("honey", "blue"))
    bench = start_bench(design, seats: 1)
    _ = bench.lay([green("domino", 2, 1), blue("domino", 4, 2, 90)])
    expect bench.lift(bench.ann(), 1).status() == 200
    reply = bench.exchange(bench.ann(), 2, "green")
    expect reply.status() == 201 and reply.int_at("tile") == 3
  })
}

test "an exchanged star's ring stays with whoever closed it, and is shown on the new star"
    with scenarios {
  with_server(() => {
    bench = start_bench(stars_in_two_colors())
    expect bench.lay(ring_around_tile_1()).json_at("closed_rings") == "[1]"
    reply = bench.exchange(bench.bo(), 1, "green")
    expect reply.json_at("closed_rings") == "[]" and reply.int_at("score") == 0
    kill()
    start([])
    expect bench.picture().count("stroke='#b3261e'") == 1
    expect bench.preview(bench.ann(), honey("star", 3, 1)).json_at("closed_rings") == "[]"
    expect bench.lay([honey("star", 3, 1)]).json_at("closed_rings") == "[]"

    shown = bench.shown()
    expect shown.int_at("players.0.score") == 1 and shown.int_at("players.1.score") == 0
    expect shown.int_at("tiles.5.ring_closed_by") == 0
    expect shown.json_at("tiles.1.ring_closed_by") == "null"
  })
}

test "an exchange can leave a rival's tile with a dead edge, and so let it be lifted"
    with scenarios {
  with_server(() => {
    row = all_blue(rectangle(3, 1), [("square", rectangle(1, 1))])
    bench = start_bench(also_in_green(row, keep_apart: [("blue", "blue"), ("green", "green")]))
    _ = bench.lay([blue("square", 0, 0), blue("square", 2, 0)])
    expect conflict(bench.lift(bench.ann(), 1)) == "no_dead_edge"
    expect bench.exchange(bench.ann(), 0, "green").int_at("tile") == 2
    expect bench.outline().edges.size == 4 and bench.dead_edges().size == 4
    expect bench.pass(bench.bo()).status() == 200
    expect bench.lift(bench.ann(), 1).status() == 200
  })
}

test "of two exchanges and a lift of one tile that are sent at once, one is taken" with scenarios {
  set_time_limit(120s)
  with_server(() => {
    var design = blue_and_green()
    design.keep_apart.push(("honey", "honey"))
    bench = start_bench(design, seats: 1)  // So it's always Ann's turn.
    _ = bench.lay([blue("domino", 1, 0, 90), blue("domino", 2, 0)])
    replies = simulate(only: [], () => tasks.map_index(3, i => {
      if i == 0 { bench.lift(bench.ann(), 2) } else { bench.exchange(bench.ann(), 2, "green") }
    }))

    refused = replies.filter(reply => reply.status() >= 300)
    expect refused.map(conflict) == ["no_such_tile", "no_such_tile"]
    exchanges = if replies[0].status() == 200 { 0 } else { 1 }
    expect bench.outline().version == 4 + exchanges
    expect bench.anns_pieces(are_ready: false).size == 2 + exchanges
  })
}

test "whatever fails, an exchange is saved whole or not at all, and a retry makes it once"
    with scenarios {
  set_time_limit(5m)
  with_server(() => {
    bench = start_patchy_bench()
    before = bench.shown().body
    with_key = bench.ann().with_header("idempotency-key", "exchange")
    reply = simulate(() => bench.exchange(with_key, 1, "green"))
    between = bench.shown().body

    expect bench.exchange(with_key, 1, "green").int_at("tile") == 3
    expect bench.outline().version == 5
    expect bench.anns_pieces(are_ready: true) == ["blue domino", "green domino"]
    expect between == bench.shown().body or (between == before and reply.end is not :status(201))
  })
}
