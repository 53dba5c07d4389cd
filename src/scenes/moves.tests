// Laying pieces, ordering their replacements, and passing.
import tasks
import server/scenarios { day, wait }
import ../design { Cut, Design }
import ../geometry/plane { Point }
import ../geometry/shapes { stairs }
import ../geometry/surd { Surd }
import ../main { with_server }
import ../outline { Fit }
import ../placement { Placement }
import ../samples { nth_square, one_blue_square, plain_design, rosettes, three_by_three, white }
import ./bench { Bench, EdgePlace, Outline, Swap, conflict, sign_up, start_bench }

// Of the petals that fit against tile 0, one whose first corner is in a notch of that star.
fn petal_in_a_notch(page: Outline) -> Fit? {
  star_edges = page.edges.filter(edge => edge.place.value.tile == 0)
  for edge in star_edges {
    EdgePlace { from, heading, .. } = edge.place.value
    leaves_notch = star_edges.any(
      it => it.place.value.to == from and it.place.value.heading == (heading + 315) % 360
    )
    for fit in edge.fits {
      if leaves_notch and fit.piece == "petal" and fit.at == from and fit.rotation == heading {
        return fit
      }
    }
  }

  none
}

test "eight petals close the ring around the teacher's star" with scenarios {
  with_server(() => {
    bench = start_bench(rosettes(), seats: 1)
    for petal in 0..8 {
      fit = petal_in_a_notch(bench.outline()) else panic("a petal fits")
      move = Placement { piece: "petal", color: "black", rotation: fit.rotation, at: fit.at }
      expect bench.move(bench.ann(), move).json_at("closed_rings")
        == if petal == 7 { "[0]" } else { "[]" }
      wait(day)
    }
  })
}

test "a refused move says why, and costs neither the turn nor the piece" with scenarios {
  with_server(() => {
    bench = start_bench(three_by_three())
    expect bench.move(bench.bo(), white("star", 0, 0)).text_at("error") == "not_your_turn"
    expect bench.move(bench.ann(), white("star", 1, 1)).text_at("error") == "not_against_edge"
    expect bench.move(bench.ann(), white("star", 3, 0)).text_at("error") == "crosses_frame"
    expect bench.move(bench.ann(), white("star", 0, 0)).status() == 201
    expect bench.move(bench.bo(), white("star", 0, 0)).text_at("message")
      == "the piece would overlap tile 0"
    expect bench.pass(bench.bo()).int_at("turn") == 0

    wait(day - 1m)
    expect bench.move(bench.ann(), white("star", 1, 0)).text_at("error") == "being_cut"
    wait(1m)
    expect bench.move(bench.ann(), white("star", 1, 0)).status() == 201
  })
}

test "a starting piece can be laid after the clock is set back" with scenarios {
  with_server(() => {
    bench = start_bench(three_by_three(), seats: 1)
    scenarios.move_clock(each(-1h, -1s))
    expect bench.move(bench.ann(), white("star", 0, 0)).status() == 201
  })
}

test "a move can order another piece, and a pass can swap one" with scenarios {
  with_server(() => {
    bench = start_bench(three_by_three(), seats: 1)
    move = `{"piece":"star","color":"white","at":{"x":"0","y":"0"},"order":{"piece":"star","color":"red"}}`
    expect bench.ann().post("{bench.game}/moves", move).status() == 201
    expect bench.shown().text_at("players.0.tray.0.color") == "red"

    wait(day)
    swap =
      `{"swap":{"give":{"piece":"star","color":"red"},"order":{"piece":"star","color":"white"}}}`
    expect bench.ann().post("{bench.game}/passes", swap).status() == 200
    expect bench.shown().text_at("players.0.tray.0.color") == "white"
  })
}

test "a swap that's refused doesn't count as a pass" with scenarios {
  with_server(() => {
    bench = start_bench(one_blue_square(), seats: 1)
    offered = Cut { piece: "square", color: "blue" }
    unknown = Cut { piece: "square", color: "green" }
    before = bench.shown().body
    expect conflict(bench.pass(bench.ann(), Swap { give: unknown, order: offered }))
      == "not_in_tray"
    expect conflict(bench.pass(bench.ann(), Swap { give: offered, order: unknown }))
      == "order_not_offered"
    expect bench.shown().body == before

    expect bench.pass(bench.ann(), Swap { give: offered, order: offered }).status() == 200
    expect conflict(bench.pass(bench.ann(), Swap { give: offered, order: offered })) == "being_cut"
    expect bench.shown().text_at("status") == "playing"
    expect bench.pass(bench.ann()).status() == 200
    expect bench.shown().text_at("ending") == "all_passed"
  })
}

// Every piece is near all the others, so these moves take the most work. A scene counts CPU time
// in steps, and stops a change at a fifth of the pieces that the built server would.
test "a frame can be filled with pieces that are slow to tell apart" with scenarios {
  set_time_limit(5m)
  with_server(() => {
    count = 200
    first = white("stairs", 0, 0)
    design = plain_design(stairs(count), [("stairs", stairs(1))])
    bench = start_bench(Design { ..design, tray: List.filled(16, first.cut()) }, seats: 1)
    for move in 0..count {
      offset = Surd { root_halves: move }
      placement = Placement { ..first, at: Point { x: offset, y: offset } }
      expect bench.move(bench.ann(), placement).status() == 201
      if move % 16 == 15 { wait(day) }
    }

    expect bench.shown().text_at("ending") == "frame_full"
  })
}

test "of two moves sent at once on one turn, one is laid" with scenarios {
  with_server(() => {
    bench = start_bench(three_by_three(tray: 2))
    statuses = simulate(
      only: [],
      () => tasks.map_index(2, i => bench.move(bench.ann(), white("star", 2 * i, 0)).status()),
    )
    expect statuses.sorted() == [201, 409] and bench.shown().int_at("tiles.size") == 1
  })
}

test "moves and a leave that are sent at once all take effect" with scenarios {
  set_time_limit(120s)
  with_server(() => {
    cy = sign_up("cy")
    bench = start_bench(three_by_three(tray: 2))
    alone = Bench.start(cy, three_by_three(tray: 2), [cy])
    statuses = simulate(only: [], () => tasks.map_index(4, i => match i {
      0 => bench.move(bench.ann(), white("star", 0, 0)).status()
      1 => bench.leave(bench.bo()).status()
      else =>
        alone.move(cy.with_header("idempotency-key", "{i}"), white("star", 2 * (i - 2), 0)).status()
    }))

    expect statuses == [201, 204, 201, 201] and alone.shown().int_at("tiles.size") == 2
    shown = bench.shown()
    expect shown.int_at("tiles.size") == 1 and shown.int_at("turn") == 0
    expect shown.json_at("players.1.has_left") == "true"
  })
}

// This runs many times, each with a different fault: a crash, a power loss or a failing disk.
test "whatever fails, an acknowledged move is kept, and a retry scores its ring once"
    with scenarios {
  set_time_limit(5m)
  with_server(() => {
    bench = start_bench(three_by_three(tray: 9), seats: 1)
    for move in 0..8 { _ = bench.move(bench.ann(), nth_square(move)) }

    with_key = bench.ann().with_header("idempotency-key", "last")
    reply = simulate(() => bench.move(with_key, white("star", 2, 2)))
    if reply.end is :status(201) { expect bench.shown().int_at("tiles.size") == 9 }

    expect bench.move(with_key, white("star", 2, 2)).json_at("closed_rings") == "[4]"
    expect bench.shown().int_at("tiles.size") == 9 and bench.shown().int_at("players.0.score") == 1
  })
}
