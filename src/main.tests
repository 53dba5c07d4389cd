// Scenes run the real server on a simulated network, disk and clock. These ones try every route,
// and scenes/ has the rest, by subject.
import server/access_test { Customer }
import server/request_search
import server/scenarios { TestClient }
import ./design { Cut, Design, Piece }
import ./geometry/shapes { rectangle }
import ./samples {
  blue, honey, plain_design, ring_around_tile_1, rosettes_json, stars_and_dominoes,
  stars_in_two_colors, white,
}
import ./scenes/bench { Bench, Swap, log_in, sign_up }

pub fn with_server(scenario: fn()) { scenarios.run(main, scenario) }

// The outline shows no text but the names of pieces, so one of those is the customer's.
fn personalized(take design: Design, name: Str) -> Design {
  design.pieces.push(Piece { ..design.pieces[1], name: "{name}'s domino" })
  Design { ..design, name }
}

// This game has had a move, a preview and a swap.
fn set_up_moves(owner: TestClient, name: Str) {
  var design = plain_design(rectangle(3, 3), [("{name}'s domino", rectangle(2, 1))])
  design = Design {
    ..design,
    name,
    tray: design.tray + design.tray,
    first_tile: white("star", 3, 2, rotation: 90),
  }

  bench = Bench.start(owner, design, [owner])
  _ = bench.move(owner, white("star", 0, 0))
  move = `{"piece":"star","color":"white","rotation":0,"at":{"x":"1","y":"0"},"order":{"piece":"star","color":"red"}}`
  _ = owner.post("{bench.game}/previews", move)
  _ = bench.pass(owner, Swap { give: design.tray[0], order: Cut { piece: "star", color: "red" } })
}

// This one has had a lift, and is left with another to make.
fn set_up_lifts(owner: TestClient, name: Str) {
  bench = Bench.start(owner, personalized(stars_and_dominoes(), name), [owner])
  for placement in [honey("star", 0, 0), blue("domino", 2, 0)] { _ = bench.move(owner, placement) }
  _ = bench.lift(owner, 2)
  _ = bench.move(owner, blue("domino", 2, 0))
}

// This one has had an exchange, and its scored star is left to be exchanged.
fn set_up_exchanges(owner: TestClient, name: Str) {
  bench = Bench.start(owner, personalized(stars_in_two_colors(), name), [owner])
  for placement in ring_around_tile_1() { _ = bench.move(owner, placement) }
  _ = bench.exchange(owner, 1, "green", Cut { piece: "star", color: "honey" })
}

fn set_up_customer(name: Str) -> Customer {
  (owner, spare) = (sign_up(name), log_in(name))
  set_up_moves(owner, name)
  _ = owner.post("/designs", rosettes_json.replace("Four", name))
  set_up_lifts(owner, name)
  set_up_exchanges(owner, name)
  Customer { people: [owner], leavers: [(spare, spare.new_request("POST", "/logout", ""))] }
}

// This fails if one customer can see or change another's data.
test "each route keeps customers apart" with scenarios {
  set_time_limit(5m)

  // An invitation is meant to work for whoever has it.
  access_test.run(with_server, set_up_customer, [
    :shared_input("POST /games/:id/join", "invitation"),
  ])
}

// This sends thousands of generated requests, and fails if one breaks a rule in state.stet, causes
// a panic or gets a 500.
test "no sequence of requests breaks a rule" (seed: request_search.Seed) with scenarios {
  set_time_limit(5m)
  request_search.run(with_server, seed, set_up_customer)
}
