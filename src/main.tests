// These tests run the real server on a simulated network, disk and clock.
import json
import tasks
import server/access_test { Customer }
import server/request_search
import server/scenarios { Reply, TestClient, anonymous, as_user, day, kill, start, wait }
import server/two_worlds
import ./design { Color, Cut, Design, Name, Piece }
import ./geometry/plane { Point }
import ./outline { Fit }
import ./placement { Placement }
import ./scenes/bench {
  Bench, EdgePlace, Outline, Swap, conflict, dead_hole, log_in, sign_up, start_bench,
}
import ./samples {
  nth_square, rosettes, three_by_three, all_blue, blue, blue_and_green, green, honey, plain_design,
  ring_around_tile_1, rosettes_json, stars_and_dominoes, stars_in_two_colors, white,
}
import ./geometry/shape { Shape, Side }
import ./geometry/shapes { at, notched, rectangle, stairs, triangle, written_out }
import ./geometry/surd { Surd }

fn with_server(scenario: fn()) { scenarios.run(main, scenario) }

test "a design is saved once for each idempotency key, even across a crash" with scenarios {
  with_server(() => {
    teacher = sign_up("teacher").with_header("idempotency-key", "k")
    id = teacher.post("/designs", rosettes_json).text_at("id")
    kill()
    start([])
    expect teacher.post("/designs", rosettes_json).text_at("id") == id
  })
}

test "a teacher lists, reads and deletes a design" with scenarios {
  with_server(() => {
    teacher = sign_up("teacher")
    id = teacher.post("/designs", rosettes_json).text_at("id")
    expect teacher.get("/designs").text_at("designs.0.name") == "Four rosettes"
    expect teacher.get("/designs/{id}").text_at("pieces.1.shape.sides.2.length") == "√2"
    expect teacher.delete("/designs/{id}").status() == 204
    expect teacher.get("/designs/{id}").status() == 404
  })
}

test "a design whose piece doesn't close is refused, with the reason" with scenarios {
  with_server(() => {
    reply = sign_up("teacher").post("/designs", rosettes_json.replace(`"repeat": 8`, `"repeat": 7`))
    expect reply.status() == 400 and reply.text_at("message") == "pieces[0] doesn't close"
  })
}

test "a design of sixteen pieces with 32 corners may be sent indented" with scenarios {
  with_server(() => {
    var design = plain_design(written_out(stairs(99)))
    design.pieces = List.filled_by(16, i => Piece {
      ..design.pieces[0],
      name: "stairs {i}",
      shape: written_out(stairs(1 + i)),
    })

    design.tray[0].piece = "stairs 0"
    body = json.pretty(json.encode(design), "    ")
    expect sign_up("teacher").post("/designs", body).status() == 201
  })
}

// Every list is as long as it may be, and so is every name, which `letter` fills out.
fn largest_design(letter: Str) -> Design {
  names = List.filled_by(16, i => Name(i.zero_pad(2) + letter.repeat(62 / letter.size)))
  step = Surd(1000, 1000)
  steps = List.filled_by(30, i => Side { length: step, angle: if i % 2 == 0 { 270 } else { 90 } })
  first = Placement { piece: names[0], color: names[0], at: at(10_000, 0) }
  Design {
    name: names[0],
    colors: names.map(name => Color { name, rgb: "#ffffff" }),
    keep_apart: names.flat_map(one => names.map(other => (one, other))),
    pieces: names.map(name => Piece {
      name,
      shape: written_out(stairs(1)),
      colors: names,
      is_star: true,
    }),
    frame: written_out(Shape { sides: steps + [Side { length: step, angle: 90 }], repeat: 4 }),
    tray: List.filled(16, first.cut()),
    first_tile: first,
  }
}

test "a design at every limit is saved whole, however its JSON is written" with scenarios {
  set_time_limit(120s)
  design = largest_design(each("a", "ز", "\u{1}"))  // JSON takes six bytes for the last.
  compact = json.encode(design)
  body = each(compact, json.pretty(compact, "    "), compact.replace("ز", `\u0632`))
  with_server(() => {
    teacher = sign_up("teacher")
    reply = teacher.post("/designs", body)
    expect reply.status() == 201
    expect json.decode<Design>(teacher.get("/designs/{reply.text_at("id")}").body) == design
  })
}

test "apprentices join by invitation, and only the teacher ends or deletes the game"
    with scenarios {
  with_server(() => {
    (teacher, ann, bo) = (sign_up("teacher"), sign_up("ann"), sign_up("bo"))
    bench = Bench.open(teacher, rosettes(), seats: 2)
    for part in ["", "/design", "/outline", "/picture"] {
      expect ann.get("{bench.game}{part}").status() == 404
    }

    expect ann.post("{bench.game}/join", `{"invitation":""}`).status() == 404
    expect bench.join(ann).text_at("status") == "waiting"
    expect bench.join(bo).text_at("status") == "playing"
    expect ann.get(bench.game).json_at("invitation") == "null"
    expect ann.get(bench.game).text_at("players.1.name") == "bo"
    expect bo.get("/games").int_at("games.0.your_seat") == 1
    expect bo.get("{bench.game}/design").text_at("name") == "Four rosettes"

    expect bench.end(ann).status() == 403 and ann.delete(bench.game).status() == 403
    expect bench.leave(ann).status() == 204 and bo.get(bench.game).int_at("turn") == 1
    expect bench.end(teacher).status() == 204
    expect bo.get(bench.game).text_at("ending") == "ended_by_teacher"
    expect teacher.delete(bench.game).status() == 204 and bo.get("/games").int_at("games.size") == 0
  })
}

test "when two apprentices want the last seat, one gets it" with scenarios {
  with_server(() => {
    bench = Bench.open(sign_up("teacher"), rosettes(), seats: 1)
    rivals = [sign_up("ann"), sign_up("bo")]
    statuses = simulate(only: [], () => tasks.map_index(2, i => bench.join(rivals[i]).status()))
    expect statuses.sorted() == [200, 409]
  })
}

test "the game goes on when a player deletes their account" with scenarios {
  with_server(() => {
    bench = Bench.open(sign_up("teacher"), rosettes(), seats: 2)
    (ann, bo) = (sign_up("ann"), sign_up("bo"))
    for player in [ann, bo] { _ = bench.join(player) }
    expect ann.delete("/me").status() == 204
    wait(5m)
    expect bo.get(bench.game).int_at("turn") == 1
      and bo.get(bench.game).json_at("players.0.name") == "null"
  })
}

test "two apprentices play a game to its end, across a crash" with scenarios {
  with_server(() => {
    players = [sign_up("ann"), sign_up("bo")]
    bench = Bench.start(players[0], three_by_three(), players)
    for move in 0..9 {
      reply = bench.move(players[move % 2], nth_square(move))
      expect reply.json_at("closed_rings") == if move == 8 { "[4]" } else { "[]" }
      if move == 4 {
        kill()
        start([])
      }

      wait(12h)
    }

    shown = players[1].get(bench.game)
    expect shown.text_at("ending") == "frame_full" and shown.json_at("winners") == "[0]"
    expect shown.int_at("players.0.score") == 1 and shown.int_at("tiles.4.ring_closed_by") == 0
    expect players[1].get("{bench.game}/outline").int_at("edge_count") == 0
  })
}

// Every piece is near all the others, so these moves take the most work. A scene counts CPU time
// in steps, and stops a change at a fifth of the pieces that the built server would.
test "a frame can be filled with pieces that are slow to tell apart" with scenarios {
  set_time_limit(5m)
  with_server(() => {
    count = 200
    first = white("stairs", 0, 0)
    design = plain_design(stairs(count), [("stairs", stairs(1))])
    bench = start_bench(Design { ..design, tray: List.filled(16, first.cut()) }, seats: 1)
    for move in 0..count {
      offset = Surd { root_halves: move }
      placement = Placement { ..first, at: Point { x: offset, y: offset } }
      expect bench.move(bench.ann(), placement).status() == 201
      if move % 16 == 15 { wait(day) }
    }

    expect bench.shown().text_at("ending") == "frame_full"
  })
}

test "a refused move says why, and costs neither the turn nor the piece" with scenarios {
  with_server(() => {
    bench = start_bench(three_by_three())
    expect bench.move(bench.bo(), white("star", 0, 0)).text_at("error") == "not_your_turn"
    expect bench.move(bench.ann(), white("star", 1, 1)).text_at("error") == "not_against_edge"
    expect bench.move(bench.ann(), white("star", 3, 0)).text_at("error") == "crosses_frame"
    expect bench.move(bench.ann(), white("star", 0, 0)).status() == 201
    expect bench.move(bench.bo(), white("star", 0, 0)).text_at("message")
      == "the piece would overlap tile 0"
    expect bench.pass(bench.bo()).int_at("turn") == 0

    wait(day - 1m)
    expect bench.move(bench.ann(), white("star", 1, 0)).text_at("error") == "being_cut"
    wait(1m)
    expect bench.move(bench.ann(), white("star", 1, 0)).status() == 201
  })
}

test "a starting piece can be laid after the clock is set back" with scenarios {
  with_server(() => {
    bench = start_bench(three_by_three(), seats: 1)
    scenarios.move_clock(each(-1h, -1s))
    expect bench.move(bench.ann(), white("star", 0, 0)).status() == 201
  })
}

test "a move can order another piece, and a pass can swap one" with scenarios {
  with_server(() => {
    bench = start_bench(three_by_three(), seats: 1)
    move = `{"piece":"star","color":"white","at":{"x":"0","y":"0"},"order":{"piece":"star","color":"red"}}`
    expect bench.ann().post("{bench.game}/moves", move).status() == 201
    expect bench.shown().text_at("players.0.tray.0.color") == "red"

    wait(day)
    swap =
      `{"swap":{"give":{"piece":"star","color":"red"},"order":{"piece":"star","color":"white"}}}`
    expect bench.ann().post("{bench.game}/passes", swap).status() == 200
    expect bench.shown().text_at("players.0.tray.0.color") == "white"
  })
}

test "the outline comes in pages, with the pieces that fit each edge" with scenarios {
  with_server(() => {
    bench = start_bench(three_by_three(), seats: 1)
    _ = bench.move(bench.ann(), white("star", 0, 0))
    first = bench.ann().get("{bench.game}/outline?limit=4")
    expect first.int_at("edge_count") == 6 and first.int_at("next") == 4
    expect first.json_at("edges.0.fits")
      == `[{"piece":"star","rotation":0,"at":{"x":"1","y":"0"},"colors":["white","red"]}]`

    second = bench.ann().get("{bench.game}/outline?from=4")
    expect second.int_at("edges.size") == 2 and second.json_at("next") == "null"
    expect bench.ann().get("{bench.game}/outline?from=99").int_at("edges.size") == 0
  })
}

// Of the petals that fit against tile 0, one whose first corner is in a notch of that star.
fn petal_in_a_notch(page: Outline) -> Fit? {
  star_edges = page.edges.filter(edge => edge.place.value.tile == 0)
  for edge in star_edges {
    EdgePlace { from, heading, .. } = edge.place.value
    leaves_notch = star_edges.any(
      it => it.place.value.to == from and it.place.value.heading == (heading + 315) % 360
    )
    for fit in edge.fits {
      if leaves_notch and fit.piece == "petal" and fit.at == from and fit.rotation == heading {
        return fit
      }
    }
  }

  none
}

test "eight petals close the ring around the teacher's star" with scenarios {
  with_server(() => {
    bench = start_bench(rosettes(), seats: 1)
    for petal in 0..8 {
      fit = petal_in_a_notch(bench.outline()) else panic("a petal fits")
      move = Placement { piece: "petal", color: "black", rotation: fit.rotation, at: fit.at }
      expect bench.move(bench.ann(), move).json_at("closed_rings")
        == if petal == 7 { "[0]" } else { "[]" }
      wait(day)
    }
  })
}

test "a first tile outside the frame is refused" with scenarios {
  with_server(() => {
    reply = sign_up("teacher").post("/designs", rosettes_json.replace("-1+0.5√2", "99"))
    expect reply.text_at("message") == "first_tile doesn't fit: the piece would cross the frame"
  })
}

test "a first tile that fills the frame is refused" with scenarios {
  with_server(() => {
    design = Design { ..plain_design(rectangle(1, 1)), first_tile: white("star", 0, 0) }
    reply = sign_up("teacher").post("/designs", json.encode(design))
    expect reply.status() == 400
    expect reply.text_at("message") == "first_tile fills the frame, so nobody could move"
  })
}

test "a listed fit can be laid, however large the terms of the first tile's place" with scenarios {
  with_server(() => {
    place = Point { x: Surd(1_000_000_000, -707_106_780), y: Surd(3) }  // That x is about 1.7.
    design = Design {
      ..plain_design(rectangle(9, 9)),
      first_tile: Placement { ..white("star", 0, 0), at: place },
    }

    bench = start_bench(design, seats: 1)
    east = bench.ann().get("{bench.game}/outline").json_at("edges.1.fits.0.at")
    expect east.contains("1000000001")
    move = "\{\"piece\":\"star\",\"color\":\"white\",\"at\":{east}}"
    expect bench.ann().post("{bench.game}/moves", move).status() == 201
  })
}

test "the picture shows each tile, and escapes the teacher's words" with scenarios {
  with_server(() => {
    bench = start_bench(Design { ..three_by_three(tray: 2), name: "<script>" }, seats: 1)
    _ = bench.move(bench.ann(), white("star", 0, 0))
    svg = bench.picture()
    expect svg.contains("160.00,640.00 320.00,640.00 320.00,480.00 160.00,480.00")
    expect svg.contains("&lt;script&gt;") and not svg.contains("<script>")
  })
}

test "of two moves sent at once on one turn, one is laid" with scenarios {
  with_server(() => {
    bench = start_bench(three_by_three(tray: 2))
    statuses = simulate(
      only: [],
      () => tasks.map_index(2, i => bench.move(bench.ann(), white("star", 2 * i, 0)).status()),
    )
    expect statuses.sorted() == [201, 409] and bench.shown().int_at("tiles.size") == 1
  })
}

test "moves and a leave that are sent at once all take effect" with scenarios {
  set_time_limit(120s)
  with_server(() => {
    cy = sign_up("cy")
    bench = start_bench(three_by_three(tray: 2))
    alone = Bench.start(cy, three_by_three(tray: 2), [cy])
    statuses = simulate(only: [], () => tasks.map_index(4, i => match i {
      0 => bench.move(bench.ann(), white("star", 0, 0)).status()
      1 => bench.leave(bench.bo()).status()
      else =>
        alone.move(cy.with_header("idempotency-key", "{i}"), white("star", 2 * (i - 2), 0)).status()
    }))

    expect statuses == [201, 204, 201, 201] and alone.shown().int_at("tiles.size") == 2
    shown = bench.shown()
    expect shown.int_at("tiles.size") == 1 and shown.int_at("turn") == 0
    expect shown.json_at("players.1.has_left") == "true"
  })
}

// This runs many times, each with a different fault: a crash, a power loss or a failing disk.
test "whatever fails, an acknowledged move is kept, and a retry scores its ring once"
    with scenarios {
  set_time_limit(5m)
  with_server(() => {
    bench = start_bench(three_by_three(tray: 9), seats: 1)
    for move in 0..8 { _ = bench.move(bench.ann(), nth_square(move)) }

    with_key = bench.ann().with_header("idempotency-key", "last")
    reply = simulate(() => bench.move(with_key, white("star", 2, 2)))
    if reply.end is :status(201) { expect bench.shown().int_at("tiles.size") == 9 }

    expect bench.move(with_key, white("star", 2, 2)).json_at("closed_rings") == "[4]"
    expect bench.shown().int_at("tiles.size") == 9 and bench.shown().int_at("players.0.score") == 1
  })
}

// The outline shows no text but the names of pieces, so one of those is the customer's.
fn personalized(take design: Design, name: Str) -> Design {
  design.pieces.push(Piece { ..design.pieces[1], name: "{name}'s domino" })
  Design { ..design, name }
}

// This game has had a move, a preview and a swap.
fn set_up_moves(owner: TestClient, name: Str) {
  var design = plain_design(rectangle(3, 3), [("{name}'s domino", rectangle(2, 1))])
  design = Design {
    ..design,
    name,
    tray: design.tray + design.tray,
    first_tile: white("star", 3, 2, rotation: 90),
  }

  bench = Bench.start(owner, design, [owner])
  _ = bench.move(owner, white("star", 0, 0))
  move = `{"piece":"star","color":"white","rotation":0,"at":{"x":"1","y":"0"},"order":{"piece":"star","color":"red"}}`
  _ = owner.post("{bench.game}/previews", move)
  _ = bench.pass(owner, Swap { give: design.tray[0], order: Cut { piece: "star", color: "red" } })
}

// This one has had a lift, and is left with another to make.
fn set_up_lifts(owner: TestClient, name: Str) {
  bench = Bench.start(owner, personalized(stars_and_dominoes(), name), [owner])
  for placement in [honey("star", 0, 0), blue("domino", 2, 0)] { _ = bench.move(owner, placement) }
  _ = bench.lift(owner, 2)
  _ = bench.move(owner, blue("domino", 2, 0))
}

// This one has had an exchange, and its scored star is left to be exchanged.
fn set_up_exchanges(owner: TestClient, name: Str) {
  bench = Bench.start(owner, personalized(stars_in_two_colors(), name), [owner])
  for placement in ring_around_tile_1() { _ = bench.move(owner, placement) }
  _ = bench.exchange(owner, 1, "green", Cut { piece: "star", color: "honey" })
}

fn set_up_customer(name: Str) -> Customer {
  (owner, spare) = (sign_up(name), log_in(name))
  set_up_moves(owner, name)
  _ = owner.post("/designs", rosettes_json.replace("Four", name))
  set_up_lifts(owner, name)
  set_up_exchanges(owner, name)
  Customer { people: [owner], leavers: [(spare, spare.new_request("POST", "/logout", ""))] }
}

// This fails if one customer can see or change another's data.
test "each route keeps customers apart" with scenarios {
  set_time_limit(5m)

  // An invitation is meant to work for whoever has it.
  access_test.run(with_server, set_up_customer, [
    :shared_input("POST /games/:id/join", "invitation"),
  ])
}

test "a stranger can't tell that a game exists" with scenarios {
  set_time_limit(5m)

  // The made-up join would use the real invitation, which is meant to work. So the scene sends its
  // own, with the invitation to another game.
  two_worlds.run(
    with_server,
    worlds => {
      (ann, cy) = (sign_up("ann"), sign_up("cy"))
      own = Bench.open(cy, three_by_three(tray: 2), seats: 2)
      hidden = worlds.secretly(owner: ann, outsiders: [cy, anonymous()], () => {
        bench = Bench.start(ann, three_by_three(), [ann])
        expect bench.move(ann, white("star", 0, 0)).status() == 201
        ann.get(bench.game)
      })

      guessed = Bench { ..own, game: "/games/{hidden.text_at("id")}" }
      for outsider in [cy, anonymous()] {
        _ = guessed.join(outsider)
        _ = guessed.pass(outsider)
        _ = guessed.preview(outsider, white("star", 1, 0))
        _ = guessed.lift(outsider, 0)
        _ = guessed.exchange(outsider, 0, "red")
        _ = guessed.leave(outsider)
      }

      worlds.also_get(["/games?limit=1"])
    },
    except: ["POST /games/:id/join"],
  )
}

test "nothing that a player is sent has the invitation in it" with scenarios {
  with_server(() => {
    (teacher, ann) = (sign_up("teacher"), sign_up("ann"))
    bench = Bench.open(teacher, three_by_three(tray: 2), seats: 1)
    code = teacher.get(bench.game).text_at("invitation")
    expect bench.invitation == code and code.size == 36

    replies = [
      ann.post("{bench.game}/join", `{"invitation":"wrong"}`),
      bench.join(ann),
      bench.join(ann),
      bench.move(ann, white("star", 0, 0)),
      bench.move(ann, white("star", 0, 0)),
      bench.pass(ann),
      bench.lift(ann, 0),
      bench.exchange(ann, 0, "red"),
      ann.get("/games"),
      ann.get(bench.game),
      ann.get("{bench.game}/design"),
      ann.get("{bench.game}/outline"),
      ann.get("{bench.game}/picture"),
      bench.preview(ann, white("star", 1, 0)),
      bench.end(ann),
      ann.delete(bench.game),
      bench.leave(ann),
    ]

    expect replies.map(reply => reply.status())
      == [404, 200, 409, 201, 409, 200, 409, 409, 200, 200, 200, 200, 200, 200, 403, 403, 204]
    expect not replies.any(reply => reply.contains(code))
    expect teacher.get(bench.game).text_at("invitation") == code
  })
}

test "an invitation opens only its own game, and giving up a seat gives up the view"
    with scenarios {
  with_server(() => {
    (teacher, ann) = (sign_up("teacher"), sign_up("ann"))
    bench = Bench.open(teacher, rosettes(), seats: 2)
    other = Bench.open(teacher, rosettes(), seats: 2)
    expect Bench { ..other, invitation: bench.invitation }.join(ann).status() == 404
    expect bench.join(ann).status() == 200
    expect ann.get("{bench.game}/outline").status() == 200

    expect bench.leave(ann).status() == 204
    expect ann.get("{bench.game}/outline").status() == 404
      and ann.get("/games").int_at("games.size") == 0
  })
}

// This sends thousands of generated requests, and fails if one breaks a rule in state.stet, causes
// a panic or gets a 500.
test "no sequence of requests breaks a rule" (seed: request_search.Seed) with scenarios {
  set_time_limit(5m)
  request_search.run(with_server, seed, set_up_customer)
}

test "an old session needs the password to delete the account" with scenarios {
  with_server(() => {
    ann = sign_up("ann")
    wait(day)
    expect ann.delete("/me").status() == 403
    expect ann.call("DELETE", "/me", `{"password":"ann password"}`).status() == 204
  })
}

test "an edge is dead if no piece of the design fits it, whatever the trays hold" with scenarios {
  with_server(() => {
    bench = start_bench(Design {
      ..stars_and_dominoes(),
      tray: [honey("star", 0, 0).cut(), blue("domino", 0, 0).cut()],
    })

    _ = bench.lay([honey("star", 0, 0)])
    expect bench.outline().edges.size == 10 and bench.dead_edges().is_empty()
    _ = bench.lay([blue("domino", 2, 0)])
    expect bench.outline().edges.size == 12 and bench.dead_edges() == dead_hole
  })
}

test "a preview warns anyone in the game of dead edges, and changes nothing" with scenarios {
  with_server(() => {
    bench = start_bench()
    _ = bench.lay([honey("star", 0, 0)])
    before = (bench.shown().body, bench.outline())
    tried = bench.preview(bench.ann(), blue("domino", 2, 0))
    expect tried.status() == 200 and tried.json_at("closed_rings") == "[]"
    expect tried.json_at("dead_edges") == json.encode(dead_hole)
    expect bench.preview(bench.teacher, blue("domino", 2, 0)).body == tried.body
    expect bench.preview(sign_up("cy"), blue("domino", 2, 0)).status() == 404

    expect conflict(bench.preview(bench.ann(), honey("star", 2, 1))) == "colors_clash"
    expect conflict(bench.preview(bench.ann(), honey("domino", 2, 0))) == "not_offered"
    expect (bench.shown().body, bench.outline()) == before

    _ = bench.lay([blue("domino", 2, 0)])
    expect bench.picture() == tried.text_at("picture")
  })
}

test "a preview leaves out edges that are dead already, and shows the ring that it would close"
    with scenarios {
  with_server(() => {
    bench = start_bench()
    _ = bench.lay([blue("domino", 2, 1), honey("star", 2, 0)])
    expect bench.dead_edges().size == 4 and bench.dead_edges().count(edge => edge.tile == 2) == 1
    expect bench.preview(bench.ann(), honey("star", 2, 2)).json_at("dead_edges") == "[]"

    _ = bench.lay([honey("star", 2, 2), blue("domino", 0, 0), blue("domino", 1, 1, 90)])
    tried = bench.preview(bench.ann(), blue("domino", 2, 2, 90))
    expect tried.json_at("closed_rings") == "[0]"
    expect bench.lay([blue("domino", 2, 2, 90)]).json_at("closed_rings") == "[0]"
    expect bench.picture() == tried.text_at("picture")
    expect bench.preview(bench.ann(), blue("domino", 2, 3)).json_at("closed_rings") == "[]"
  })
}

test "a preview ignores the trays and any order, but needs a game in play" with scenarios {
  with_server(() => {
    (teacher, ann) = (sign_up("teacher"), sign_up("ann"))
    design = Design { ..stars_and_dominoes(), tray: [honey("star", 0, 0).cut()] }
    bench = Bench.open(teacher, design, seats: 1)
    order = each(`{"piece":"vase","color":"gold"}`, "null", "7")
    move = `{"piece":"domino","color":"blue","at":{"x":"0","y":"0"},"order":` + order + "}"
    expect conflict(teacher.post("{bench.game}/previews", move)) == "not_started"
    _ = bench.join(ann)
    expect ann.post("{bench.game}/previews", move).status() == 200
    expect ann.post("{bench.game}/previews", move.replace("order", "rotaton")).status() == 400
    _ = bench.end(teacher)
    expect conflict(ann.post("{bench.game}/previews", move)) == "game_over"
  })
}

test "a lift takes a turn, and leaves the board as if the piece had never been laid"
    with scenarios {
  with_server(() => {
    bench = start_bench()
    _ = bench.lay([honey("star", 0, 0)])
    unspoiled = bench.outline()
    expect unspoiled.version == 2
    _ = bench.lay([blue("domino", 2, 0)])
    before = bench.shown()
    expect bench.lift(sign_up("cy"), 2).status() == 404
    expect conflict(bench.lift(bench.teacher, 2)) == "not_playing"
    expect conflict(bench.lift(bench.bo(), 2)) == "not_your_turn"
    expect conflict(bench.lift(bench.ann(), 0)) == "tile_set"
    for tile in [9, -1] {
      expect conflict(bench.lift(bench.ann(), tile)) == "no_such_tile"
    }

    expect bench.shown().body == before.body

    lifted = bench.lift(bench.ann(), 2)
    expect lifted.status() == 200 and lifted.int_at("turn") == 1
    after = bench.shown()
    expect after.int_at("tiles.2.laid_by") == 1 and after.int_at("tiles.2.lifted_by") == 0
    expect after.json_at("tiles.1.lifted_by") == "null"
    expect after.json_at("players") == before.json_at("players")
    expect bench.outline() == Outline { version: 4, tile_count: 2, edges: unspoiled.edges }
    expect conflict(bench.lift(bench.bo(), 2)) == "no_such_tile"
    expect conflict(bench.lift(bench.bo(), 1)) == "no_dead_edge"
  })
}

test "a mended ring scores, and a lifted tile's number isn't used again" with scenarios {
  with_server(() => {
    bench = start_bench()
    _ = bench.lay([honey("star", 0, 0), blue("domino", 2, 0)])
    expect bench.lift(bench.ann(), 2).status() == 200
    kill()
    start([])
    expect bench.lay([blue("domino", 1, 0)]).int_at("tile") == 3
    expect bench.preview(bench.ann(), blue("domino", 2, 0)).text_at("message")
      == "the piece would overlap tile 3"
    expect bench.outline().edges[0].place.value.tile == 3
    svg = bench.picture()
    expect svg.contains(">3</text>")
      and svg.contains("<title>3: blue domino")
      and not svg.contains(">2")

    _ = bench.lay([blue("domino", 3, 1, 90), blue("domino", 2, 2, 90)])
    expect bench.preview(bench.ann(), blue("domino", 1, 1, 90)).json_at("closed_rings") == "[0]"
    last = bench.lay([blue("domino", 1, 1, 90)])
    expect last.int_at("tile") == 6 and last.json_at("closed_rings") == "[0]"
    expect bench.shown().int_at("players.0.score") == 1
  })
}

test "a scored ring is set, and a lift lets the frame be filled" with scenarios {
  with_server(() => {
    bench = start_bench()
    closing = bench.lay([
      blue("domino", 0, 0),
      blue("domino", 3, 0, 90),
      blue("domino", 3, 3, 180),
      blue("domino", 0, 3, 270),
    ])
    expect closing.json_at("closed_rings") == "[0]"
    expect bench.lay([honey("star", 3, 1)]).int_at("tile") == 5
    expect bench.dead_edges().map(edge => edge.tile) == [some(5), some(2), none, none]
    expect conflict(bench.lift(bench.bo(), 2)) == "tile_set"
    expect bench.lift(bench.bo(), 5).status() == 200

    _ = bench.lay([
      blue("domino", 4, 0, 90),
      blue("domino", 4, 2, 90),
      blue("domino", 0, 3),
      honey("star", 2, 3),
    ])
    shown = bench.shown()
    expect shown.text_at("ending") == "frame_full" and shown.json_at("winners") == "[1]"
    expect shown.int_at("tiles.size") == 10
  })
}

test "a tile that touches a scored star only at a point is set" with scenarios {
  with_server(() => {
    bench = start_bench()
    moves = [
      blue("domino", 2, 1),
      honey("star", 2, 0),
      honey("star", 2, 2),
      blue("domino", 0, 0),
      blue("domino", 1, 1, 90),
      blue("domino", 2, 2, 90),
    ]
    expect bench.lay(moves).json_at("closed_rings") == "[0]"
    expect conflict(bench.lift(bench.ann(), 2)) == "tile_set"
  })
}

test "a lifted star never scores" with scenarios {
  with_server(() => {
    bench = start_bench()
    _ = bench.lay([blue("domino", 2, 1), honey("star", 2, 2), blue("domino", 2, 3)])
    expect bench.lift(bench.bo(), 2).status() == 200
    for move in [
      blue("domino", 2, 2),
      blue("domino", 2, 2, 90),
      blue("domino", 1, 1, 90),
      blue("domino", 0, 0),
    ] {
      expect bench.lay([move]).json_at("closed_rings") == "[]"
    }

    last = bench.lay([blue("domino", 2, 0)])
    expect last.int_at("tile") == 8 and last.json_at("closed_rings") == "[0]"
    expect bench.shown().int_at("tiles.0.ring_closed_by") == 0
    expect bench.shown().json_at("tiles.2.ring_closed_by") == "null"
  })
}

test "a lift starts the count of passes afresh" with scenarios {
  with_server(() => {
    bench = start_bench()
    _ = bench.lay([honey("star", 0, 0), blue("domino", 2, 0)])
    for _ in 0..3 { expect bench.pass(bench.mover()).status() == 200 }
    expect bench.lift(bench.bo(), 2).status() == 200
    for _ in 0..3 {
      expect bench.pass(bench.mover()).text_at("status") == "playing"
    }

    expect bench.pass(bench.bo()).status() == 200
    expect bench.shown().text_at("ending") == "all_passed"
    expect conflict(bench.lift(bench.ann(), 1)) == "game_over"
    expect conflict(bench.preview(bench.ann(), blue("domino", 1, 0))) == "game_over"
  })
}

test "of two lifts and a move sent at once on one turn, one is taken" with scenarios {
  set_time_limit(120s)
  with_server(() => {
    bench = start_bench()
    _ = bench.lay([honey("star", 0, 0), blue("domino", 2, 0)])
    statuses = simulate(only: [], () => tasks.map_index(4, i => match i {
      0 => bench.preview(bench.bo(), blue("domino", 0, 3)).status()
      1 | 2 => bench.lift(bench.ann(), i).status()
      else => bench.move(bench.ann(), blue("domino", 2, 3)).status()
    }))

    expect statuses[0] == 200 and statuses.count(status => status == 409) == 2
    expect bench.outline().version == 4 and bench.shown().int_at("turn") == 1
    for tile in [1, 2] {
      expect bench.shown().json_at("tiles.{tile}.lifted_by")
        == if statuses[tile] == 200 { "0" } else { "null" }
    }
  })
}

test "whatever fails, an acknowledged lift is kept, and a retry gets its reply" with scenarios {
  set_time_limit(5m)
  with_server(() => {
    bench = start_bench()
    _ = bench.lay([honey("star", 0, 0), blue("domino", 2, 0)])
    with_key = bench.ann().with_header("idempotency-key", "lift")
    reply = simulate(() => bench.lift(with_key, 2))
    if reply.end is :status(200) { expect bench.outline().version == 4 }

    expect bench.lift(with_key, 2).int_at("turn") == 1
    _ = bench.lay([blue("domino", 2, 0)])
    expect bench.lift(with_key, 2).int_at("turn") == 1
    expect bench.outline().version == 5 and bench.shown().int_at("turn") == 0
  })
}

data Held is json.Json { piece: Text, color: Text, ready_at: Moment }

// The names of Ann's pieces that are ready, or of those being cut, in alphabetical order.
fn Bench.anns_pieces(self, are_ready: Bool) -> List<Text> {
  now = Clock.now()
  json.decode<List<Held>>(@shown().json_at("players.0.tray"))
    .filter(held => (held.ready_at <= now) == are_ready)
    .map(held => "{held.color} {held.piece}")
    .sorted()
}

// Neither color of domino now fits at (3, 0) 90, and it's Ann's turn.
fn start_patchy_bench() -> Bench {
  bench = start_bench(blue_and_green())
  _ = bench.lay([blue("domino", 0, 0), green("domino", 3, 3, 180)])
  bench
}

test "an exchange takes a turn and a piece, and changes only a tile's color and number"
    with scenarios {
  with_server(() => {
    bench = start_patchy_bench()
    for move in [blue("domino", 3, 0, 90), green("domino", 3, 0, 90)] {
      expect conflict(bench.move(bench.ann(), move)) == "colors_clash"
    }

    expect conflict(bench.lift(bench.ann(), 1)) == "no_dead_edge"
    before = bench.outline()

    reply = bench.exchange(bench.ann(), 1, "green")
    expect reply.status() == 201 and reply.int_at("tile") == 3 and reply.int_at("game.turn") == 1
    expect reply.json_at("closed_rings") == "[]" and reply.int_at("score") == 0
    shown = bench.shown()
    expect json.decode<Placement>(shown.json_at("tiles.1")) == blue("domino", 0, 0)
    expect json.decode<Placement>(shown.json_at("tiles.3")) == green("domino", 0, 0)
    expect shown.int_at("tiles.1.lifted_by") == 0 and shown.int_at("tiles.3.laid_by") == 0
    for are_ready in [true, false] {
      expect bench.anns_pieces(are_ready) == ["blue domino", "green domino"]
    }

    after = bench.outline()
    expect after.tile_count == 3 and after.version == 5
    expect before.edges.size == 12 and after.edges.size == 12
    for edge in before.edges {
      place = edge.place.value
      tile = if place.tile == 1 { some(3) } else { place.tile }
      expect after.edge(place.from, place.to).place.value == EdgePlace { ..place, tile }
    }

    svg = bench.picture()
    expect [0, 1, 2, 3].filter(number => svg.contains(">{number}</text>")) == [0, 2, 3]
    expect svg.contains("<title>3: green domino")
  })
}

test "a refused exchange says why, and changes nothing" with scenarios {
  with_server(() => {
    bench = start_patchy_bench()
    expect bench.exchange(bench.ann(), 1, "green").status() == 201
    before = (bench.shown().body, bench.outline())
    expect conflict(bench.exchange(bench.ann(), 3, "blue")) == "not_your_turn"
    expect bench.exchange(sign_up("cy"), 3, "blue").status() == 404
    expect conflict(bench.exchange(bench.teacher, 3, "blue")) == "not_playing"
    for tile in [1, 9, -1] {
      expect conflict(bench.exchange(bench.bo(), tile, "blue")) == "no_such_tile"
    }

    for tile in [0, 3] {
      expect conflict(bench.exchange(bench.bo(), tile, "blue")) == "not_your_tile"
    }

    expect conflict(bench.exchange(bench.bo(), 2, "green")) == "same_color"
    expect conflict(bench.exchange(bench.bo(), 2, "honey")) == "not_in_tray"
    blue_star = Cut { piece: "star", color: "blue" }
    expect conflict(bench.exchange(bench.bo(), 2, "blue", blue_star)) == "order_not_offered"
    expect (bench.shown().body, bench.outline()) == before
  })
}

test "after a restart, an exchange isn't repeated, and its new color counts" with scenarios {
  with_server(() => {
    bench = start_patchy_bench()
    with_key = bench.ann().with_header("idempotency-key", "exchange")
    first = bench.exchange(with_key, 1, "green")
    kill()
    start([])
    again = bench.exchange(with_key, 1, "green")
    expect again.status() == 201 and again.body == first.body
    expect bench.shown().int_at("tiles.size") == 4

    expect bench.lay([blue("domino", 3, 0, 90)]).int_at("tile") == 4
    before = bench.shown().body
    clash = bench.exchange(bench.ann(), 3, "blue")
    expect conflict(clash) == "colors_clash" and bench.shown().body == before
    expect clash.text_at("message") == "that color may not border tile 4's"
    closing = bench.lay([blue("domino", 0, 3, 270)])
    expect closing.int_at("tile") == 5 and bench.shown().int_at("players.0.score") == 1
  })
}

test "each exchange takes a piece from the tray" with scenarios {
  with_server(() => {
    bench = start_bench(blue_and_green(), seats: 1)
    _ = bench.lay([blue("domino", 0, 0)])
    expect bench.exchange(bench.ann(), 1, "green").status() == 201
    expect bench.exchange(bench.ann(), 2, "blue").status() == 201
    expect bench.exchange(bench.ann(), 3, "green", honey("star", 0, 0).cut()).status() == 201
    expect conflict(bench.exchange(bench.ann(), 4, "blue")) == "being_cut"
    expect bench.anns_pieces(are_ready: false)
      == ["blue domino", "blue domino", "green domino", "honey star"]
    expect bench.outline().tile_count == 2 and bench.outline().version == 8
  })
}

test "an exchange starts the count of passes afresh" with scenarios {
  with_server(() => {
    bench = start_bench(blue_and_green())
    _ = bench.lay([blue("domino", 0, 0)])
    for _ in 0..3 { expect bench.pass(bench.mover()).status() == 200 }
    expect bench.exchange(bench.ann(), 1, "green").status() == 201
    for _ in 0..3 {
      expect bench.pass(bench.mover()).text_at("status") == "playing"
    }

    expect bench.pass(bench.ann()).status() == 200
    expect bench.shown().text_at("ending") == "all_passed"
    expect conflict(bench.exchange(bench.ann(), 2, "blue")) == "game_over"
  })
}

test "a tile that touches nothing can be exchanged" with scenarios {
  with_server(() => {
    var design = Design { ..blue_and_green(), frame: rectangle(6, 6) }
    design.keep_apart.push(("honey", "blue"))
    bench = start_bench(design, seats: 1)
    _ = bench.lay([green("domino", 2, 1), blue("domino", 4, 2, 90)])
    expect bench.lift(bench.ann(), 1).status() == 200
    reply = bench.exchange(bench.ann(), 2, "green")
    expect reply.status() == 201 and reply.int_at("tile") == 3
  })
}

test "an exchanged star's ring stays with whoever closed it, and is shown on the new star"
    with scenarios {
  with_server(() => {
    bench = start_bench(stars_in_two_colors())
    expect bench.lay(ring_around_tile_1()).json_at("closed_rings") == "[1]"
    reply = bench.exchange(bench.bo(), 1, "green")
    expect reply.json_at("closed_rings") == "[]" and reply.int_at("score") == 0
    kill()
    start([])
    expect bench.picture().count("stroke='#b3261e'") == 1
    expect bench.preview(bench.ann(), honey("star", 3, 1)).json_at("closed_rings") == "[]"
    expect bench.lay([honey("star", 3, 1)]).json_at("closed_rings") == "[]"

    shown = bench.shown()
    expect shown.int_at("players.0.score") == 1 and shown.int_at("players.1.score") == 0
    expect shown.int_at("tiles.5.ring_closed_by") == 0
    expect shown.json_at("tiles.1.ring_closed_by") == "null"
  })
}

test "of two exchanges and a lift of one tile that are sent at once, one is taken" with scenarios {
  set_time_limit(120s)
  with_server(() => {
    var design = blue_and_green()
    design.keep_apart.push(("honey", "honey"))
    bench = start_bench(design, seats: 1)  // So it's always Ann's turn.
    _ = bench.lay([blue("domino", 1, 0, 90), blue("domino", 2, 0)])
    replies = simulate(only: [], () => tasks.map_index(3, i => {
      if i == 0 { bench.lift(bench.ann(), 2) } else { bench.exchange(bench.ann(), 2, "green") }
    }))

    refused = replies.filter(reply => reply.status() >= 300)
    expect refused.map(conflict) == ["no_such_tile", "no_such_tile"]
    exchanges = if replies[0].status() == 200 { 0 } else { 1 }
    expect bench.outline().version == 4 + exchanges
    expect bench.anns_pieces(are_ready: false).size == 2 + exchanges
  })
}

test "whatever fails, an exchange is saved whole or not at all, and a retry makes it once"
    with scenarios {
  set_time_limit(5m)
  with_server(() => {
    bench = start_patchy_bench()
    before = bench.shown().body
    with_key = bench.ann().with_header("idempotency-key", "exchange")
    reply = simulate(() => bench.exchange(with_key, 1, "green"))
    between = bench.shown().body

    expect bench.exchange(with_key, 1, "green").int_at("tile") == 3
    expect bench.outline().version == 5
    expect bench.anns_pieces(are_ready: true) == ["blue domino", "green domino"]
    expect between == bench.shown().body or (between == before and reply.end is not :status(201))
  })
}

fn blue_fit(piece: Str, x: Int, y: Int) -> Fit {
  Fit { piece, rotation: 0, at: at(x, y), colors: ["blue"] }
}

test "an edge isn't dead if a piece would cover it, and be flush with another" with scenarios {
  with_server(() => {
    bench = start_bench(all_blue(rectangle(3, 4), [("bar", rectangle(3, 1))]))
    _ = bench.lay([blue("bar", 1, 0, 90)])
    expect bench.preview(bench.bo(), blue("bar", 2, 0, 90)).json_at("dead_edges") == "[]"
    _ = bench.lay([blue("bar", 2, 0, 90), blue("bar", 3, 0, 90)])
    shown = bench.outline()
    expect shown.edges.size == 6 and shown.edge(at(1, 3), at(2, 3)).place.value.tile == 1
    for edge in shown.edges {
      expect not edge.dead and edge.fits == [blue_fit("bar", 0, 3)]
    }

    expect not bench.picture().contains("#9b1fff")
    expect conflict(bench.lift(bench.bo(), 1)) == "no_dead_edge"
    _ = bench.lay([blue("bar", 0, 3)])
    expect bench.shown().text_at("ending") == "frame_full"
  })
}

fn point(x: Str, y: Str) -> Point {
  Point { x: Surd.read(x) else panic("x is exact"), y: Surd.read(y) else panic("y is exact") }
}

test "on the sample, only a petal with an edge that no move covers can be lifted" with scenarios {
  with_server(() => {
    bench = start_bench(samples.rosettes())
    first = Placement { piece: "petal", color: "black", at: point("1+2√2", "2+√2") }
    second = Placement { ..first, rotation: 225, at: point("4+3.5√2", "1+0.5√2") }
    third = Placement { ..first, color: "green", rotation: 270, at: point("1+2.5√2", "4+1.5√2") }
    corner = point("1+2.5√2", "3+1.5√2")
    dead: List<EdgePlace> = [EdgePlace { from: corner, to: third.at, heading: 90, tile: 3 }]

    _ = bench.lay([first, second])
    expect bench.preview(bench.ann(), third).json_at("dead_edges") == json.encode(dead)
    _ = bench.lay([third])
    expect bench.outline().edges.size == 47 and bench.dead_edges() == dead

    spanned = bench.outline().edge(point("1+1.5√2", "3+1.5√2"), corner)
    colors: List<Name> = ["green", "blue", "black"]
    expect spanned.place.value.tile == 1
    expect spanned.fits
      == [Fit { piece: "petal", rotation: 180, at: point("2√2", "4+2√2"), colors }]
    expect conflict(bench.lift(bench.bo(), 1)) == "no_dead_edge"
    expect bench.lift(bench.bo(), 3).status() == 200
  })
}

test "an edge lists each move that covers part of it, and none that only touches an end"
    with scenarios {
  with_server(() => {
    bench = start_bench(all_blue(rectangle(3, 4), [
      ("bar", rectangle(3, 1)),
      ("square", rectangle(1, 1)),
    ]))
    _ = bench.lay([blue("bar", 1, 0, 90), blue("bar", 2, 0, 90), blue("bar", 3, 0, 90)])
    expect bench.outline().edge(at(1, 3), at(2, 3)).fits.sorted_by(fit => fit.piece[..])
      == [blue_fit("bar", 0, 3), blue_fit("square", 1, 3)]

    top = bench.outline().edge(at(3, 4), at(0, 4)).fits
    expect top.size == 4 and top.has(blue_fit("bar", 0, 3))
    for x in 0..3 { expect top.has(blue_fit("square", x, 3)) }
  })
}

test "an edge that no move would cover is still dead" with scenarios {
  with_server(() => {
    bench = start_bench(all_blue(rectangle(4, 3), [("bar", rectangle(3, 1))]))
    _ = bench.lay([blue("bar", 0, 0), blue("bar", 1, 2)])
    shown = bench.outline()
    expect shown.edges.size == 8
    expect bench.dead_edges().map(edge => (edge.from, edge.to))
      == [(at(1, 2), at(1, 3)), (at(3, 1), at(3, 0)), (at(3, 0), at(4, 0)), (at(1, 3), at(0, 3))]
    for edge in [shown.edge(at(0, 1), at(3, 1)), shown.edge(at(4, 2), at(1, 2))] {
      expect edge.fits.sorted_by(fit => fit.at.x.halves)
        == [blue_fit("bar", 0, 1), blue_fit("bar", 1, 1)]
    }

    expect bench.lift(bench.ann(), 1).status() == 200
  })
}

test "a design is refused if a piece has a notch that nothing fills, star or not" with scenarios {
  with_server(() => {
    teacher = sign_up("teacher")
    alone = all_blue(rectangle(12, 12), [("notch", notched())])
    var second = all_blue(rectangle(12, 12), [("square", rectangle(1, 1)), ("notch", notched())])
    second.pieces[1].is_star = false
    for position, design in [alone, second] {
      reply = teacher.post("/designs", json.encode(design))
      expect reply.status() == 400 and reply.text_at("error") == "bad_design"
      expect reply.text_at("message").starts_with("pieces[{position}] (notch): ")
    }
  })
}

test "a sharp notch is accepted if a piece or the frame can fill it" with scenarios {
  with_server(() => {
    bench = start_bench(all_blue(notched(), [("notch", notched())]))
    _ = bench.lay([blue("notch", 0, 0)])
    expect bench.shown().text_at("ending") == "frame_full"

    with_triangle = all_blue(rectangle(12, 12), [("notch", notched()), ("half", triangle())])
    expect bench.teacher.post("/designs", json.encode(with_triangle)).status() == 201
  })
}

test "an edge lists the fits that are flush with it first, whatever the size of the page"
    with scenarios {
  with_server(() => {
    bench = start_bench(all_blue(rectangle(3, 4), [
      ("bar", rectangle(3, 1)),
      ("square", rectangle(1, 1)),
    ]))
    _ = bench.lay([blue("bar", 1, 0, 90), blue("bar", 2, 0, 90), blue("bar", 3, 0, 90)])
    whole = bench.outline()
    expect whole.edge(at(1, 3), at(2, 3)).fits == [blue_fit("square", 1, 3), blue_fit("bar", 0, 3)]
    expect whole.edge(at(3, 4), at(0, 4)).fits == [
      blue_fit("bar", 0, 3),
      blue_fit("square", 2, 3),
      blue_fit("square", 0, 3),
      blue_fit("square", 1, 3),
    ]

    pages = List.filled_by(6, i => bench.ann().get("{bench.game}/outline?limit=1&from={i}"))
    expect pages.map(page => page.json_at("next")) == ["1", "2", "3", "4", "5", "null"]
    expect pages.flat_map(page => json.decode<Outline>(page.body).edges) == whole.edges
  })
}

test "a fit leaves out a color that would clash farther along the piece" with scenarios {
  with_server(() => {
    bars = all_blue(rectangle(3, 4), [("bar", rectangle(3, 1))])
    bench = start_bench(samples.also_in_green(bars, keep_apart: [("green", "green")]))
    _ = bench.lay([blue("bar", 1, 0, 90), blue("bar", 2, 0, 90), green("bar", 3, 0, 90)])
    expect bench.outline().edge(at(1, 3), at(2, 3)).fits == [blue_fit("bar", 0, 3)]
    expect conflict(bench.preview(bench.bo(), green("bar", 0, 3))) == "colors_clash"

    tried = bench.preview(bench.bo(), blue("bar", 0, 3))
    expect tried.json_at("closed_rings") == "[]" and tried.json_at("dead_edges") == "[]"
    expect bench.shown().text_at("status") == "playing"
    expect bench.lay([blue("bar", 0, 3)]).int_at("game.your_seat") == 1
    expect bench.shown().text_at("ending") == "frame_full"
    expect bench.picture() == tried.text_at("picture")
  })
}

test "an exchange can leave a rival's tile with a dead edge, and so let it be lifted"
    with scenarios {
  with_server(() => {
    row = all_blue(rectangle(3, 1), [("square", rectangle(1, 1))])
    bench =
      start_bench(samples.also_in_green(row, keep_apart: [("blue", "blue"), ("green", "green")]))
    _ = bench.lay([blue("square", 0, 0), blue("square", 2, 0)])
    expect conflict(bench.lift(bench.ann(), 1)) == "no_dead_edge"
    expect bench.exchange(bench.ann(), 0, "green").int_at("tile") == 2
    expect bench.outline().edges.size == 4 and bench.dead_edges().size == 4
    expect bench.pass(bench.bo()).status() == 200
    expect bench.lift(bench.ann(), 1).status() == 200
  })
}

test "a swap that's refused doesn't count as a pass" with scenarios {
  with_server(() => {
    bench = start_bench(samples.one_blue_square(), seats: 1)
    offered = Cut { piece: "square", color: "blue" }
    unknown = Cut { piece: "square", color: "green" }
    before = bench.shown().body
    expect conflict(bench.pass(bench.ann(), Swap { give: unknown, order: offered }))
      == "not_in_tray"
    expect conflict(bench.pass(bench.ann(), Swap { give: offered, order: unknown }))
      == "order_not_offered"
    expect bench.shown().body == before

    expect bench.pass(bench.ann(), Swap { give: offered, order: offered }).status() == 200
    expect conflict(bench.pass(bench.ann(), Swap { give: offered, order: offered })) == "being_cut"
    expect bench.shown().text_at("status") == "playing"
    expect bench.pass(bench.ann()).status() == 200
    expect bench.shown().text_at("ending") == "all_passed"
  })
}

test "a teacher who plays can end the game while ahead, and wins it" with scenarios {
  with_server(() => {
    (ann, bo) = (sign_up("ann"), sign_up("bo"))
    design = all_blue(rectangle(4, 4), [("square", rectangle(1, 1))])
    bench = Bench.start(ann, design, [ann, bo])
    ninth = bench.lay(List.filled_by(9, i => blue("square", i % 3, i / 3)))
    expect ninth.int_at("game.your_seat") == 0 and ninth.json_at("closed_rings") == "[4]"
    expect bench.shown().json_at("winners") == "[]"

    expect bench.end(ann).status() == 204
    shown = bench.shown()
    expect shown.text_at("ending") == "ended_by_teacher" and shown.json_at("winners") == "[0]"
    expect conflict(bench.end(ann)) == "game_over"
  })
}

test "a teacher's games are each opened once, come in pages, and outlast their design"
    with scenarios {
  with_server(() => {
    teacher = sign_up("teacher")
    design = teacher.post("/designs", json.encode(samples.one_blue_square())).text_at("id")
    body = json.object().put("design", design).put("seats", 1).finish()
    keyed = List.filled_by(3, i => teacher.with_header("idempotency-key", "game-{i}"))
    opened = keyed.map(client => client.post("/games", body))
    ids = opened.map(reply => reply.text_at("id"))
    expect conflict(keyed[2].post("/games", body)) == "already_done"

    newest = teacher.get("/games?limit=2")
    expect newest.int_at("games.size") == 2
    expect newest.text_at("games.0.id") == ids[2] and newest.text_at("games.1.id") == ids[1]
    rest = teacher.get("/games?limit=2&from={newest.text_at("next")}")
    expect rest.int_at("games.size") == 1 and rest.text_at("games.0.id") == ids[0]
    expect rest.json_at("next") == "null"

    expect teacher.delete("/designs/{design}").status() == 204
    expect teacher.post("/games", body).status() == 404
    invitation = json.object().put("invitation", opened[0].text_at("invitation")).finish()
    expect teacher.post("/games/{ids[0]}/join", invitation).status() == 200
    expect teacher.post("/games/{ids[0]}/moves", json.encode(blue("square", 0, 0))).status() == 201
  })
}

test "a move and a preview read one body alike, but for the tray and the order" with scenarios {
  with_server(() => {
    bench = start_bench(samples.one_blue_square(), seats: 1)
    (moves, previews) = ("{bench.game}/moves", "{bench.game}/previews")
    body = `{"piece":"square","color":"blue","rotation":0,"at":{"x":"0","y":"0"}}`
    for (good, bad, code, field) in [
      (`"rotation":0`, `"rotation":30`, "bad_request", "rotation"),
      (`"x":"0"`, `"x":"0.707"`, "bad_request", "at.x"),
      (`"rotation":0`, `"extra":0`, "unknown_name", "extra"),
    ] {
      for route in [moves, previews] {
        reply = bench.ann().post(route, body.replace(good, bad))
        expect reply.status() == 400
        expect reply.text_at("error") == code and reply.text_at("field") == field
      }
    }

    vase = body.replace("square", "vase")
    expect conflict(bench.ann().post(moves, vase)) == "not_in_tray"
    expect conflict(bench.ann().post(previews, vase)) == "not_offered"

    odd_order = body.replace(`"rotation":0`, `"order":7`)
    expect bench.ann().post(moves, odd_order).status() == 400
    expect bench.ann().post(previews, odd_order).status() == 200
  })
}

test "the first piece with a notch is named, before a bad first tile and after a bad tray"
    with scenarios {
  with_server(() => {
    teacher = sign_up("teacher")
    var design = all_blue(rectangle(12, 12), [
      ("square", rectangle(1, 1)),
      ("one", notched()),
      ("two", notched()),
    ])

    notch = teacher.post("/designs", json.encode(design))
    expect notch.status() == 400 and notch.text_at("error") == "bad_design"
    expect notch.text_at("field") == "pieces[1] (one)"

    stray = Design { ..design, first_tile: blue("square", 50, 50) }
    same = teacher.post("/designs", json.encode(stray))
    expect same.status() == 400 and same.body == notch.body

    design.tray[0].color = "green"
    tray = teacher.post("/designs", json.encode(design))
    expect tray.status() == 400 and tray.text_at("error") == "bad_design"
    expect tray.text_at("message")
      == "the tray has a piece or a color that the design doesn't offer"
    expect not tray.body.contains(`"field"`)
  })
}
