// Saving and refusing a teacher's designs.
import json
import server/scenarios { kill, start }
import ../design { Color, Design, Name, Piece }
import ../geometry/shape { Shape, Side }
import ../geometry/shapes { at, notched, rectangle, stairs, triangle, written_out }
import ../geometry/surd { Surd }
import ../main { with_server }
import ../placement { Placement }
import ../samples { all_blue, blue, plain_design, rosettes_json, white }
import ./bench { sign_up, start_bench }

// Every list is as long as it may be, and so is every name, which `letter` fills out.
fn largest_design(letter: Str) -> Design {
  names = List.filled_by(16, i => Name(i.zero_pad(2) + letter.repeat(62 / letter.size)))
  step = Surd(1000, 1000)
  steps = List.filled_by(30, i => Side { length: step, angle: if i % 2 == 0 { 270 } else { 90 } })
  first = Placement { piece: names[0], color: names[0], at: at(10_000, 0) }
  Design {
    name: names[0],
    colors: names.map(name => Color { name, rgb: "#ffffff" }),
    keep_apart: names.flat_map(one => names.map(other => (one, other))),
    pieces: names.map(name => Piece {
      name,
      shape: written_out(stairs(1)),
      colors: names,
      is_star: true,
    }),
    frame: written_out(Shape { sides: steps + [Side { length: step, angle: 90 }], repeat: 4 }),
    tray: List.filled(16, first.cut()),
    first_tile: first,
  }
}

test "a teacher lists, reads and deletes a design" with scenarios {
  with_server(() => {
    teacher = sign_up("teacher")
    id = teacher.post("/designs", rosettes_json).text_at("id")
    expect teacher.get("/designs").text_at("designs.0.name") == "Four rosettes"
    expect teacher.get("/designs/{id}").text_at("pieces.1.shape.sides.2.length") == "√2"
    expect teacher.delete("/designs/{id}").status() == 204
    expect teacher.get("/designs/{id}").status() == 404
  })
}

test "a design is saved once for each idempotency key, even across a crash" with scenarios {
  with_server(() => {
    teacher = sign_up("teacher").with_header("idempotency-key", "k")
    id = teacher.post("/designs", rosettes_json).text_at("id")
    kill()
    start([])
    expect teacher.post("/designs", rosettes_json).text_at("id") == id
  })
}

test "a design of sixteen pieces with 32 corners may be sent indented" with scenarios {
  with_server(() => {
    var design = plain_design(written_out(stairs(99)))
    design.pieces = List.filled_by(16, i => Piece {
      ..design.pieces[0],
      name: "stairs {i}",
      shape: written_out(stairs(1 + i)),
    })

    design.tray[0].piece = "stairs 0"
    body = json.pretty(json.encode(design), "    ")
    expect sign_up("teacher").post("/designs", body).status() == 201
  })
}

test "a design at every limit is saved whole, however its JSON is written" with scenarios {
  set_time_limit(120s)
  design = largest_design(each("a", "ز", "\u{1}"))  // JSON takes six bytes for the last.
  compact = json.encode(design)
  body = each(compact, json.pretty(compact, "    "), compact.replace("ز", `\u0632`))
  with_server(() => {
    teacher = sign_up("teacher")
    reply = teacher.post("/designs", body)
    expect reply.status() == 201
    expect json.decode<Design>(teacher.get("/designs/{reply.text_at("id")}").body) == design
  })
}

test "a design whose piece doesn't close is refused, with the reason" with scenarios {
  with_server(() => {
    reply = sign_up("teacher").post("/designs", rosettes_json.replace(`"repeat": 8`, `"repeat": 7`))
    expect reply.status() == 400 and reply.text_at("message") == "pieces[0] doesn't close"
  })
}

test "a first tile outside the frame is refused" with scenarios {
  with_server(() => {
    reply = sign_up("teacher").post("/designs", rosettes_json.replace("-1+0.5√2", "99"))
    expect reply.text_at("message") == "first_tile doesn't fit: the piece would cross the frame"
  })
}

test "a first tile that fills the frame is refused" with scenarios {
  with_server(() => {
    design = Design { ..plain_design(rectangle(1, 1)), first_tile: white("star", 0, 0) }
    reply = sign_up("teacher").post("/designs", json.encode(design))
    expect reply.status() == 400
    expect reply.text_at("message") == "first_tile fills the frame, so nobody could move"
  })
}

test "a design is refused if a piece has a notch that nothing fills, star or not" with scenarios {
  with_server(() => {
    teacher = sign_up("teacher")
    alone = all_blue(rectangle(12, 12), [("notch", notched())])
    var second = all_blue(rectangle(12, 12), [("square", rectangle(1, 1)), ("notch", notched())])
    second.pieces[1].is_star = false
    for position, design in [alone, second] {
      reply = teacher.post("/designs", json.encode(design))
      expect reply.status() == 400 and reply.text_at("error") == "bad_design"
      expect reply.text_at("message").starts_with("pieces[{position}] (notch): ")
    }
  })
}

test "a sharp notch is accepted if a piece or the frame can fill it" with scenarios {
  with_server(() => {
    bench = start_bench(all_blue(notched(), [("notch", notched())]))
    _ = bench.lay([blue("notch", 0, 0)])
    expect bench.shown().text_at("ending") == "frame_full"

    with_triangle = all_blue(rectangle(12, 12), [("notch", notched()), ("half", triangle())])
    expect bench.teacher.post("/designs", json.encode(with_triangle)).status() == 201
  })
}

test "the first piece with a notch is named, before a bad first tile and after a bad tray"
    with scenarios {
  with_server(() => {
    teacher = sign_up("teacher")
    var design = all_blue(rectangle(12, 12), [
      ("square", rectangle(1, 1)),
      ("one", notched()),
      ("two", notched()),
    ])

    notch = teacher.post("/designs", json.encode(design))
    expect notch.status() == 400 and notch.text_at("error") == "bad_design"
    expect notch.text_at("field") == "pieces[1] (one)"

    stray = Design { ..design, first_tile: blue("square", 50, 50) }
    same = teacher.post("/designs", json.encode(stray))
    expect same.status() == 400 and same.body == notch.body

    design.tray[0].color = "green"
    tray = teacher.post("/designs", json.encode(design))
    expect tray.status() == 400 and tray.text_at("error") == "bad_design"
    expect tray.text_at("message")
      == "the tray has a piece or a color that the design doesn't offer"
    expect not tray.body.contains(`"field"`)
  })
}
