// Previews and pictures.
import json
import server/scenarios
import ../design { Design }
import ../main { with_server }
import ../samples { blue, honey, one_blue_square, stars_and_dominoes, three_by_three, white }
import ./bench { Bench, conflict, dead_hole, sign_up, start_bench }

test "a preview warns anyone in the game of dead edges, and changes nothing" with scenarios {
  with_server(() => {
    bench = start_bench()
    _ = bench.lay([honey("star", 0, 0)])
    before = (bench.shown().body, bench.outline())
    tried = bench.preview(bench.ann(), blue("domino", 2, 0))
    expect tried.status() == 200 and tried.json_at("closed_rings") == "[]"
    expect tried.json_at("dead_edges") == json.encode(dead_hole)
    expect bench.preview(bench.teacher, blue("domino", 2, 0)).body == tried.body
    expect bench.preview(sign_up("cy"), blue("domino", 2, 0)).status() == 404

    expect conflict(bench.preview(bench.ann(), honey("star", 2, 1))) == "colors_clash"
    expect conflict(bench.preview(bench.ann(), honey("domino", 2, 0))) == "not_offered"
    expect (bench.shown().body, bench.outline()) == before

    _ = bench.lay([blue("domino", 2, 0)])
    expect bench.picture() == tried.text_at("picture")
  })
}

test "a preview leaves out edges that are dead already, and shows the ring that it would close"
    with scenarios {
  with_server(() => {
    bench = start_bench()
    _ = bench.lay([blue("domino", 2, 1), honey("star", 2, 0)])
    expect bench.dead_edges().size == 4 and bench.dead_edges().count(edge => edge.tile == 2) == 1
    expect bench.preview(bench.ann(), honey("star", 2, 2)).json_at("dead_edges") == "[]"

    _ = bench.lay([honey("star", 2, 2), blue("domino", 0, 0), blue("domino", 1, 1, 90)])
    tried = bench.preview(bench.ann(), blue("domino", 2, 2, 90))
    expect tried.json_at("closed_rings") == "[0]"
    expect bench.lay([blue("domino", 2, 2, 90)]).json_at("closed_rings") == "[0]"
    expect bench.picture() == tried.text_at("picture")
    expect bench.preview(bench.ann(), blue("domino", 2, 3)).json_at("closed_rings") == "[]"
  })
}

test "a preview ignores the trays and any order, but needs a game in play" with scenarios {
  with_server(() => {
    (teacher, ann) = (sign_up("teacher"), sign_up("ann"))
    design = Design { ..stars_and_dominoes(), tray: [honey("star", 0, 0).cut()] }
    bench = Bench.open(teacher, design, seats: 1)
    order = each(`{"piece":"vase","color":"gold"}`, "null", "7")
    move = `{"piece":"domino","color":"blue","at":{"x":"0","y":"0"},"order":` + order + "}"
    expect conflict(teacher.post("{bench.game}/previews", move)) == "not_started"
    _ = bench.join(ann)
    expect ann.post("{bench.game}/previews", move).status() == 200
    expect ann.post("{bench.game}/previews", move.replace("order", "rotaton")).status() == 400
    _ = bench.end(teacher)
    expect conflict(ann.post("{bench.game}/previews", move)) == "game_over"
  })
}

test "a move and a preview read one body alike, but for the tray and the order" with scenarios {
  with_server(() => {
    bench = start_bench(one_blue_square(), seats: 1)
    (moves, previews) = ("{bench.game}/moves", "{bench.game}/previews")
    body = `{"piece":"square","color":"blue","rotation":0,"at":{"x":"0","y":"0"}}`
    for (good, bad, code, field) in [
      (`"rotation":0`, `"rotation":30`, "bad_request", "rotation"),
      (`"x":"0"`, `"x":"0.707"`, "bad_request", "at.x"),
      (`"rotation":0`, `"extra":0`, "unknown_name", "extra"),
    ] {
      for route in [moves, previews] {
        reply = bench.ann().post(route, body.replace(good, bad))
        expect reply.status() == 400
        expect reply.text_at("error") == code and reply.text_at("field") == field
      }
    }

    vase = body.replace("square", "vase")
    expect conflict(bench.ann().post(moves, vase)) == "not_in_tray"
    expect conflict(bench.ann().post(previews, vase)) == "not_offered"

    odd_order = body.replace(`"rotation":0`, `"order":7`)
    expect bench.ann().post(moves, odd_order).status() == 400
    expect bench.ann().post(previews, odd_order).status() == 200
  })
}

test "of several faults in a body, a move names the first, and a preview a stray or repeated field"
    with scenarios {
  with_server(() => {
    bench = start_bench(one_blue_square(), seats: 1)
    for (body, stray) in [
      (`{"rotation":30,"extra":0}`, "extra"),
      (`{"rotation":30,"order":null,"order":null}`, "order"),
    ] {
      expect bench.ann().post("{bench.game}/moves", body).text_at("field") == "rotation"
      expect bench.ann().post("{bench.game}/previews", body).text_at("field") == stray
    }
  })
}

test "the picture shows each tile, and escapes the teacher's words" with scenarios {
  with_server(() => {
    bench = start_bench(Design { ..three_by_three(tray: 2), name: "<script>" }, seats: 1)
    _ = bench.move(bench.ann(), white("star", 0, 0))
    svg = bench.picture()
    expect svg.contains("160.00,640.00 320.00,640.00 320.00,480.00 160.00,480.00")
    expect svg.contains("&lt;script&gt;") and not svg.contains("<script>")
  })
}
