// The outline's pages, its fits and its dead edges.
import json
import server/scenarios
import ../design { Design, Name }
import ../geometry/plane { Point }
import ../geometry/shapes { at, rectangle }
import ../geometry/surd { Surd }
import ../main { with_server }
import ../outline { Fit }
import ../placement { Placement }
import ../samples {
  all_blue, also_in_green, blue, green, honey, plain_design, rosettes, stars_and_dominoes,
  three_by_three, white,
}
import ./bench { EdgePlace, Outline, conflict, dead_hole, start_bench }

fn blue_fit(piece: Str, x: Int, y: Int) -> Fit {
  Fit { piece, rotation: 0, at: at(x, y), colors: ["blue"] }
}

fn point(x: Str, y: Str) -> Point {
  Point { x: Surd.read(x) else panic("x is exact"), y: Surd.read(y) else panic("y is exact") }
}

test "the outline comes in pages, with the pieces that fit each edge" with scenarios {
  with_server(() => {
    bench = start_bench(three_by_three(), seats: 1)
    _ = bench.move(bench.ann(), white("star", 0, 0))
    first = bench.ann().get("{bench.game}/outline?limit=4")
    expect first.int_at("edge_count") == 6 and first.int_at("next") == 4
    expect first.json_at("edges.0.fits")
      == `[{"piece":"star","rotation":0,"at":{"x":"1","y":"0"},"colors":["white","red"]}]`

    second = bench.ann().get("{bench.game}/outline?from=4")
    expect second.int_at("edges.size") == 2 and second.json_at("next") == "null"
    expect bench.ann().get("{bench.game}/outline?from=99").int_at("edges.size") == 0
  })
}

test "an edge lists the fits that are flush with it first, whatever the size of the page"
    with scenarios {
  with_server(() => {
    bench = start_bench(all_blue(rectangle(3, 4), [
      ("bar", rectangle(3, 1)),
      ("square", rectangle(1, 1)),
    ]))
    _ = bench.lay([blue("bar", 1, 0, 90), blue("bar", 2, 0, 90), blue("bar", 3, 0, 90)])
    whole = bench.outline()
    expect whole.edge(at(1, 3), at(2, 3)).fits == [blue_fit("square", 1, 3), blue_fit("bar", 0, 3)]
    expect whole.edge(at(3, 4), at(0, 4)).fits == [
      blue_fit("bar", 0, 3),
      blue_fit("square", 2, 3),
      blue_fit("square", 0, 3),
      blue_fit("square", 1, 3),
    ]

    pages = List.filled_by(6, i => bench.ann().get("{bench.game}/outline?limit=1&from={i}"))
    expect pages.map(page => page.json_at("next")) == ["1", "2", "3", "4", "5", "null"]
    expect pages.flat_map(page => json.decode<Outline>(page.body).edges) == whole.edges
  })
}

test "an edge lists each move that covers part of it, and none that only touches an end"
    with scenarios {
  with_server(() => {
    bench = start_bench(all_blue(rectangle(3, 4), [
      ("bar", rectangle(3, 1)),
      ("square", rectangle(1, 1)),
    ]))
    _ = bench.lay([blue("bar", 1, 0, 90), blue("bar", 2, 0, 90), blue("bar", 3, 0, 90)])
    expect bench.outline().edge(at(1, 3), at(2, 3)).fits.sorted_by(fit => fit.piece[..])
      == [blue_fit("bar", 0, 3), blue_fit("square", 1, 3)]

    top = bench.outline().edge(at(3, 4), at(0, 4)).fits
    expect top.size == 4 and top.has(blue_fit("bar", 0, 3))
    for x in 0..3 { expect top.has(blue_fit("square", x, 3)) }
  })
}

test "a fit leaves out a color that would clash farther along the piece" with scenarios {
  with_server(() => {
    bars = all_blue(rectangle(3, 4), [("bar", rectangle(3, 1))])
    bench = start_bench(also_in_green(bars, keep_apart: [("green", "green")]))
    _ = bench.lay([blue("bar", 1, 0, 90), blue("bar", 2, 0, 90), green("bar", 3, 0, 90)])
    expect bench.outline().edge(at(1, 3), at(2, 3)).fits == [blue_fit("bar", 0, 3)]
    expect conflict(bench.preview(bench.bo(), green("bar", 0, 3))) == "colors_clash"

    tried = bench.preview(bench.bo(), blue("bar", 0, 3))
    expect tried.json_at("closed_rings") == "[]" and tried.json_at("dead_edges") == "[]"
    expect bench.shown().text_at("status") == "playing"
    expect bench.lay([blue("bar", 0, 3)]).int_at("game.your_seat") == 1
    expect bench.shown().text_at("ending") == "frame_full"
    expect bench.picture() == tried.text_at("picture")
  })
}

test "a listed fit can be laid, however large the terms of the first tile's place" with scenarios {
  with_server(() => {
    place = Point { x: Surd(1_000_000_000, -707_106_780), y: Surd(3) }  // That x is about 1.7.
    design = Design {
      ..plain_design(rectangle(9, 9)),
      first_tile: Placement { ..white("star", 0, 0), at: place },
    }

    bench = start_bench(design, seats: 1)
    east = bench.ann().get("{bench.game}/outline").json_at("edges.1.fits.0.at")
    expect east.contains("1000000001")
    move = "\{\"piece\":\"star\",\"color\":\"white\",\"at\":{east}}"
    expect bench.ann().post("{bench.game}/moves", move).status() == 201
  })
}

test "an edge is dead if no piece of the design fits it, whatever the trays hold" with scenarios {
  with_server(() => {
    bench = start_bench(Design {
      ..stars_and_dominoes(),
      tray: [honey("star", 0, 0).cut(), blue("domino", 0, 0).cut()],
    })

    _ = bench.lay([honey("star", 0, 0)])
    expect bench.outline().edges.size == 10 and bench.dead_edges().is_empty()
    _ = bench.lay([blue("domino", 2, 0)])
    expect bench.outline().edges.size == 12 and bench.dead_edges() == dead_hole
  })
}

test "an edge isn't dead if a piece would cover it, and be flush with another" with scenarios {
  with_server(() => {
    bench = start_bench(all_blue(rectangle(3, 4), [("bar", rectangle(3, 1))]))
    _ = bench.lay([blue("bar", 1, 0, 90)])
    expect bench.preview(bench.bo(), blue("bar", 2, 0, 90)).json_at("dead_edges") == "[]"
    _ = bench.lay([blue("bar", 2, 0, 90), blue("bar", 3, 0, 90)])
    shown = bench.outline()
    expect shown.edges.size == 6 and shown.edge(at(1, 3), at(2, 3)).place.value.tile == 1
    for edge in shown.edges {
      expect not edge.dead and edge.fits == [blue_fit("bar", 0, 3)]
    }

    expect not bench.picture().contains("#9b1fff")
    expect conflict(bench.lift(bench.bo(), 1)) == "no_dead_edge"
    _ = bench.lay([blue("bar", 0, 3)])
    expect bench.shown().text_at("ending") == "frame_full"
  })
}

test "an edge that no move would cover is still dead" with scenarios {
  with_server(() => {
    bench = start_bench(all_blue(rectangle(4, 3), [("bar", rectangle(3, 1))]))
    _ = bench.lay([blue("bar", 0, 0), blue("bar", 1, 2)])
    shown = bench.outline()
    expect shown.edges.size == 8
    expect bench.dead_edges().map(edge => (edge.from, edge.to))
      == [(at(1, 2), at(1, 3)), (at(3, 1), at(3, 0)), (at(3, 0), at(4, 0)), (at(1, 3), at(0, 3))]
    for edge in [shown.edge(at(0, 1), at(3, 1)), shown.edge(at(4, 2), at(1, 2))] {
      expect edge.fits.sorted_by(fit => fit.at.x.halves)
        == [blue_fit("bar", 0, 1), blue_fit("bar", 1, 1)]
    }

    expect bench.lift(bench.ann(), 1).status() == 200
  })
}

test "on the sample, only a petal with an edge that no move covers can be lifted" with scenarios {
  with_server(() => {
    bench = start_bench(rosettes())
    first = Placement { piece: "petal", color: "black", at: point("1+2√2", "2+√2") }
    second = Placement { ..first, rotation: 225, at: point("4+3.5√2", "1+0.5√2") }
    third = Placement { ..first, color: "green", rotation: 270, at: point("1+2.5√2", "4+1.5√2") }
    corner = point("1+2.5√2", "3+1.5√2")
    dead: List<EdgePlace> = [EdgePlace { from: corner, to: third.at, heading: 90, tile: 3 }]

    _ = bench.lay([first, second])
    expect bench.preview(bench.ann(), third).json_at("dead_edges") == json.encode(dead)
    _ = bench.lay([third])
    expect bench.outline().edges.size == 47 and bench.dead_edges() == dead

    spanned = bench.outline().edge(point("1+1.5√2", "3+1.5√2"), corner)
    colors: List<Name> = ["green", "blue", "black"]
    expect spanned.place.value.tile == 1
    expect spanned.fits
      == [Fit { piece: "petal", rotation: 180, at: point("2√2", "4+2√2"), colors }]
    expect conflict(bench.lift(bench.bo(), 1)) == "no_dead_edge"
    expect bench.lift(bench.bo(), 3).status() == 200
  })
}
