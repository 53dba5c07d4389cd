// Designs and placements for the tests to share. In every test, a "domino" is two long and a "bar"
// is three.
import json
import ./design { Color, ColorPairs, Cut, Design, Piece }
import ./geometry/shape { Shape }
import ./geometry/shapes { at, chevron, comb, cup, khatam, rectangle, rhombus, triangle, walk }
import ./geometry/surd { Surd }
import ./placement { Placement }

pub fn white(piece: Str, x: Int, y: Int, rotation: Int = 0) -> Placement {
  Placement { piece, color: "white", rotation, at: at(x, y) }
}

pub fn red(piece: Str, x: Int, y: Int, rotation: Int = 0) -> Placement {
  Placement { piece, color: "red", rotation, at: at(x, y) }
}

pub fn honey(piece: Str, x: Int, y: Int, rotation: Int = 0) -> Placement {
  Placement { piece, color: "honey", rotation, at: at(x, y) }
}

pub fn blue(piece: Str, x: Int, y: Int, rotation: Int = 0) -> Placement {
  Placement { piece, color: "blue", rotation, at: at(x, y) }
}

pub fn green(piece: Str, x: Int, y: Int, rotation: Int = 0) -> Placement {
  Placement { piece, color: "green", rotation, at: at(x, y) }
}

pub const rosettes_json: Str = embed "../designs/four-rosettes.json"

pub fn rosettes() -> Design {
  json.decode_strict<Design>(rosettes_json) catch e { panic("the sample can't be read: {e}") }
}

// A design whose pieces each come in white and red, where red mustn't border red. Its star is a
// unit square named "star", which keeps the tests' coordinates whole.
pub fn plain_design(frame: Shape, others: [(Str, Shape)] = []) -> Design {
  star = Piece { name: "star", shape: rectangle(1, 1), colors: ["white", "red"], is_star: true }
  Design {
    name: "Plain",
    colors: [Color { name: "white", rgb: "#ffffff" }, Color { name: "red", rgb: "#aa0000" }],
    keep_apart: [("red", "red")],
    pieces: [star] + others.map(((name, shape)) => Piece { name, shape, colors: ["white", "red"] }),
    frame,
    tray: [Cut { piece: "star", color: "white" }],
  }
}

// A plain frame of three by three, where each player starts with this many white stars.
pub fn three_by_three(tray: Size = 1) -> Design {
  design = plain_design(rectangle(3, 3))
  Design { ..design, tray: List.filled(tray, design.tray[0]) }
}

// The moves that fill it row by row, from 0 to 8. The last closes the ring of tile 4.
pub fn nth_square(move: Int) -> Placement { white("star", move % 3, move / 3) }

// Small designs for random games: with sharp pieces, without, and with the sample's own.
pub type Sample = sharp | blunt | rosettes

pub fn Sample.design(self) -> Design {
  match self {
    :sharp => plain_design(walk([(4, 90), (2, 135), (2, 135)], 2), [
      ("rhombus", rhombus()),
      ("half", triangle()),
      ("cup", cup()),
    ])
    :blunt => plain_design(walk([(3, 135)], 8), [("khatam", khatam()), ("domino", rectangle(2, 1))])
    :rosettes => rosettes()
  }
}

// A panel of four by four that's easy to spoil, since a star may not lie against a star.
pub fn stars_and_dominoes() -> Design {
  Design {
    name: "Stars and dominoes",
    colors: [Color { name: "honey", rgb: "#e0a030" }, Color { name: "blue", rgb: "#23509e" }],
    keep_apart: [("honey", "honey")],
    pieces: [
      Piece { name: "star", shape: rectangle(1, 1), colors: ["honey"], is_star: true },
      Piece { name: "domino", shape: rectangle(2, 1), colors: ["blue"] },
    ],
    frame: rectangle(4, 4),
    tray: List.filled(8, honey("star", 0, 0).cut()) + List.filled(8, blue("domino", 0, 0).cut()),
    first_tile: honey("star", 1, 1),
  }
}

// A much larger panel, and 999 tiles for it. The last two are stars, and a domino at (0, 38) would
// shut in a dead hole between them.
pub fn nearly_at_the_limit() -> (Design, List<Placement>) {
  design = Design { ..stars_and_dominoes(), frame: rectangle(82, 40), first_tile: none }
  rows = List.filled_by(997, i => blue("domino", 2 * (i % 40), i / 40))
  (design, rows + [honey("star", 0, 39), honey("star", 2, 39)])
}

// The panel of four by four with dominoes in two colors, neither of which may border itself.
pub fn blue_and_green() -> Design {
  var design = stars_and_dominoes()
  design.colors.push(Color { name: "green", rgb: "#1f7a5a" })
  design.pieces[1].colors.push("green")
  design.keep_apart = [("blue", "blue"), ("green", "green")]
  design.tray =
    List.filled(2, blue("domino", 0, 0).cut()) + List.filled(2, green("domino", 0, 0).cut())
  design
}

// The same panel, empty and with no color rule, where stars also come in green and dominoes in
// honey.
pub fn stars_in_two_colors() -> Design {
  var design = Design { ..blue_and_green(), keep_apart: [], first_tile: none }
  design.pieces[0].colors.push("green")
  design.pieces[1].colors.push("honey")
  design.tray = List.filled(4, honey("star", 0, 0).cut())
    + List.filled(4, blue("domino", 0, 0).cut())
    + [Cut { piece: "star", color: "green" }, Cut { piece: "domino", color: "honey" }]
  design
}

// In an empty panel, the second of these is a star, and the last closes its ring.
pub fn ring_around_tile_1() -> List<Placement> {
  [
    blue("domino", 0, 0),
    honey("star", 1, 1),
    blue("domino", 3, 0, 90),
    blue("domino", 3, 3, 180),
    blue("domino", 0, 3, 270),
  ]
}

// Every piece is a star, and comes only in blue. The tray is full of the first.
pub fn all_blue(frame: Shape, shapes: [(Text, Shape)]) -> Design {
  Design {
    name: "All blue",
    colors: [Color { name: "blue", rgb: "#23509e" }],
    pieces: shapes.map(((name, shape)) => Piece { name, shape, colors: ["blue"], is_star: true }),
    frame,
    tray: List.filled(16, Cut { piece: shapes[0].0, color: "blue" }),
  }
}

// A frame of three by three, and a tray with just one piece, a blue "square".
pub fn one_blue_square() -> Design {
  design = all_blue(rectangle(3, 3), [("square", rectangle(1, 1))])
  Design { ..design, tray: [design.tray[0]] }
}

// Has the first piece of an `all_blue` design come in green too, which takes half of the tray.
pub fn also_in_green(take design: Design, keep_apart: ColorPairs) -> Design {
  design.colors.push(Color { name: "green", rgb: "#1f7a5a" })
  design.pieces[0].colors.push("green")
  for slot in 0..design.tray.size / 2 { design.tray[slot].color = "green" }
  Design { ..design, keep_apart }
}

// A tall frame for a stack of chevrons, named "V", in a set with fifteen combs.
pub fn chevrons(rise: Int) -> Design {
  var frame = rectangle(12 + 2 * rise, 1), shapes: List<(Text, Shape)> = [("V", chevron(rise))]
  frame.sides[1].length = Surd(1000, 1000)
  for height in 2..=16 { shapes.push(("comb {height}", comb(height))) }
  all_blue(frame, shapes)
}
