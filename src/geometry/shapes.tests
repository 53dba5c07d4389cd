// Shapes for the tests to share.
import ./plane { Point }
import ./shape { Shape, Side }
import ./surd { Surd }

pub fn at(x: Int, y: Int) -> Point { Point { x: Surd(x), y: Surd(y) } }

// Makes a shape from the whole length of each side, and the angle at its end.
pub fn walk(sides: [(Int, Int)], repeat: Int = 1) -> Shape {
  Shape { sides: sides.map(((length, angle)) => Side { length: Surd(length), angle }), repeat }
}

pub fn rectangle(width: Int, height: Int) -> Shape { walk([(width, 90), (height, 90)], 2) }

// Half of a unit square, with its right angle at the origin.
pub fn triangle() -> Shape {
  Shape { sides: [Side { angle: 45 }, Side { length: Surd(0, 1), angle: 45 }, Side { angle: 90 }] }
}

pub fn rhombus() -> Shape { walk([(1, 135), (1, 45)], 2) }

// The eight-pointed star.
pub fn khatam() -> Shape { walk([(1, 225), (1, 90)], 8) }

// Three squares wide and two high, with the top middle one missing.
pub fn cup() -> Shape {
  walk([(3, 90), (2, 90), (1, 90), (1, 270), (1, 270), (1, 90), (1, 90), (2, 90)])
}

// Four wide and two high, with a notch of 45° in its top.
pub fn notched() -> Shape {
  var drawn = walk([(4, 90), (2, 90), (1, 90), (1, 315), (1, 135), (2, 90), (2, 90)])
  drawn.sides[4].length = Surd(0, 1)
  drawn
}

// A flight of long steps, with 32 corners. Copies of it stack by (√2/2, √2/2) for each unit of
// `thickness`, and no simple bound tells one of them from another.
pub fn stairs(thickness: Int) -> Shape {
  length = Surd(0, 1000)
  steps = List.filled_by(14, i => Side { length, angle: if i % 2 == 0 { 270 } else { 90 } })
  Shape {
    sides: steps + [Side { length, angle: 135 }, Side { length: Surd(thickness), angle: 45 }],
    repeat: 2,
  }
}

// It's fifteen wide, with eight teeth on top.
pub fn comb(height: Int) -> Shape {
  gaps = List.filled(7, [(1, 90), (1, 270), (1, 270), (1, 90)]).flat_map(sides => copy sides[..])
  walk([(15, 90), (height, 90)] + gaps + [(1, 90), (height, 90)])
}

// A stub with six teeth, and then two thin arms that rise and fall by `rise`. Copies of it stack by
// (0, 2), and leave gaps that no comb fits.
pub fn chevron(rise: Int) -> Shape {
  teeth = List.filled(5, [(1, 270), (1, 90), (1, 90), (1, 270)]).flat_map(sides => copy sides[..])
  arms: List<(Int, Int)> = [(12, 135), (1, 270), (1, 45), (1, 135), (1, 90), (1, 225)]
  var drawn = walk(arms + teeth + [(1, 270), (1, 90), (1, 90), (2, 90)])
  for arm in [1, 2, 4, 5] { drawn.sides[arm].length = Surd(0, rise) }
  drawn
}

// The same shape, with every side listed.
pub fn written_out(shape: Shape) -> Shape {
  Shape { sides: List.filled(shape.repeat, shape.sides).flat_map(sides => sides) }
}
