// Random shapes. A random walk hardly ever closes, so these start from a plain polygon, and dent or
// bulge it in ways that keep it closed.
import random { Rng }
import ./polygon
import ./shape { Shape, Side }
import ./surd { Surd }

// A straight stretch of a walk, with its heading in steps of 45°. Several may make up one side.
data Leg { heading: Int, length: Surd }

// A closed walk, which goes through `motif` as often as `repeat` says, turning evenly.
data Sketch { motif: List<Leg>, repeat: Int }

// A sound shape, which usually has nearly as many corners as it may.
pub fn shape(edit rng: Rng, max_corners: Int, min_angle: Int = 45) -> Shape {
  grow(edit rng, Limits { max_corners, min_angle }, _ => {})
}

// Every closed walk that's tried on the way to such a shape. Many only just touch themselves.
pub fn closed_walks(edit rng: Rng, max_corners: Int) -> List<Shape> {
  var walks = List<Shape>()
  _ = grow(edit rng, Limits { max_corners }, walk => walks.push(walk))
  walks
}

pub fn one_of<T: Copy>(edit rng: Rng, choices: [T]) -> T { choices[rng.below(choices.size)] }

data Limits { max_corners: Int, min_angle: Int = 45 }

fn Limits.allow(self, sides: [Side]) -> Bool {
  sides.size <= @max_corners and sides.all(side => side.angle >= @min_angle)
}

fn grow(edit rng: Rng, limits: Limits, on_try: fn(Shape)) -> Shape {
  var sketch = plain_sketch(edit rng, limits)
  var sides = sketch.sides() else panic("a plain polygon never doubles back")
  for _ in 0..3 * limits.max_corners / sketch.repeat {
    if sides.size + sketch.repeat > limits.max_corners { break }
    tried = sketch.dented(edit rng)
    tried_sides = tried.sides() else continue
    if not limits.allow(tried_sides) { continue }
    on_try(Shape { sides: tried_sides })
    if polygon.fault_of(Shape { sides: tried_sides }) is none {
      (sketch, sides) = (tried, tried_sides)
    }
  }

  // A teacher may write out some or all of the repeats.
  repeat = max(1, sketch.repeat >> rng.below(4))
  Shape { sides: sides[..sides.size / repeat], repeat }
}

// A triangle, a parallelogram, a square or an octagon.
fn plain_sketch(edit rng: Rng, limits: Limits) -> Sketch {
  size = drawn_length(edit rng)
  base = Leg { heading: 0, length: size }
  sketches = [
    Sketch {
      motif: [base, Leg { heading: 3, length: diagonal(size) }, Leg { heading: 6, length: size }],
      repeat: 1,
    },
    Sketch {
      motif: [base, Leg { heading: 1 + rng.below(3), length: drawn_length(edit rng) }],
      repeat: 2,
    },
    Sketch { motif: [base], repeat: 4 },
    Sketch { motif: [base], repeat: 8 },
  ]

  var sketch =
    one_of(edit rng, sketches.filter(it => it.sides() is some(sides) and limits.allow(sides)))
  if rng.below(3) == 0 { sketch = Sketch { motif: sketch.legs(), repeat: 1 } }
  scale = 1 + limits.max_corners / (4 * sketch.legs().size)
  Sketch { ..sketch, motif: sketch.motif.flat_map(leg => List.filled(scale, leg)) }
}

// Equal lengths make corners line up, and the others make near misses.
fn drawn_length(edit rng: Rng) -> Surd {
  one_of(edit rng, [Surd(1), Surd(1), Surd(1), Surd(0, 1), Surd(0, 1), Surd(2), Surd(-1, 1)])
}

// The length times √2.
fn diagonal(length: Surd) -> Surd {
  Surd { halves: 2 * length.root_halves, root_halves: length.halves }
}

// Takes one leg round a triangle, or shifts a few legs sideways.
fn Sketch.dented(self, edit rng: Rng) -> Sketch {
  var motif = copy @motif
  at = rng.below(motif.size)
  if rng.below(3) == 0 {
    Leg { heading, length } = @motif[at]
    turn = one_of(edit rng, [-1, 1])
    motif[at] = Leg { heading: heading + turn, length: diagonal(length) }
    motif.insert(at + rng.below(2), Leg { heading: heading - 2 * turn, length })
  } else {
    out = Leg { heading: rng.below(8), length: drawn_length(edit rng) }
    motif.insert(min(at + 1 + rng.below(3), motif.size), Leg { ..out, heading: out.heading + 4 })
    motif.insert(at, out)
  }

  Sketch { motif, repeat: @repeat }
}

fn Sketch.legs(self) -> List<Leg> {
  var legs = List<Leg>()
  for turn in 0..@repeat {
    legs += @motif.map(leg => Leg { ..leg, heading: leg.heading + turn * 8 / @repeat })
  }

  legs
}

// Returns none if the walk doubles back, since no angle says that.
fn Sketch.sides(self) -> List<Side>? {
  legs = @legs()
  var sides = List<Side>(), length = Surd {}
  for i, leg in legs {
    length = length.plus(leg.length)
    angle = 45 * (4 + leg.heading - legs[(i + 1) % legs.size].heading).floor_mod(8)
    if angle == 0 { return none }
    if angle != 180 {
      sides.push(Side { length: replace(edit length, Surd {}), angle })
    }
  }

  // The walk may have begun partway along a side.
  sides[0].length = sides[0].length.plus(length)
  sides
}
