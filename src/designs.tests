import random
import ./game { max_tiles }
import ./geometry/drawn { one_of }
import ./geometry/plane { Point }
import ./geometry/shape { Shape }
import ./geometry/shapes { rectangle }
import ./geometry/surd { Surd }
import ./placement { Placement }
import ./random_play
import ./samples { all_blue, blue, plain_design, white }

// Whether a teacher could send this design and have it saved.
fn is_accepted(design: Design) -> Bool {
  received = json.try_decode<Design>(json.encode(design)) else return false
  refuse_if_unplayable(received) catch _ { return false }
  true
}

// A number between 2 and 4, whose terms nearly cancel.
fn about_three(term: Int) -> Surd {
  Surd(3 + term, -((F64(term) / F64(2).sqrt()).round().to_int() else panic("it's finite")))
}

fn starting_at(at: Point) -> Design {
  Design { ..plain_design(rectangle(9, 9)), first_tile: Placement { ..white("star", 0, 0), at } }
}

test "wherever a first tile may be, a player can send any place that its game could reach" {
  (sign, in_x) = (each(1, -1), each(true, false))
  var accepted = 0, refused = 1 << 40, design = starting_at(Point { x: Surd(3), y: Surd(3) })
  while refused - accepted > 1 {
    term = (accepted + refused) / 2
    (far, near) = (about_three(sign * term), Surd(3))
    tried = starting_at(if in_x { Point { x: far, y: near } } else { Point { x: near, y: far } })
    if is_accepted(tried) { (accepted, design) = (term, tried) } else { refused = term }
  }

  var board = Board(design)
  board.lay_first(design.first_tile else panic("it has one"))
  fits = random_play.whole_outline(board).values().flat_map(it => it)
  expect accepted > 0 and not fits.is_empty()

  // Each piece begins at a corner of an earlier one, and has up to 32 sides with terms up to 1000.
  farthest = max_tiles * 32 * 1000
  drift = Surd(each(-farthest, farthest), each(-farthest, farthest))
  for fit in fits {
    place = fit.at.plus(Point { x: drift, y: drift })
    expect json.try_decode<Point>(json.encode(place)) == place
  }
}

fn can_lie_alone(design: Design, placement: Placement) -> Bool {
  var board = Board(design)
  board.lay_first(placement) catch _ { return false }
  true
}

test "a roomy design is accepted just when the board would take each of its pieces" (seed: u32) {
  set_time_limit(120s)
  var rng = random.new(seed)
  shapes: List<(Text, Shape)> = List.filled_by(1 + rng.below(3), i => {
    ("piece {i}", drawn.shape(edit rng, 16, min_angle: one_of(edit rng, [45, 90, 90, 90])))
  })

  design = all_blue(rectangle(400, 400), shapes + [("square", rectangle(1, 1))])
  expect is_accepted(design)
    == design.pieces.all(it => can_lie_alone(design, blue(it.name, 200, 200)))

  // A frame of a piece's own shape fills all of its notches.
  snug = all_blue(shapes[0].1, shapes[..1])
  expect is_accepted(snug) and can_lie_alone(snug, blue("piece 0", 0, 0))
}
