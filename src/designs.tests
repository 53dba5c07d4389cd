import ./game { max_tiles }
import ./geometry/plane { Point }
import ./geometry/shapes { rectangle }
import ./geometry/surd { Surd }
import ./placement { Placement }
import ./random_play
import ./samples { plain_design, white }

// Whether a teacher could send this design and have it saved.
fn is_accepted(design: Design) -> Bool {
  received = json.try_decode<Design>(json.encode(design)) else return false
  refuse_if_unplayable(received) catch _ { return false }
  true
}

// A number between 2 and 4, whose terms nearly cancel.
fn about_three(term: Int) -> Surd {
  Surd(3 + term, -((F64(term) / F64(2).sqrt()).round().to_int() else panic("it's finite")))
}

fn starting_at(at: Point) -> Design {
  Design { ..plain_design(rectangle(9, 9)), first_tile: Placement { ..white("star", 0, 0), at } }
}

test "wherever a first tile may be, a player can send any place that its game could reach" {
  (sign, in_x) = (each(1, -1), each(true, false))
  var accepted = 0, refused = 1 << 40, design = starting_at(Point { x: Surd(3), y: Surd(3) })
  while refused - accepted > 1 {
    term = (accepted + refused) / 2
    (far, near) = (about_three(sign * term), Surd(3))
    tried = starting_at(if in_x { Point { x: far, y: near } } else { Point { x: near, y: far } })
    if is_accepted(tried) { (accepted, design) = (term, tried) } else { refused = term }
  }

  var board = Board(design)
  board.lay_first(design.first_tile else panic("it has one"))
  fits = random_play.whole_outline(board).values().flat_map(it => it)
  expect accepted > 0 and not fits.is_empty()

  // Each piece begins at a corner of an earlier one, and has up to 32 sides with terms up to 1000.
  reach = max_tiles * 32 * 1000
  drift = Surd(each(-reach, reach), each(-reach, reach))
  for fit in fits {
    place = fit.at.plus(Point { x: drift, y: drift })
    expect json.try_decode<Point>(json.encode(place)) == place
  }
}
