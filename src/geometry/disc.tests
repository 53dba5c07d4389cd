import random
import ./drawn
import ./polygon { Polygon }
import ./shapes { cup, khatam }

test "a star's disc is in its middle, and a cup's is as wide as its wall" {
  in_star = Disc.inside(khatam().trace(0).map(side => side.from))
  expect Polygon(khatam()).center.is_at(polygon.Spot { x: in_star.x, y: in_star.y })
  expect Disc.inside(cup().trace(0).map(side => side.from)).radius >= 0.5
}

test "a drawn piece has its disc all inside it" (seed: u32) {
  var rng = random.new(seed)
  (shape, heading) = (drawn.shape(edit rng, 32, 45), rng.below(8))
  disc = Disc.inside(shape.trace(heading).map(side => side.from))
  expect disc.radius > 0.1

  piece = Polygon(shape, rotation: 45 * heading)
  for degrees in 0..360 by 10 {
    (angle, distance) = (F64(degrees).to_radians(), 0.999 * disc.radius)
    expect piece.contains(polygon.Spot {
      x: disc.x + distance * angle.cos(),
      y: disc.y + distance * angle.sin(),
    })
  }
}
