// Finds room for a label inside a piece. This rounds, so it's only for drawing.
import ./plane { Point }

pub data Disc { x: F64, y: F64, radius: F64 }

data Spot { x: F64, y: F64 }

// A large disc inside the polygon with these corners, though not always the largest.
pub fn Disc.inside(points: [Point]) -> Disc {
  corners = points.map(point => Spot { x: point.x.approximately(), y: point.y.approximately() })

  // A hollow piece's middle is outside it, but every polygon has three corners in a row whose
  // middle is inside.
  var centers: List<Spot> = [middle(corners)]
  for i, corner in corners {
    centers.push(middle([corner, corners[(i + 1) % corners.size], corners[(i + 2) % corners.size]]))
    for earlier in corners[..i] { centers.push(middle([earlier, corner])) }
  }

  discs = centers.map(center => Disc { x: center.x, y: center.y, radius: center.depth_in(corners) })
  discs.max_by(disc => disc.radius) else panic("there's a center to try")
}

fn middle(spots: [Spot]) -> Spot {
  count = F64(spots.size)
  Spot { x: spots.sum(spot => spot.x) / count, y: spots.sum(spot => spot.y) / count }
}

// The distance to the polygon's nearest side, or 0 from outside it.
fn Spot.depth_in(self, corners: [Spot]) -> F64 {
  var nearest = F64.infinity(), is_inside = false
  for i, from in corners {
    to = corners[(i + 1) % corners.size]
    nearest = min(nearest, @distance_to_side(from, to))
    if @is_below_side(from, to) { is_inside = not is_inside }
  }

  if is_inside { nearest } else { 0.0 }
}

fn Spot.is_below_side(self, from: Spot, to: Spot) -> Bool {
  (from.x < @x) != (to.x < @x) and @y < from.y + (to.y - from.y) * (@x - from.x) / (to.x - from.x)
}

fn Spot.distance_to_side(self, from: Spot, to: Spot) -> F64 {
  (run, rise) = (to.x - from.x, to.y - from.y)
  (x, y) = (@x - from.x, @y - from.y)
  along = ((x * run + y * rise) / (run * run + rise * rise)).clamp(0.0, 1.0)
  ((x - along * run).powi(2) + (y - along * rise).powi(2)).sqrt()
}
