// Draws a game as SVG. This is the only place where coordinates are rounded.
import markup
import ./game { Game }
import ./geometry/plane { Point }
import ./outline

const longer_side_pixels = 800.0

// Maps the board to pixels, with north at the top.
data Canvas { west: F64, north: F64, scale: F64 }

fn Canvas.pixel(self, point: Point) -> Text {
  x = (point.x.approximately() - @west) * @scale
  y = (@north - point.y.approximately()) * @scale
  "{x.to_fixed(2)},{y.to_fixed(2)}"
}

fn Canvas.points(self, points: [Point]) -> Text { points.map(point => @pixel(point)).join(" ") }

// Open edges are dashed, and a star whose ring has scored is outlined in red.
pub fn draw(game: Game) -> Text {
  board = game.board()
  (southwest, northeast) = (board.wall.bounds.southwest(), board.wall.bounds.northeast())
  size = northeast.minus(southwest)
  scale = longer_side_pixels / max(size.x.approximately(), size.y.approximately())
  canvas = Canvas { west: southwest.x.approximately(), north: northeast.y.approximately(), scale }

  var tiles = List<Html>()
  for position, tile in board.tiles {
    color = game.design.color(tile.placement.color) else panic("a tile's color is in its design")
    tiles.push(
      "<polygon points='{canvas.points(tile.region.corners())}' fill='{color.rgb}'><title>{position}: {color.name} {tile.placement.piece}</title></polygon>"
    )
  }

  var marks = List<Html>()
  for edge in outline.open_edges(board) {
    marks.push(
      "<polyline points='{canvas.points([edge.segment.from, edge.segment.to])}' stroke='#6b5b45' stroke-dasharray='5 5'/>"
    )
  }

  for star, _ in game.rings.closers {
    marks.push(
      "<polygon points='{canvas.points(board.tiles[star].region.corners())}' stroke='#b3261e' stroke-width='4'/>"
    )
  }

  svg: Html = """
    <svg xmlns="http://www.w3.org/2000/svg" viewBox="0 0 {canvas.pixel(Point { x: northeast.x, y: southwest.y })}">
    <title>{game.design.name}</title>
    <polygon points="{canvas.points(board.wall.corners())}" fill="#e4d8c2"/>
    <g stroke="#faf6ec" stroke-width="2" stroke-linejoin="round">{tiles}</g>
    <g fill="none" stroke-width="2" stroke-linejoin="round">{marks}</g>
    </svg>
    """
  svg.xml()
}
