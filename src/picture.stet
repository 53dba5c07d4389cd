// Draws a game as SVG. Coordinates are rounded for nothing else.
import colors
import markup
import ./board { Board, Tile }
import ./design { Color, Name, Rgb }
import ./game { Game }
import ./geometry/disc { Disc }
import ./geometry/hull { Hull }
import ./geometry/plane { Heading, Point }
import ./outline { OpenEdge, Survey }
import ./rings { Rings }

const longer_side_pixels = 800.0
const largest_font_pixels = 28.0

const ground_color = "#e4d8c2"
const grout_color = "#faf6ec"
const live_edge_color = "#6b5b45"
const dead_edge_color = "#9b1fff"
const scored_ring_color = "#b3261e"
const dark_ink = "#000000"
const light_ink = "#ffffff"

// Maps the board to pixels, with north at the top. Its width and height are in pixels.
data Canvas { west: F64, north: F64, scale: F64, width: F64, height: F64 }

// The margin is a unit, unless the frame would then take less than half of the longer side.
fn Canvas.around(frame: Hull) -> Canvas {
  size = frame.northeast().minus(frame.southwest())
  (width, height) = (size.x.approximately(), size.y.approximately())
  margin = min(1.0, max(width, height) / 2.0)
  scale = longer_side_pixels / (max(width, height) + 2.0 * margin)
  Canvas {
    west: frame.southwest().x.approximately() - margin,
    north: frame.northeast().y.approximately() + margin,
    scale,
    width: (width + 2.0 * margin) * scale,
    height: (height + 2.0 * margin) * scale,
  }
}

fn Canvas.pixel(self, point: Point) -> Text {
  x = (point.x.approximately() - @west) * @scale
  y = (@north - point.y.approximately()) * @scale
  "{x.to_fixed(2)},{y.to_fixed(2)}"
}

fn Canvas.points(self, points: [Point]) -> Text { points.map(point => @pixel(point)).join(" ") }

// The unit for the widths of lines. It's a pixel, unless they would then cover a small tile's
// number.
fn Canvas.pen_for(self, rooms: [Disc]) -> F64 {
  var pen = 1.0
  while rooms.any(room => room.radius * @scale < 12.0 * pen) { pen /= 2.0 }
  pen
}

fn Canvas.tile(self, tile: Tile, color: Color) -> Html {
  "<polygon points='{@points(tile.region.corners())}' fill='{color.rgb}'><title>{tile.number}: {color.name} {tile.placement.piece}</title></polygon>"
}

fn Canvas.live_edge(self, edge: OpenEdge, pen: F64) -> Html {
  "<polyline points='{@points([edge.segment.from, edge.segment.to])}' stroke='{live_edge_color}' stroke-dasharray='{5.0 * pen} {5.0 * pen}'/>"
}

fn Canvas.dead_edge(self, edge: OpenEdge, pen: F64) -> Html {
  "<polyline points='{@points([edge.segment.from, edge.segment.to])}' stroke='{dead_edge_color}' stroke-width='{5.0 * pen}'/>"
}

fn Canvas.scored_ring(self, star: Tile, pen: F64) -> Html {
  "<polygon points='{@points(star.region.corners())}' stroke='{scored_ring_color}' stroke-width='{4.0 * pen}'/>"
}

// Writes a tile's number in `room`, which is measured from the point that the tile was laid at.
fn Canvas.label(self, number: Size, at: Point, room: Disc, glaze: Rgb) -> Html {
  x = (at.x.approximately() + room.x - @west) * @scale
  y = (@north - at.y.approximately() - room.y) * @scale
  size = font_size("{number}", room.radius * @scale)
  "<text x='{x.to_fixed(2)}' y='{y.to_fixed(2)}' dy='0.35em' font-size='{size.to_fixed(2)}' fill='{ink_on(glaze)}'>{number}</text>"
}

// Each layer is drawn over the ones before it.
data Layers { tiles: List<Html>, marks: List<Html>, labels: List<Html> }

fn Canvas.page(self, board: Board, layers: Layers, pen: F64) -> Html {
  """
    <svg xmlns="http://www.w3.org/2000/svg" viewBox="0 0 {@width.to_fixed(2)},{@height.to_fixed(2)}">
    <title>{board.design.name}</title>
    <polygon points="{@points(board.wall.corners())}" fill="{ground_color}"/>
    <g stroke="{grout_color}" stroke-width="{2.0 * pen}" stroke-linejoin="round">{layers.tiles}</g>
    <g fill="none" stroke-width="{2.0 * pen}" stroke-linejoin="round">{layers.marks}</g>
    <g font-family="sans-serif" text-anchor="middle" pointer-events="none">{layers.labels}</g>
    </svg>
    """
}

// The size at which the digits fit in a circle, with a margin. A digit is at most 0.65 em wide.
fn font_size(digits: Str, radius: F64) -> F64 {
  diagonal_ems = ((0.65 * F64(digits.size)).powi(2) + 1.0).sqrt()
  min(1.7 * radius / diagonal_ems, largest_font_pixels)
}

// Black or white, whichever stands out more. They do equally well at a lightness of about 0.56.
fn ink_on(glaze: Rgb) -> Text {
  color = colors.parse(glaze) else panic("an Rgb is a CSS color")
  (lightness, _, _) = color.to_oklab()
  if lightness > 0.56 { dark_ink } else { light_ink }
}

pub fn draw(game: Game) -> Text {
  board = game.board()
  of_board(board, game.rings, outline.survey(board))
}

pub fn of_board(board: Board, rings: Rings, edges: Survey) -> Text {
  canvas = Canvas.around(Hull.around(board.wall.corners()))
  rooms = rooms_for_numbers(board)
  pen = canvas.pen_for(rooms.values())
  ring_marks = board.tiles.filter_map(tile => {
    if rings.closers.has(tile.number) { canvas.scored_ring(tile, pen) } else { none }
  })

  layers = Layers {
    tiles: board.tiles.map(tile => canvas.tile(tile, color_of(board, tile))),
    marks: edges.live.map(edge => canvas.live_edge(edge, pen))
      + ring_marks
      + edges.dead.map(edge => canvas.dead_edge(edge, pen)),
    labels: board.tiles.map(tile => {
      room = rooms[(tile.placement.piece, tile.placement.heading())]
      canvas.label(tile.number, tile.placement.at, room, color_of(board, tile).rgb)
    }),
  }

  canvas.page(board, layers, pen).xml()
}

// Where a number goes, in each piece at each heading that's on the board.
fn rooms_for_numbers(board: Board) -> Map<(Name, Heading), Disc> {
  var rooms = Map<(Name, Heading), Disc>()
  for tile in board.tiles {
    (piece, heading) = (tile.placement.piece, tile.placement.heading())
    if rooms.has((piece, heading)) { continue }
    rooms[(piece, heading)] = Disc.inside(board.mold(piece, heading).corners())
  }

  rooms
}

fn color_of(board: Board, tile: Tile) -> read Color {
  board.design.color(tile.placement.color) else panic("a tile's color is in its design")
}
