// What a teacher defines: the pieces, the frame and the color rules.
import json { Json }
import server/store
import ./geometry/shape { Angle, Shape, ShapeFault }
import ./placement { Placement }

pub type Name = Text where 1 <= it.size <= 64

pub type Rgb = Text
  where it.size == 7
      and it.starts_with("#")
      and it.bytes[1..].all(byte => byte.to_digit(16) is not none),
    "must be a color such as #1f7a5a"

pub data Color { name: Name, rgb: Rgb }

pub type PieceShape = Shape where it.corner_count() <= 32, "may have at most 32 corners"
pub type FrameShape = Shape where it.corner_count() <= 128, "may have at most 128 corners"

pub data Piece { name: Name, shape: PieceShape, colors: ColorNames, is_star: Bool = false }

// A piece in one color, as a player holds or orders it.
pub data Cut { piece: Name, color: Name }

pub type Colors = List<Color> where 1 <= it.size <= 16
pub type ColorNames = List<Name> where 1 <= it.size <= 16
pub type ColorPairs = List<(Name, Name)> where it.size <= 256
pub type Pieces = List<Piece> where 1 <= it.size <= 16
pub type Cuts = List<Cut> where 1 <= it.size <= 16

pub data Design {
  name: Name,
  colors: Colors,
  keep_apart: ColorPairs = [],  // Colors that may not share an edge.
  pieces: Pieces,
  frame: FrameShape,
  tray: Cuts,  // What each player starts with.
  // The teacher may lay one piece anywhere, for the pattern to grow from.
  first_tile: Placement? = none,
}

pub Design is Json
pub Design is store.Row { name as "title" }  // The store's hashes of "name" and "pieces" collide.

pub fn Design.piece(self, name: Str) -> read Piece? { @pieces.first_where(it => it.name == name) }

pub fn Design.color(self, name: Str) -> read Color? { @colors.first_where(it => it.name == name) }

pub fn Design.offers(self, cut: Cut) -> Bool {
  @piece(cut.piece) is some(piece) and piece.colors.has(cut.color)
}

pub fn Design.keeps_apart(self, one: Str, other: Str) -> Bool {
  claim result
    == any (a, b) in @keep_apart { (a == one and b == other) or (a == other and b == one) }

  @keep_apart.any(((a, b)) => (a == one and b == other) or (a == other and b == one))
}

// The sharpest corner of any piece. Nothing could fill a gap that's sharper.
pub fn Design.sharpest_angle(self) -> Angle {
  claim every piece in @pieces {
    every side in piece.shape.sides { result <= side.angle }
  }

  claim any piece in @pieces {
    any side in piece.shape.sides { result == side.angle }
  }

  @pieces.map(piece => piece.shape.sharpest_angle()).min() else panic("a design has a piece")
}

// Why a new design is refused. A number is a position in the list of pieces.
pub type DesignFault =
  | bad_piece(Int, ShapeFault)
  | bad_frame(ShapeFault)
  | repeated_name
  | unknown_color
  | no_star
  | frame_too_sharp
  | tray_not_offered
  | first_tile_terms_too_large
  | notch_too_sharp(Int, Name)

// Terms that nearly cancel can be huge inside a small frame. This leaves room to write the places
// of the pieces that follow the first.
const largest_first_term = 1_000_000_000

pub fn Design.fault(self) -> DesignFault? {
  for position, piece in @pieces {
    if piece.shape.fault() is some(fault) { return :bad_piece(position, fault) }
  }

  if @frame.fault() is some(fault) { return :bad_frame(fault) }

  has_repeat = repeats(@pieces.map(it => it.name))
    or repeats(@colors.map(it => it.name))
    or @pieces.any(piece => repeats(piece.colors))
  if has_repeat { return :repeated_name }

  used = @pieces.flat_map(piece => piece.colors) + @keep_apart.flat_map(((a, b)) => [a, b])
  if used.any(name => @color(name) is none) { return :unknown_color }
  if not @pieces.any(piece => piece.is_star) { return :no_star }
  if @frame.sharpest_angle() < @sharpest_angle() { return :frame_too_sharp }
  if not @tray.all(cut => @offers(cut)) { return :tray_not_offered }
  if @first_tile is some(first)
      and not [first.at.x, first.at.y].all(it => it.has_terms_within(largest_first_term)) {
    return :first_tile_terms_too_large
  }

  for position, piece in @pieces {
    if not piece.shape.sides.all(side => @can_fill_notch(side.angle)) {
      return :notch_too_sharp(position, piece.name)
    }
  }

  none
}

// A corner's notch is the rest of the turn around it, which only pieces or the frame can fill.
fn Design.can_fill_notch(self, corner: Angle) -> Bool {
  360 - corner >= @sharpest_angle() or @frame.sides.any(side => side.angle == corner)
}

fn repeats(names: [Name]) -> Bool { Set.of(names).size != names.size }
