// Where a piece lies.
import json { Json }
import ./design { Cut, Name }
import ./geometry/plane { Heading, Point }

// Degrees counterclockwise.
pub type Rotation = Int
  where 0 <= it < 360 and it % 45 == 0, "must be a multiple of 45 from 0 to 315"

// The piece's first side leaves `at`, heading `rotation` from east. Only one face is glazed, so a
// piece is never flipped.
pub data Placement { piece: Name, color: Name, rotation: Rotation = 0, at: Point }
pub Placement is Json

pub fn Placement.cut(self) -> Cut { Cut { piece: @piece, color: @color } }

pub fn Placement.heading(self) -> Heading { @rotation / 45 }

// Whether the two differ in nothing but color.
pub spec fn Placement.is_in_place_of(self, other: Placement) -> Bool {
  @piece == other.piece and @rotation == other.rotation and @at == other.at
}
