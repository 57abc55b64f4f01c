// Where the practice form's parts are. The form and its picture both go by this.
import ./events { Point }

pub const width = 420
pub const height = 268
pub const part_height = 32

// The parts are in the order that Tab visits them.
pub table Part | label: Str    | left: Int | top: Int | width: Int {
  name         | "Name"        | 100       | 20       | 300
  email        | "Email"       | 100       | 68       | 300
  fewer        | "Fewer seats" | 100       | 116      | 32
  more         | "More seats"  | 180       | 116      | 32
  storage      | "Storage"     | 100       | 164      | 220
  admin        | "Admin"       | 100       | 216      | 100
  add          | "Add account" | 270       | 216      | 130
}

// Text and the slider's track start this far inside their part.
pub const inset = 10
pub const character_width = 10

pub fn part_at(point: Point) -> Part? {
  Part.all.first_where(part => {
    part.left <= point.x < part.left + part.width and part.top <= point.y < part.top + part_height
  })
}

// These parts act when they're released. The others follow a drag as it goes.
pub fn Part.is_button(self) -> Bool { self is :fewer | :more | :admin | :add }

pub fn Part.middle(self) -> Point { @point_at(@width / 2) }

// The point that's this far from the part's left edge, halfway down.
pub fn Part.point_at(self, offset: Int) -> Point {
  Point { x: @left + offset, y: @top + part_height / 2 }
}

// A point on the background, in the gap between the part and the row above.
pub fn Part.just_above(self) -> Point { Point { ..@middle(), y: @top - 8 } }

expect Part.all.all(part => part_at(part.just_above()) is none)

// How far a point is from where the part's text or track starts.
pub fn Part.offset_of(self, point: Point) -> Int { point.x - @left - inset }
