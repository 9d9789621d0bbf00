// What's printed on a trial's sheet. A mark is only ink, so the cells never feel it.
import shading { Vec2, vec2 }

pub type Kind = start | ring | flower

// A circle, measured in cells from the sheet's top left corner.
pub data Mark { kind: Kind, x: u8, y: u8, radius: u8 }

pub fn Mark.center(self) -> Vec2 { vec2(F32(@x), F32(@y)) }

// Whether the middle of the cell in this column and row is inside it.
pub fn Mark.holds(self, column: Int, row: Int) -> Bool {
  // These are in halves of a cell.
  spec right = 2 * (column - @x) + 1
  spec below = 2 * (row - @y) + 1
  claim result == (right * right + below * below <= 4 * Int(@radius) * Int(@radius))
  claim if result {
    @x - @radius <= column < @x + @radius and @y - @radius <= row < @y + @radius
  }

  (x, y, radius) = (Int(@x), Int(@y), Int(@radius))
  if not (x - radius <= column < x + radius and y - radius <= row < y + radius) { return false }

  (across, down) = (i32(column - x) * 2 + 1, i32(row - y) * 2 + 1)
  across * across + down * down <= i32(radius) * i32(radius) * 4
}

// Whether it holds the cell that's at this place.
pub fn Mark.holds_place(self, at: Vec2) -> Bool {
  @holds(at.x.floor().to_int_clamped(), at.y.floor().to_int_clamped())
}
