// A small figure whose size is in dots, whatever the plan's scale.
import ./grid { Dot, Grid, Rect }

// Each column has its top dot in the lowest bit.
pub data Stamp { columns: List<u8>, height: Height }
pub type Height = Int where 1 <= it <= 8

pub fn Stamp.width(self) -> Int { @columns.size }

pub fn Stamp.is_raised(self, x: Int, y: Int) -> Bool {
  require 0 <= x < @width(), 0 <= y < @height

  (@columns[x] >> y) & 1 == 1
}

pub spec fn Stamp.covers(self, x: Int, y: Int) -> Bool {
  0 <= x < @columns.size and 0 <= y < @height and @is_raised(x, y)
}

// Whether it's whole in this box of the page, with no other dot in it or within two dots of it.
pub spec fn Stamp.stands_alone(self, box: Rect, dots: Grid) -> Bool {
  box.right - box.left == @width()
    and box.bottom - box.top == @height
    and dots.contains(box)
    and every y in box.top - 2..box.bottom + 2 {
      every x in box.left - 2..box.right + 2 {
        dots.has(x, y) == @covers(x - box.left, y - box.top)
      }
    }
}

pub fn Stamp.press(self, corner: Dot, edit dots: Grid) {
  require dots.contains(Rect.at(corner, @width(), @height))
  claim dots.matches(old dots)
  claim every y in 0..dots.height {
    every x in 0..dots.width {
      dots.is_raised(x, y) == ((old dots).is_raised(x, y) or @covers(x - corner.x, y - corner.y))
    }
  }

  for x in 0..@width() {
    for y in 0..@height {
      invariant dots.matches(old dots) and @is_pressed_up_to(x, y, corner, old dots, dots)

      if @is_raised(x, y) { dots.raise(Dot { x: corner.x + x, y: corner.y + y }) }
    }
  }
}

// Whether `after` is `before` with the stamp's dots added, as far as this row of this column.
spec fn Stamp.is_pressed_up_to(
  self,
  column: Int,
  row: Int,
  corner: Dot,
  before: Grid,
  after: Grid,
) -> Bool {
  before.matches(after) and every y in 0..after.height {
    every x in 0..after.width {
      is_done = x - corner.x < column or (x - corner.x == column and y - corner.y < row)
      after.is_raised(x, y)
        == (before.is_raised(x, y) or (is_done and @covers(x - corner.x, y - corner.y)))
    }
  }
}
