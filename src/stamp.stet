// A small figure whose size is in dots, whatever the plan's scale.
import ./grid { Dot, Grid }

// Each column has its top dot in the lowest bit.
pub data Stamp { columns: List<u8>, height: Height }
pub type Height = Int where 1 <= it <= 8

pub fn Stamp.width(self) -> Int { @columns.size }

pub fn Stamp.is_raised(self, x: Int, y: Int) -> Bool {
  require 0 <= x < @width(), 0 <= y < @height

  (@columns[x] >> y) & 1 == 1
}

pub fn Stamp.press(self, corner: Dot, edit dots: Grid) {
  for x in 0..@width() {
    for y in 0..@height {
      if @is_raised(x, y) { dots.raise(Dot { x: corner.x + x, y: corner.y + y }) }
    }
  }
}
