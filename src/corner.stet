// The triangle in the top right corner of a page or a sheet, which shows a voter which way is up.
import ./grid { Dot, Grid, Rect }
import ./plan { Page }
import ./touch

const side = 5

pub fn fits(page: Page) -> Bool { page.width >= side and page.height >= side }

pub fn square(page: Page) -> Rect { Rect.at(Dot { x: page.width - side, y: 0 }, side, side) }

// Returns its square, and the blank dots around that.
pub fn space(page: Page) -> Rect { square(page).grown(touch.stamp_margin) }

// Returns the raised dots in one of its rows.
fn row(page: Page, y: Int) -> Rect { Rect.at(Dot { x: page.width - side + y, y }, side - y, 1) }

// Whether it would raise none of these dots.
pub fn misses(page: Page, dots: Grid) -> Bool {
  for y in 0..side {
    if not dots.is_blank(row(page, y)) { return false }
  }

  true
}

pub fn press(page: Page, edit dots: Grid) {
  for y in 0..side { dots.fill(row(page, y)) }
}
