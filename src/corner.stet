// The triangle in the top right corner of a page or a sheet, which shows a voter which way is up.
import ./grid { Dot, Grid, Rect }
import ./plan { Page, Source }
import ./report { Finding }
import ./touch

const side = 5

// Whether it raises this dot.
pub spec fn covers(page: Page, x: Int, y: Int) -> Bool {
  0 <= y < 5 and page.width - 5 + y <= x < page.width
}

// Whether a place is within two dots of one that it raises. That includes all of its square.
pub spec fn is_near(page: Page, x: Int, y: Int) -> Bool {
  -2 <= y < 7 and page.width - 7 + max(y - 2, 0) <= x < page.width + 2
}

// Whether it's whole, with no other dot near it.
pub spec fn is_shown(page: Page, dots: Grid) -> Bool {
  every y in 0..7 {
    every x in page.width - 7..page.width {
      if is_near(page, x, y) { dots.has(x, y) == covers(page, x, y) }
    }
  }
}

pub spec fn is_left_off(source: Source, findings: [Finding]) -> Bool {
  findings.has(Finding { source, problem: :corner_left_off })
}

pub fn fits(page: Page) -> Bool { page.width >= side and page.height >= side }

pub fn square(page: Page) -> Rect { Rect.at(Dot { x: page.width - side, y: 0 }, side, side) }

// Returns its square, and the blank dots around that.
pub fn space(page: Page) -> Rect { square(page).grown(touch.stamp_margin) }

// Returns the raised dots in one of its rows.
fn row(page: Page, y: Int) -> Rect { Rect.at(Dot { x: page.width - side + y, y }, side - y, 1) }

// Whether it would be outside the margins of these routes.
pub fn is_clear_of(page: Page, routes: Grid) -> Bool {
  claim result == every y in 0..routes.height {
    every x in 0..routes.width { not (is_near(page, x, y) and routes.has(x, y)) }
  }

  for y in 0..side {
    if not routes.is_blank(row(page, y).grown(touch.route_margin)) { return false }
  }

  true
}

pub fn press(page: Page, edit dots: Grid) {
  claim dots.matches(old dots) and every y in 0..dots.height {
    every x in 0..dots.width {
      dots.has(x, y) == ((old dots).has(x, y) or covers(page, x, y))
    }
  }

  for at in 0..side {
    invariant dots.matches(old dots) and every y in 0..dots.height {
      every x in 0..dots.width {
        dots.has(x, y) == ((old dots).has(x, y) or (y < at and covers(page, x, y)))
      }
    }

    dots.fill(row(page, at))
  }
}
