// The triangle in the top right corner of a page or a sheet, which shows a voter which way is up.
// `add_to_page` decides whether the page gets it, and `legend.has_corner` whether a sheet does.
import ./grid { Dot, Grid, Rect }
import ./placement { Site, Stamped }
import ./plan { Page, Sign, Source }
import ./report { Finding }
import ./touch

const side = 5

// Whether it raises this dot.
pub spec fn covers(page: Page, x: Int, y: Int) -> Bool {
  0 <= y < 5 and page.width - 5 + y <= x < page.width
}

// Whether a place is within two dots of one that it raises. That includes all of its square.
pub spec fn is_near(page: Page, x: Int, y: Int) -> Bool {
  -2 <= y < 7 and page.width - 7 + max(y - 2, 0) <= x < page.width + 2
}

// Whether it's whole, with no other dot near it.
pub spec fn is_shown(page: Page, dots: Grid) -> Bool {
  every y in 0..7 {
    every x in page.width - 7..page.width {
      if is_near(page, x, y) { dots.has(x, y) == covers(page, x, y) }
    }
  }
}

pub spec fn is_left_off(source: Source, findings: [Finding]) -> Bool {
  findings.has(Finding { source, problem: :corner_left_off })
}

pub fn fits(page: Page) -> Bool { page.width >= side and page.height >= side }

pub fn square(page: Page) -> Rect { Rect.at(Dot { x: page.width - side, y: 0 }, side, side) }

// Returns its square, and the blank dots around that.
pub fn space(page: Page) -> Rect { square(page).grown(touch.stamp_margin) }

// Returns the raised dots in one of its rows.
fn row(page: Page, y: Int) -> Rect { Rect.at(Dot { x: page.width - side + y, y }, side - y, 1) }

// Whether it would be outside the margins of these routes.
fn is_clear_of(page: Page, routes: Grid) -> Bool {
  claim result == every y in 0..routes.height {
    every x in 0..routes.width { not (is_near(page, x, y) and routes.has(x, y)) }
  }

  for y in 0..side {
    if not routes.is_blank(row(page, y).grown(touch.route_margin)) { return false }
  }

  true
}

pub fn press(page: Page, edit dots: Grid) {
  claim dots.matches(old dots) and every y in 0..dots.height {
    every x in 0..dots.width {
      dots.has(x, y) == ((old dots).has(x, y) or covers(page, x, y))
    }
  }

  for at in 0..side {
    invariant dots.matches(old dots) and every y in 0..dots.height {
      every x in 0..dots.width {
        dots.has(x, y) == ((old dots).has(x, y) or (y < at and covers(page, x, y)))
      }
    }

    dots.fill(row(page, at))
  }
}

// Whether `margins` has every dot near the mark, and no wall or route has any.
pub spec fn is_reserved(page: Page, margins: Grid, site: Site) -> Bool {
  every y in 0..page.height {
    every x in 0..page.width {
      if is_near(page, x, y) {
        margins.has(x, y) and not site.outlines.has(x, y) and not site.routes.has(x, y)
      }
    }
  }
}

// Adds it to `stamped`, where the signs have been placed without it, or else lists it as left off.
pub fn add_to_page(source: Source, page: Page, signs: [Sign], site: Site, edit stamped: Stamped) {
  proved require site.outlines.width == page.width and site.outlines.height == page.height
  proved require stamped.accounts_for(signs) and stamped.suits(site) and stamped.has_only_stamps()
  claim stamped.accounts_for(signs) and stamped.suits(site)
  claim is_left_off(source, stamped.left_off)
    or (is_shown(page, stamped.dots) and is_reserved(page, stamped.margins, site))

  if is_free(page, site) and move_signs_aside(page, signs, site, edit stamped) {
    press(page, edit stamped.dots)
    stamped.margins.fill(space(page))
  } else {
    stamped.left_off.push(Finding { source, problem: :corner_left_off })
  }
}

// Neither a wall nor a route gives way to it.
fn is_free(page: Page, site: Site) -> Bool {
  fits(page) and site.outlines.is_blank(space(page)) and is_clear_of(page, site.routes)
}

// Signs do, unless that would change which of them are left off. Returns whether they're now out of
// its way. If they aren't, none has moved.
fn move_signs_aside(page: Page, signs: [Sign], site: Site, edit stamped: Stamped) -> Bool {
  proved require stamped.accounts_for(signs) and stamped.suits(site) and stamped.has_only_stamps()
  claim stamped.accounts_for(signs) and stamped.suits(site) and stamped.has_only_stamps()
  claim result == stamped.avoids(square(page))

  if stamped.avoids(square(page)) { return true }
  aside = placement.place(signs, site, kept_clear: square(page))
  if aside.left_off == stamped.left_off { stamped = aside }
  stamped.avoids(square(page))
}
