// The lemmas for what `draw` claims.
part of drawing

// Each dot around a path is within two of some dot of its ink.
proof fn margins_are_blank(trails: [Trail], lines: Grid, dots: Grid) {
  require dots.matches(lines)
  require every trail in trails {
    every dot in trail.path {
      0 <= dot.x <= dots.width - 2 and 0 <= dot.y <= dots.height - 2
    }
  }

  require every y in 0..dots.height {
    every x in 0..dots.width {
      lines.has(x, y) == is_on_a_route(trails, x, y)
        and if lines.is_near(x, y, 2) { dots.has(x, y) == lines.has(x, y) }
    }
  }

  claim every trail in trails {
    every dot in trail.path {
      every y in dot.y - 2..dot.y + 4 {
        every x in dot.x - 2..dot.x + 4 { dots.has(x, y) == is_on_a_route(trails, x, y) }
      }
    }
  } by {
    (column, row) = (dot.x + if x > dot.x { 1 } else { 0 }, dot.y + if y > dot.y { 1 } else { 0 })
    prove routes.is_inked(trail.path, column, row)
  }
}

spec fn is_same_around(box: Rect, first: Grid, second: Grid) -> Bool {
  every y in box.top - 2..box.bottom + 2 {
    every x in box.left - 2..box.right + 2 { first.has(x, y) == second.has(x, y) }
  }
}

proof fn stamps_are_untouched(
  box: Rect,
  margins: Grid,
  outlines: Grid,
  lines: Grid,
  stamps: Grid,
  dots: Grid,
) {
  require dots.matches(margins), dots.matches(stamps)
  require placement.is_reserved(box, margins, outlines), placement.is_reserved(box, margins, lines)
  require every y in 0..dots.height {
    every x in 0..dots.width {
      if margins.has(x, y) and not outlines.has(x, y) and not lines.has(x, y) {
        dots.has(x, y) == stamps.has(x, y)
      }
    }
  }

  claim is_same_around(box, dots, stamps)
}
