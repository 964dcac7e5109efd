fn dots(pairs: [(Int, Int)]) -> List<Dot> { pairs.map(((x, y)) => Dot { x, y }) }

test "the tighter side sets the scale, and points go to the nearest dot" {
  scale = Scale.to_fit(Page { width: 12, height: 42 }, Extent { width: 100, height: 200 })
  expect scale.snap(Point { x: 100, y: 200 }) == Dot { x: 10, y: 20 }
  expect scale.snap(Point { x: 14, y: 15 }) == Dot { x: 1, y: 2 }
}

test "the extent's far corner is on the page, and reaches one of its edges" (
  page: Page,
  extent: Extent,
) {
  corner = Scale.to_fit(page, extent).snap(Point { x: extent.width, y: extent.height })
  expect corner.x <= page.width - 2 and corner.y <= page.height - 2
  expect corner.x == page.width - 2 or corner.y == page.height - 2
}

test "a path, worked by hand" {
  expect trace_path(dots([(0, 0), (4, 1), (4, 1), (4, 3)]))
    == dots([(0, 0), (1, 0), (2, 1), (3, 1), (4, 1), (4, 2), (4, 3)])
}

test "a line is the same from either end, and within half a dot of the true one" (
  start: (u8, u8),
  end: (u8, u8),
) {
  from = Dot { x: start.0, y: start.1 }
  to = Dot { x: end.0, y: end.1 }
  path = trace_path([from, to])
  expect path == trace_path([to, from]).reversed()
  for dot in path {
    cross_product = (dot.x - from.x) * (to.y - from.y) - (dot.y - from.y) * (to.x - from.x)
    expect 2 * cross_product.abs() <= path.size - 1
  }
}

test "a line's columns in a row are those of its path" (start: (u8, u8), end: (u8, u8)) {
  ends = [start, end].map(((x, y)) => Dot { x, y }).sorted_by(dot => dot.y)
  (top, bottom) = (ends[0], ends[1])
  path = trace_path([top, bottom])
  for y in top.y..=bottom.y {
    (left, right) = columns_in_row(top, bottom, y)
    expect path.filter(dot => dot.y == y).map(dot => dot.x).sorted()
      == List.filled_by(right - left, at => left + at)
  }
}
