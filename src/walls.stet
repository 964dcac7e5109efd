// Draws the rooms' walls, before any door is opened.
import ./geometry { trace_path, walls_of }
import ./grid { Dot, Grid }
import ./plan { Page }

pub fn draw_outlines(page: Page, shapes: [List<Dot>]) -> Grid {
  claim result.width == page.width and result.height == page.height

  var outlines = Grid(page.width, page.height)
  for corners in shapes {
    for wall in walls_of(corners) {
      for dot in trace_path([wall.from, wall.to]) { outlines.raise(dot) }
    }
  }

  outlines
}
