// Puts a plan's features together on one page.
import ./geometry { Scale, trace_path }
import ./grid { Dot, Grid }
import ./plan { Page, Plan }

pub data Drawing { dots: Grid }

pub fn draw(plan: Plan) -> Drawing {
  scale = Scale.to_fit(plan.page, plan.extent)
  shapes = plan.rooms.map(room => room.corners.map(corner => scale.snap(corner)))
  Drawing { dots: draw_outlines(plan.page, shapes) }
}

fn draw_outlines(page: Page, shapes: [List<Dot>]) -> Grid {
  var outlines = Grid(page.width, page.height)
  for corners in shapes {
    for at, corner in corners {
      for dot in trace_path([corner, corners[(at + 1) % corners.size]]) { outlines.raise(dot) }
    }
  }

  outlines
}
