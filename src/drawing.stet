// Puts a plan's features together on one page.
import ./floors { Floors }
import ./geometry { Scale, trace_path }
import ./grid { Dot, Grid }
import ./plan { Page, Plan }
import ./report { Finding, KeyEntry }
import ./rooms
import ./touch

// The findings are in the order of the plan's lines.
pub data Drawing { dots: Grid, key: List<KeyEntry>, findings: List<Finding> }

pub fn draw(plan: Plan) -> Drawing {
  scale = Scale.to_fit(plan.page, plan.extent)
  shapes = plan.rooms.map(room => room.corners.map(corner => scale.snap(corner)))
  outlines = draw_outlines(plan.page, shapes)
  var findings = List<Finding>()

  margins = outlines.spread(touch.wall_margin)
  background =
    rooms.fill(plan.rooms, Floors(plan.page.height, shapes), outlines, margins, edit findings)

  var dots = background.dots
  dots.add(outlines)
  findings.sort_by_int(finding => finding.source.line)
  Drawing { dots, key: background.key, findings }
}

fn draw_outlines(page: Page, shapes: [List<Dot>]) -> Grid {
  var outlines = Grid(page.width, page.height)
  for corners in shapes {
    for at, corner in corners {
      for dot in trace_path([corner, corners[(at + 1) % corners.size]]) { outlines.raise(dot) }
    }
  }

  outlines
}
