// Puts a plan's features together on one page.
import ./floors { Floors }
import ./geometry { Scale, trace_path }
import ./grid { Dot, Grid }
import ./plan { Page, Plan }
import ./report { Finding }
import ./touch

// The findings are in the order of the plan's lines.
pub data Drawing { dots: Grid, findings: List<Finding> }

pub fn draw(plan: Plan) -> Drawing {
  scale = Scale.to_fit(plan.page, plan.extent)
  shapes = plan.rooms.map(room => room.corners.map(corner => scale.snap(corner)))
  floors = Floors(plan.page.height, shapes)
  outlines = draw_outlines(plan.page, shapes)

  var findings = List<Finding>()
  is_large_enough = floors.rooms_with(fingertip_spots(outlines))
  for at, room in plan.rooms {
    if not is_large_enough[at] {
      findings.push(Finding { source: room.source, problem: :small_room })
    }
  }

  Drawing { dots: outlines, findings }
}

// Returns the dots on which a fingertip can rest without touching any of these.
fn fingertip_spots(obstacles: Grid) -> Grid { obstacles.spread(touch.fingertip_reach).inverted() }

fn draw_outlines(page: Page, shapes: [List<Dot>]) -> Grid {
  var outlines = Grid(page.width, page.height)
  for corners in shapes {
    for at, corner in corners {
      for dot in trace_path([corner, corners[(at + 1) % corners.size]]) { outlines.raise(dot) }
    }
  }

  outlines
}
