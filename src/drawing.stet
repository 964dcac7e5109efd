// Puts a plan's features together on one page.
import ./floors { Floors }
import ./geometry { Scale }
import ./grid { Grid }
import ./plan { Plan }
import ./report { Finding, KeyEntry }
import ./rooms
import ./touch
import ./walls { Doorway }

// The findings are in the order of the plan's lines.
pub data Drawing { dots: Grid, key: List<KeyEntry>, findings: List<Finding> }

pub fn draw(plan: Plan) -> Drawing {
  scale = Scale.to_fit(plan.page, plan.extent)
  shapes = plan.rooms.map(room => room.corners.map(corner => scale.snap(corner)))
  outlines = walls.draw_outlines(plan.page, shapes)
  var findings = List<Finding>()

  doorways = plan.doors.map(door => Doorway(door, scale))
  standing = walls.open_doors(outlines, doorways, edit findings)

  // Texture stops short of a doorway too, so two rooms' textures never run into each other.
  margins = outlines.spread(touch.wall_margin)
  background =
    rooms.fill(plan.rooms, Floors(plan.page.height, shapes), outlines, margins, edit findings)

  var dots = background.dots
  dots.add(standing)
  findings.sort_by_int(finding => finding.source.line)
  Drawing { dots, key: background.key, findings }
}
