// Puts a plan's features together on one page.
import ./floors { Floors }
import ./geometry { Scale }
import ./grid { Grid }
import ./placement
import ./plan { Plan }
import ./report { Finding, KeyEntry, Placement }
import ./rooms
import ./routes
import ./touch
import ./walls { Doorway }

// The findings are in the order of the plan's lines.
pub data Drawing {
  dots: Grid,
  key: List<KeyEntry>,
  placements: List<Placement>,
  findings: List<Finding>,
}

pub fn draw(plan: Plan) -> Drawing {
  proved require plan.has_routes_within_extent()

  scale = Scale.to_fit(plan.page, plan.extent)
  shapes = plan.rooms.map(room => room.corners.map(corner => scale.snap(corner)))
  outlines = walls.draw_outlines(plan.page, shapes)
  var findings = List<Finding>()

  trails = routes.trace(plan)
  route_dots = routes.draw(plan.page, trails, edit findings)
  route_margins = route_dots.spread(touch.route_margin)

  doorways = plan.doors.map(door => Doorway(door, scale))
  opened = walls.open_doors(shapes, outlines, doorways, route_dots, edit findings)
  routes.report_cut_walls(trails, route_dots, outlines, opened, edit findings)

  floors = Floors(plan.page.height, shapes)

  // A symbol stands for a spot, while a label only has to be near what it names.
  marks = plan.symbols + plan.labels
  stamped = placement.place(marks, scale, floors, outlines, route_dots, edit findings)

  // Texture stops short of a doorway too, so two rooms' textures never run into each other.
  var reserved = outlines.spread(touch.wall_margin)
  reserved.add(route_margins)
  reserved.add(stamped.margins)
  background = rooms.fill(plan.rooms, floors, outlines, reserved, edit findings)

  dots = overlay(background.dots, opened.standing, route_margins, route_dots, stamped.dots)
  findings.sort_by_int(finding => finding.source.line)
  Drawing { dots, key: background.key, placements: stamped.placements, findings }
}

// Puts the layers together. Routes and stamps lose no dots, and nothing else is in a route's
// margin.
fn overlay(take texture: Grid, standing: Grid, margins: Grid, lines: Grid, stamps: Grid) -> Grid {
  require texture.matches(standing),
    texture.matches(margins),
    texture.matches(lines),
    texture.matches(stamps)
  claim result.matches(lines)
  claim every y in 0..lines.height {
    every x in 0..lines.width {
      is_foreground = lines.is_raised(x, y) or stamps.is_raised(x, y)
      is_background = (old texture).is_raised(x, y) or standing.is_raised(x, y)
      result.is_raised(x, y) == (is_foreground or (is_background and not margins.is_raised(x, y)))
    }
  }

  texture.add(standing)
  texture.subtract(margins)
  texture.add(lines)
  texture.add(stamps)
  texture
}
