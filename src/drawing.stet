// Puts a plan's features together on one page.
part proofs/drawing

import ./atlas { Atlas }
import ./choice
import ./corner
import ./doors
import ./doors/doorway { Doorway }
import ./entries
import ./floors { Floors }
import ./geometry { Scale }
import ./grid { Dot, Grid, Rect }
import ./placement { Site, is_left_off, is_shown }
import ./plan { Page, Plan, Source }
import ./report { Finding, KeyEntry, Placement }
import ./rooms
import ./routes { Trail, is_on_a_route }
import ./textures { Texture }
import ./touch
import ./walls

// `textures` has one for each room, even if it's not in the key. The findings are in the order of
// the plan's lines.
pub data Drawing {
  dots: Grid,
  textures: List<Texture>,
  key: List<KeyEntry>,
  placements: List<Placement>,
  findings: List<Finding>,
}

pub fn draw(plan: Plan) -> Drawing {
  proved require plan.has_routes_within_extent()
  claim result.dots.width == plan.page.width and result.dots.height == plan.page.height

  // Every dot of a route is raised, and there's nothing but routes within two dots of one.
  claim every trail in routes.trace(plan) {
    every dot in trail.path {
      every y in dot.y - 2..dot.y + 4 {
        every x in dot.x - 2..dot.x + 4 {
          result.dots.has(x, y) == is_on_a_route(routes.trace(plan), x, y)
        }
      }
    }
  }

  // A label or a symbol has exactly its own dots, and none beside them, or else it's reported.
  claim every sign in plan.labels + plan.symbols {
    is_shown(sign, result.placements, result.dots) or is_left_off(sign, result.findings)
  }

  // The corner mark is whole, with no other dot within two of it, or else it's reported.
  claim if plan.corner is some(source) {
    corner.is_shown(plan.page, result.dots) or corner.is_left_off(source, result.findings)
  }

  // Rooms that touch have different textures, or the pair is reported.
  claim choice.tells_apart(
    plan.rooms,
    Floors(plan.page.height, room_shapes(plan)),
    result.textures,
    result.findings,
  )
  claim rooms.accounts_for(plan.rooms, result.textures, result.key, result.findings)

  scale = Scale.to_fit(plan.page, plan.extent)
  shapes = room_shapes(plan)
  room_atlas = Atlas(plan.rooms, shapes)
  outlines = walls.draw_outlines(plan.page, shapes)
  var findings = List<Finding>()

  trails = routes.trace(plan)
  route_dots = routes.draw(plan.page, trails, edit findings)
  route_margins = route_dots.spread(touch.route_margin)

  doorways = plan.doors.map(door => Doorway(door, scale))
  opened = doors.open(doorways, room_atlas, outlines, route_dots, edit findings)
  routes.report_cut_walls(trails, route_dots, outlines, opened, edit findings)

  floors = Floors(plan.page.height, shapes)

  // A symbol stands for a spot, while a label only has to be near what it names.
  signs = plan.symbols + plan.labels
  site = Site { scale, rooms: plan.rooms, atlas: room_atlas, floors, outlines, routes: route_dots }
  var stamped = placement.place(signs, site)
  if plan.corner is some(source) {
    corner.add_to_page(source, plan.page, signs, site, edit stamped)
  }

  findings.extend(stamped.left_off)

  // Texture stops short of a doorway too, so two rooms' textures never run into each other.
  var reserved = outlines.spread(touch.wall_margin)
  reserved.add(route_margins)
  reserved.add(stamped.margins)
  background = rooms.background(
    plan.rooms,
    explained_rooms(plan),
    shapes,
    floors,
    outlines,
    reserved,
    edit findings,
  )

  var dots = overlay(background.dots, opened.standing, route_margins, route_dots, stamped.dots)

  // Texture and walls were cleared from a route's margin, and stamps were placed outside it.
  prove every y in 0..dots.height {
    every x in 0..dots.width {
      if route_dots.is_near(x, y, 2) { dots.has(x, y) == route_dots.has(x, y) }
    }
  }

  // Texture was kept out of a stamp's margin, and stamps were placed clear of walls and routes.
  prove every placed in stamped.placements { is_same_around(placed.box, dots, stamped.dots) } by {
    stamps_are_untouched(placed.box, stamped.margins, outlines, route_dots, stamped.dots, dots)
  }

  proof margins_are_blank(trails, route_dots, dots)

  prove every sign in signs {
    is_shown(sign, stamped.placements, dots) or is_left_off(sign, findings)
  }

  findings.sort_by_int(finding => finding.source.line)
  Drawing {
    dots,
    textures: background.textures,
    key: background.key,
    placements: stamped.placements,
    findings,
  }
}

// Returns the corners of each room, in dots.
fn room_shapes(plan: Plan) -> List<List<Dot>> {
  scale = Scale.to_fit(plan.page, plan.extent)
  plan.rooms.map(room => room.corners.map(point => scale.snap(point)))
}

// Returns the titles of the rooms whose legend lines fit on a sheet, whatever their textures.
fn explained_rooms(plan: Plan) -> List<Text> {
  plan.legend.filter_map((subject, line) => {
    :room(title) = subject else return none
    entries.lay_out(:box(:smooth), line.meaning, plan.page).map(_ => title)
  })
}

// Puts the layers together. Routes and stamps lose no dots, and nothing else is in a route's
// margin.
fn overlay(take texture: Grid, standing: Grid, margins: Grid, lines: Grid, stamps: Grid) -> Grid {
  require texture.matches(standing),
    texture.matches(margins),
    texture.matches(lines),
    texture.matches(stamps)
  claim result.matches(lines)
  claim every y in 0..lines.height {
    every x in 0..lines.width {
      is_foreground = lines.is_raised(x, y) or stamps.is_raised(x, y)
      is_background = (old texture).is_raised(x, y) or standing.is_raised(x, y)
      result.is_raised(x, y) == (is_foreground or (is_background and not margins.is_raised(x, y)))
    }
  }

  texture.add(standing)
  texture.subtract(margins)
  texture.add(lines)
  texture.add(stamps)
  texture
}
