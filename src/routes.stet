// The lines that a finger follows.
import ./geometry { Scale, distance, trace_path }
import ./grid { Dot, Grid, Rect }
import ./plan { Page, Route, Source }
import ./report { Finding }
import ./touch

// A route on the grid. Each dot of its path is next to the one before.
pub data Trail { source: Source, path: List<Dot> }

pub fn Trail.new(route: Route, scale: Scale) -> Trail {
  Trail { source: route.source, path: trace_path(route.points.map(point => scale.snap(point))) }
}

fn brush(dot: Dot) -> Rect { Rect.at(dot, touch.route_width, touch.route_width) }

fn is_clear(dots: Grid, dot: Dot) -> Bool { dots.is_blank(brush(dot).grown(touch.route_margin)) }

pub fn draw(page: Page, trails: [Trail], edit findings: List<Finding>) -> Grid {
  var dots = Grid(page.width, page.height)
  for trail in trails {
    if draw_path(trail.path, edit dots) is some(dot) {
      findings.push(Finding { source: trail.source, problem: :crowded_route(dot) })
    }

    if trail.path.all(dot => distance(trail.path[0], dot) < touch.fingertip) {
      findings.push(Finding { source: trail.source, problem: :short_route })
    }
  }

  dots
}

// Around a turn of 45 degrees, a route is within its own margin for this many steps.
const turn_steps = 3 * (touch.route_width + touch.route_margin - 1)

// Returns the first dot whose margin has a route in it already. The ink follows some steps behind
// the search, so that a route only finds itself if it doubles back.
fn draw_path(path: [Dot], edit dots: Grid) -> Dot? {
  var crowded: Dot? = none
  for at, dot in path {
    if crowded is none and not is_clear(dots, dot) { crowded = dot }
    if at >= turn_steps { dots.fill(brush(path[at - turn_steps])) }
  }

  for dot in path.last_items(turn_steps) { dots.fill(brush(dot)) }
  crowded
}

// A route's margin is cleared of walls too. Away from a door, that leaves a gap which the building
// doesn't have.
pub fn report_cut_walls(trails: [Trail], solid_walls: Grid, edit findings: List<Finding>) {
  for trail in trails {
    if trail.path.first_where(dot => not is_clear(solid_walls, dot)) is some(dot) {
      findings.push(Finding { source: trail.source, problem: :cuts_wall(dot) })
    }
  }
}
