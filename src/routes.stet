// The lines that a finger follows.
import ./geometry { Scale, distance, trace_path }
import ./grid { Dot, Grid, Rect }
import ./plan { Page, Route, Source }
import ./report { Finding }
import ./touch
import ./walls { Walls }

// A route on the grid. Each dot of its path is next to the one before.
pub data Trail { source: Source, path: List<Dot> }

pub fn Trail.new(route: Route, scale: Scale) -> Trail {
  Trail { source: route.source, path: trace_path(route.points.map(point => scale.snap(point))) }
}

fn brush(dot: Dot) -> Rect { Rect.at(dot, touch.route_width, touch.route_width) }

fn margin(dot: Dot) -> Rect { brush(dot).grown(touch.route_margin) }

fn is_clear(dots: Grid, dot: Dot) -> Bool { dots.is_blank(margin(dot)) }

pub fn draw(page: Page, trails: [Trail], edit findings: List<Finding>) -> Grid {
  var dots = Grid(page.width, page.height)
  for trail in trails {
    if draw_path(trail.path, edit dots) is some(dot) {
      findings.push(Finding { source: trail.source, problem: :crowded_route(dot) })
    }

    if trail.path.all(dot => distance(trail.path[0], dot) < touch.fingertip) {
      findings.push(Finding { source: trail.source, problem: :short_route })
    }
  }

  dots
}

// Around a turn of 45 degrees, a route is within its own margin for this many steps.
const turn_steps = 3 * (touch.route_width + touch.route_margin - 1)

// Returns the first dot whose margin has a route in it already. The ink follows some steps behind
// the search, so that a route only finds itself if it doubles back.
fn draw_path(path: [Dot], edit dots: Grid) -> Dot? {
  var crowded: Dot? = none
  for at, dot in path {
    if crowded is none and not is_clear(dots, dot) { crowded = dot }
    if at >= turn_steps { dots.fill(brush(path[at - turn_steps])) }
  }

  for dot in path.last_items(turn_steps) { dots.fill(brush(dot)) }
  crowded
}

// A route's margin is cleared of walls too. Away from the doors that it goes through, that leaves a
// gap which the building doesn't have.
pub fn report_cut_walls(
  trails: [Trail],
  route_dots: Grid,
  outlines: Grid,
  walls: Walls,
  edit findings: List<Finding>,
) {
  for trail in trails {
    near_walls = trail.path.filter(dot => not is_clear(outlines, dot))
    widened =
      walls.widenings.for_route(near_walls.flat_map(dot => route_dots.raised_in(brush(dot))))
    cut = near_walls.first_where(dot => {
      walls.standing.raised_in(margin(dot)).any(wall => not widened.has(wall))
    })

    if cut is some(dot) {
      findings.push(Finding { source: trail.source, problem: :cuts_wall(dot) })
    }
  }
}
