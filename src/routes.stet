// The lines that a finger follows.
import ./doors { Walls }
import ./geometry { Scale, distance, is_unbroken, is_within, trace_path }
import ./grid { Dot, Grid, Rect }
import ./plan { Page, Plan, Route, Source }
import ./report { Finding }
import ./touch

// A route on the grid. Each dot of its path is next to the one before.
pub data Trail { source: Source, path: List<Dot> }

// Whether it runs without a break from the route's first point to its last, through all the others.
pub spec fn Trail.follows(self, route: Route, scale: Scale) -> Bool {
  route.points.size > 0
    and @path.first() == scale.snap(route.points[0])
    and @path.last() == scale.snap(route.points[route.points.size - 1])
    and (every point in route.points { @path.has(scale.snap(point)) })
    and is_unbroken(@path)
}

// Returns a trail for each of the plan's routes.
pub fn trace(plan: Plan) -> List<Trail> {
  proved require plan.has_routes_within_extent()
  claim result.size == plan.routes.size
  claim every at, trail in result {
    trail.follows(plan.routes[at], Scale.to_fit(plan.page, plan.extent))
  }

  claim every trail in result {
    every dot in trail.path {
      0 <= dot.x <= plan.page.width - 2 and 0 <= dot.y <= plan.page.height - 2
    }
  }

  plan.routes.map(route => Trail(route, plan.page, plan.extent))
}

fn Trail.new(route: Route, page: Page, extent: plan.Extent) -> Trail {
  claim result.follows(route, Scale.to_fit(page, extent))
  claim if every point in route.points { extent.contains(point) } {
    every dot in result.path {
      0 <= dot.x <= page.width - 2 and 0 <= dot.y <= page.height - 2
    }
  }

  scale = Scale.to_fit(page, extent)
  corners = route.points.map(point => scale.snap(point))
  spec area = Rect { left: 0, top: 0, right: page.width - 1, bottom: page.height - 1 }
  prove every at, point in route.points {
    if extent.contains(point) { area.has(corners[at].x, corners[at].y) }
  } by {
    geometry.points_land_on_the_page(page, extent, point)
  }

  path = trace_path(corners)
  Trail { source: route.source, path }
}

// Whether a square of two dots by two covers this place, as it's moved along the path.
pub spec fn is_inked(path: [Dot], x: Int, y: Int) -> Bool {
  any dot in path { 0 <= x - dot.x < 2 and 0 <= y - dot.y < 2 }
}

pub spec fn is_on_a_route(trails: [Trail], x: Int, y: Int) -> Bool {
  any trail in trails { is_inked(trail.path, x, y) }
}

fn brush(dot: Dot) -> Rect { Rect.at(dot, touch.route_width, touch.route_width) }

fn margin(dot: Dot) -> Rect { brush(dot).grown(touch.route_margin) }

fn is_clear(dots: Grid, dot: Dot) -> Bool { dots.is_blank(margin(dot)) }

// Whether a dot is on one of these routes or in its margin, where no wall is left.
pub fn is_in_margin(dot: Dot, route_dots: Grid) -> Bool {
  not route_dots.is_blank(Rect.at(dot, 1, 1).grown(touch.route_margin))
}

pub fn draw(page: Page, trails: [Trail], edit findings: List<Finding>) -> Grid {
  claim result.width == page.width and result.height == page.height
  claim every y in 0..page.height {
    every x in 0..page.width { result.has(x, y) == is_on_a_route(trails, x, y) }
  }

  var dots = Grid(page.width, page.height)
  for at, trail in trails {
    invariant dots.width == page.width
      and dots.height == page.height
      and every y in 0..page.height {
        every x in 0..page.width { dots.has(x, y) == is_on_a_route(trails[..at], x, y) }
      }

    if draw_path(trail.path, edit dots) is some(dot) {
      findings.push(Finding { source: trail.source, problem: :crowded_route(dot) })
    }

    if trail.path.all(dot => distance(trail.path[0], dot) < touch.fingertip) {
      findings.push(Finding { source: trail.source, problem: :short_route })
    }
  }

  dots
}

// Around a turn of 45 degrees, a route is within its own margin for this many steps.
const turn_steps = 3 * (touch.route_width + touch.route_margin - 1)

// Returns the first dot whose margin has a route in it already. The ink follows some steps behind
// the search, so that a route only finds itself if it doubles back.
fn draw_path(path: [Dot], edit dots: Grid) -> Dot? {
  claim is_added(path, old dots, dots)

  var crowded: Dot? = none
  for at, dot in path {
    invariant is_added(path[..max(at - turn_steps, 0)], old dots, dots)

    if crowded is none and not is_clear(dots, dot) { crowded = dot }
    if at >= turn_steps { ink(path[at - turn_steps], edit dots) }
  }

  for at in max(path.size - turn_steps, 0)..path.size {
    invariant is_added(path[..at], old dots, dots)

    ink(path[at], edit dots)
  }

  crowded
}

spec fn is_added(path: [Dot], before: Grid, after: Grid) -> Bool {
  after.matches(before) and every y in 0..after.height {
    every x in 0..after.width {
      after.has(x, y) == (before.has(x, y) or is_inked(path, x, y))
    }
  }
}

fn ink(dot: Dot, edit dots: Grid) {
  claim dots.matches(old dots) and every y in 0..dots.height {
    every x in 0..dots.width {
      dots.has(x, y) == ((old dots).has(x, y) or (0 <= x - dot.x < 2 and 0 <= y - dot.y < 2))
    }
  }

  dots.fill(brush(dot))
}

// A route's margin is cleared of walls too. Away from the doors that it goes through, that leaves a
// gap which the building doesn't have.
pub fn report_cut_walls(
  trails: [Trail],
  route_dots: Grid,
  outlines: Grid,
  walls: Walls,
  edit findings: List<Finding>,
) {
  for trail in trails {
    near_walls = trail.path.filter(dot => not is_clear(outlines, dot))
    widened =
      walls.widenings.for_route(near_walls.flat_map(dot => route_dots.raised_in(brush(dot))))
    cut = near_walls.first_where(dot => {
      walls.standing.raised_in(margin(dot)).any(wall => not widened.has(wall))
    })

    if cut is some(dot) {
      findings.push(Finding { source: trail.source, problem: :cuts_wall(dot) })
    }
  }
}
