// The rooms' walls, and the doors in them.
import ./geometry { Scale, nearest, trace_path }
import ./grid { Dot, Grid, Rect }
import ./plan { Door, Page, Source }
import ./report { Finding }
import ./touch

pub fn draw_outlines(page: Page, shapes: [List<Dot>]) -> Grid {
  var outlines = Grid(page.width, page.height)
  for corners in shapes {
    for at, corner in corners {
      for dot in trace_path([corner, corners[(at + 1) % corners.size]]) { outlines.raise(dot) }
    }
  }

  outlines
}

// A door on the grid. Its posts are `steps` apart, along the axis that it's closer to. Its slope is
// the plan's, so that it has a direction even if both posts fall on one dot.
pub type Doorway { source: Source, start: Dot, steps: Int, is_across: Bool, run: Int, rise: Int }
  where run > 0

pub fn Doorway.new(door: Door, scale: Scale) -> Doorway {
  is_across = (door.to.x - door.from.x).abs() >= (door.to.y - door.from.y).abs()
  is_forward = if is_across { door.from.x < door.to.x } else { door.from.y < door.to.y }
  (from, to) = if is_forward { (door.from, door.to) } else { (door.to, door.from) }
  (start, end) = (scale.snap(from), scale.snap(to))
  (steps, run, rise) = if is_across {
    (end.x - start.x, to.x - from.x, to.y - from.y)
  } else {
    (end.y - start.y, to.y - from.y, to.x - from.x)
  }

  Doorway { source: door.source, start, steps, is_across, run, rise }
}

// A slanted wall and its door are rounded from different ends, so their dots can be this far apart.
const slant_tolerance = 2

// Returns the dots where the door's wall may be, so many steps from the first post.
fn Doorway.section(self, step: Int) -> Rect {
  tolerance = if @rise == 0 { 0 } else { slant_tolerance }
  aside = nearest(step * @rise, @run) - tolerance
  if @is_across {
    Rect.at(Dot { x: @start.x + step, y: @start.y + aside }, 1, 2 * tolerance + 1)
  } else {
    Rect.at(Dot { x: @start.x + aside, y: @start.y + step }, 2 * tolerance + 1, 1)
  }
}

// Returns how many of the sections from `first` up to `end` have any of these dots.
fn Doorway.count_sections(self, first: Int, end: Int, dots: Grid) -> Int {
  var count = 0
  for step in first..end { count += Int(not dots.is_blank(@section(step))) }
  count
}

// How many dots a route's margin can take from a post on, if it goes through at 45 degrees.
const max_widening = 2 * touch.route_margin + touch.route_width

// `standing` is what's left when each door is open between its posts. A door is often narrower than
// the route through it, whose margin then widens it. `solid` leaves out the dots that it may take.
pub data Walls { standing: Grid, solid: Grid }

pub fn open_doors(
  outlines: Grid,
  doorways: [Doorway],
  routes: Grid,
  edit findings: List<Finding>,
) -> Walls {
  var standing = outlines, solid = outlines
  for doorway in doorways {
    has_route = doorway.count_sections(0, doorway.steps + 1, routes) > 0
    widening = if has_route { max_widening } else { 0 }
    for step in 1..doorway.steps { standing.clear(doorway.section(step)) }
    for step in 1 - widening..doorway.steps + widening { solid.clear(doorway.section(step)) }

    opening = doorway.steps - 1
    if doorway.count_sections(1, doorway.steps, outlines) < opening {
      findings.push(Finding { source: doorway.source, problem: :door_off_wall })
    } else if opening < touch.min_opening and not has_route {
      findings.push(Finding { source: doorway.source, problem: :narrow_door })
    }
  }

  Walls { standing, solid }
}
