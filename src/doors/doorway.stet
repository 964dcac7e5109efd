// Measures the page from a door. As a door sees a dot, x is in steps from its first post and y is
// straight behind that, so the same code serves a door that goes across and one that goes down.
import ../geometry { Line, Scale, nearest }
import ../grid { Dot, Grid, Rect }
import ../plan { Door, Point, Source }

// A door on the grid. Its posts are `steps` apart, along the axis that it's closer to. Its slope is
// the plan's, so that it has a direction even if both posts fall on one dot. `from` and `to`
// are the posts in the plan.
pub type Doorway {
  pub readonly source: Source,
  pub readonly from: Point,
  pub readonly to: Point,
  pub readonly scale: Scale,
  start: Dot,
  pub readonly steps: Int,
  is_across: Bool,
  pub readonly run: Int,
  rise: Int,
} where run > 0

pub fn Doorway.new(door: Door, scale: Scale) -> Doorway {
  is_across = (door.to.x - door.from.x).abs() >= (door.to.y - door.from.y).abs()
  is_forward = if is_across { door.from.x < door.to.x } else { door.from.y < door.to.y }
  (from, to) = if is_forward { (door.from, door.to) } else { (door.to, door.from) }
  (start, end) = (scale.snap(from), scale.snap(to))
  (steps, run, rise) = if is_across {
    (end.x - start.x, to.x - from.x, to.y - from.y)
  } else {
    (end.y - start.y, to.y - from.y, to.x - from.x)
  }

  Doorway { source: door.source, from, to, scale, start, steps, is_across, run, rise }
}

// A door is level or upright only if it's exactly so in the plan.
pub fn Doorway.is_slanted(self) -> Bool { @rise != 0 }

// A slanted wall and its door are rounded from different ends, so their dots can be this far apart.
pub const slant_tolerance = 2

// Returns the dots from step `first` up to `end`, and up to `depth` to either side of `middle`.
pub fn Doorway.strip(self, first: Int, end: Int, depth: Int, middle: Int = 0) -> Rect {
  if @is_across {
    Rect.at(@start.plus(Dot { x: first, y: middle - depth }), end - first, 2 * depth + 1)
  } else {
    Rect.at(@start.plus(Dot { x: middle - depth, y: first }), 2 * depth + 1, end - first)
  }
}

// Returns how far the door's line has slanted aside by this step.
pub fn Doorway.line(self, step: Int) -> Int { nearest(step * @rise, @run) }

// Returns the row or column that crosses the door at this step, up to `depth` from the dot that's
// so far `behind` its line.
pub fn Doorway.crossing(self, step: Int, depth: Int, behind: Int = 0) -> Rect {
  @strip(step, step + 1, depth, @line(step) + behind)
}

// Returns the dots where the door's wall may be, so many steps from the first post.
pub fn Doorway.section(self, step: Int) -> Rect {
  @crossing(step, if @is_slanted() { slant_tolerance } else { 0 })
}

// Returns how many of the sections from `first` up to `end` have any of these dots.
fn Doorway.count_sections(self, first: Int, end: Int, dots: Grid) -> Int {
  var count = 0
  for step in first..end { count += Int(not dots.is_blank(@section(step))) }
  count
}

pub fn Doorway.has_route(self, routes: Grid) -> Bool { @count_sections(0, @steps + 1, routes) > 0 }

// A door with no dot between its posts is only a place for a route to go through, so it's judged
// at the posts.
pub fn Doorway.is_along(self, outlines: Grid) -> Bool {
  if @steps < 2 { return @count_sections(0, @steps + 1, outlines) > 0 }
  @count_sections(1, @steps, outlines) == @steps - 1
}

// Returns a dot of the page as the door sees it.
pub fn Doorway.view(self, dot: Dot) -> Dot {
  (x, y) = (dot.x - @start.x, dot.y - @start.y)
  if @is_across { Dot { x, y } } else { Dot { x: y, y: x } }
}

pub fn Doorway.view_line(self, line: Line) -> Line {
  Line { from: @view(line.from), to: @view(line.to) }
}

// The reverse of `view`.
pub fn Doorway.on_page(self, dot: Dot) -> Dot {
  @start.plus(if @is_across { dot } else { Dot { x: dot.y, y: dot.x } })
}

// Returns how far a dot that the door sees is from its line, in the row or column that crosses it.
pub fn Doorway.depth(self, dot: Dot) -> Int { dot.y - @line(dot.x) }

// Returns how many steps a dot that the door sees is from its opening. It's 1 at a post.
pub fn Doorway.steps_outside(self, dot: Dot) -> Int { max(1 - dot.x, dot.x + 1 - @steps) }

// Returns how far on a dot is, in the door's own direction. A step of a level door counts as `run`.
pub fn Doorway.along(self, dot: Dot) -> Int { dot.x * @run + dot.y * @rise }

// How much of that measure a dot covers, from corner to corner.
pub fn Doorway.dot_size(self) -> Int { @run + @rise.abs() }

// Whether a dot's middle is further on than all of another dot.
pub fn Doorway.is_ahead(self, dot: Dot, other: Dot) -> Bool {
  2 * (@along(dot) - @along(other)) > @dot_size()
}

// How a wall lies to a door. One that's `parallel` can only be a face of the door's wall, and one
// that's `steep` is always a partition. partitions.stet says when an `oblique` one is too.
pub type Angle =
  | parallel  // it slants from the door by under 1 in 4, or is only a jog of one dot
  | oblique
  | steep  // it's at 45 degrees or more, to the nearest dot

// Returns the angle of a wall that the door sees.
pub fn Doorway.angle_of(self, wall: Line) -> Angle {
  (x, y) = (wall.to.x - wall.from.x, wall.to.y - wall.from.y)
  (along, away) = (@along(Dot { x, y }).abs(), (y * @run - x * @rise).abs())
  if away <= @dot_size() or 4 * away < along { return :parallel }
  if 2 * (along - away) < @run { :steep } else { :oblique }
}
