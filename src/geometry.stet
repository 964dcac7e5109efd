// Brings a plan's points and lines onto the grid. It's all in whole numbers, so two rooms that
// share a wall draw the same dots for it.
import ./grid { Dot, Rect }
import ./plan { Extent, Length, Page, Point }

// So many steps from dot to dot stand for so many of the plan's units, across and down alike.
pub data Scale { steps: Length, units: Length }

// Returns the largest scale at which the extent fits. The page's last column and row are kept
// spare, for the second half of a route's width.
pub fn Scale.to_fit(page: Page, extent: Extent) -> Scale {
  across = Scale { steps: page.width - 2, units: extent.width }
  down = Scale { steps: page.height - 2, units: extent.height }
  if across.steps * down.units <= down.steps * across.units { across } else { down }
}

pub fn Scale.snap(self, point: Point) -> Dot {
  Dot { x: nearest(point.x * @steps, @units), y: nearest(point.y * @steps, @units) }
}

// No point of a plan is cut off, and there's a spare dot to its right and below it.
pub proof fn points_land_on_the_page(page: Page, extent: Extent, point: Point) {
  require extent.contains(point)
  claim 0 <= Scale.to_fit(page, extent).snap(point).x <= page.width - 2
  claim 0 <= Scale.to_fit(page, extent).snap(point).y <= page.height - 2
}

// Whether rounding takes a point into or out of the shape with these corners. A slanted wall is
// drawn between rounded corners, so it can pass over a point that's close to it.
pub fn Scale.changes_side(self, point: Point, corners: [Point]) -> Bool {
  is_inside(unscaled(point), corners.map(corner => unscaled(corner)))
    != is_inside(@snap(point), corners.map(corner => @snap(corner)))
}

// Whether it takes a point that's beside the wall between these corners to the wall's other side.
// The same room may be on both.
pub fn Scale.passes_wall(self, point: Point, from: Point, to: Point) -> Bool {
  is_beside = if (to.x - from.x).abs() >= (to.y - from.y).abs() {
    min(from.x, to.x) <= point.x <= max(from.x, to.x)
  } else {
    min(from.y, to.y) <= point.y <= max(from.y, to.y)
  }

  before = Line { from: unscaled(from), to: unscaled(to) }.side_of(unscaled(point))
  after = Line { from: @snap(from), to: @snap(to) }.side_of(@snap(point))
  is_beside and before * after < 0
}

fn unscaled(point: Point) -> Dot { Dot { x: point.x, y: point.y } }

// Whether an odd number of walls pass through the dot or to its left.
fn is_inside(dot: Dot, corners: [Dot]) -> Bool {
  var walls = 0
  for wall in walls_of(corners) {
    if wall.crosses_row(dot.y) and wall.downward().side_of(dot) <= 0 { walls += 1 }
  }

  walls % 2 == 1
}

// Divides, and rounds a half up.
pub fn nearest(dividend: Int, divisor: Int) -> Int {
  require divisor > 0

  (2 * dividend + divisor).floor_div(2 * divisor)
}

// Returns how many moves a chess king needs from one dot to the other.
pub fn distance(a: Dot, b: Dot) -> Int { max((a.x - b.x).abs(), (a.y - b.y).abs()) }

// The straight line between two dots, such as a wall from one corner of a room to the next.
pub data Line { from: Dot, to: Dot }

// Goes round a room, and gives the wall from each corner to the next.
pub fn walls_of(corners: [Dot]) -> Perimeter { Perimeter { corners, at: 0 } }

pub type Perimeter { corners: [Dot], at: Size }

pub Perimeter is Iterator {
  fn next(edit self) -> Line? {
    if @at >= @corners.size { return none }
    (from, to) = wall_ends(@corners, @at)
    @at += 1
    Line { from, to }
  }
}

// Returns the ends of the wall that starts at this corner, whether they're dots or a plan's points.
pub fn wall_ends<T: Plain>(corners: [T], at: Int) -> (T, T) {
  (corners[at], corners[if at + 1 < corners.size { at + 1 } else { 0 }])
}

fn Line.reversed(self) -> Line { Line { from: @to, to: @from } }

// Returns the same line, from its top end.
pub fn Line.downward(self) -> Line {
  if @from.y <= @to.y { self } else { @reversed() }
}

// Returns the same line, from its left end.
pub fn Line.rightward(self) -> Line {
  if @from.x <= @to.x { self } else { @reversed() }
}

// A wall doesn't cross the row of its lower end, so an even number of a room's walls cross each
// row.
pub fn Line.crosses_row(self, y: Int) -> Bool { min(@from.y, @to.y) <= y < max(@from.y, @to.y) }

pub fn Line.steps(self) -> Int { distance(@from, @to) }

// Returns the dot that `trace_path` gives it at this step.
pub fn Line.dot_at(self, step: Int) -> Dot {
  steps = @steps()
  if steps == 0 { return @from }
  Dot { x: between(@from.x, @to.x, step, steps), y: between(@from.y, @to.y, step, steps) }
}

// Returns 1 for a dot on one side of it, -1 for a dot on the other, and 0 for one in line with it.
pub fn Line.side_of(self, dot: Dot) -> Int {
  (x, y) = (i128(@to.x - @from.x), i128(@to.y - @from.y))
  Int((x * (dot.y - @from.y) - y * (dot.x - @from.x)).sign())
}

// Whether they cross or touch. Their dots won't do for this, since two slanted lines can cross
// without sharing one.
pub fn Line.meets(self, other: Line) -> Bool {
  @side_of(other.from) * @side_of(other.to) <= 0
    and other.side_of(@from) * other.side_of(@to) <= 0
    and Rect.around([@from, @to]).overlaps(Rect.around([other.from, other.to]))
}

pub spec fn is_unbroken(path: [Dot]) -> Bool {
  every at in 1..path.size {
    -1 <= path[at].x - path[at - 1].x <= 1 and -1 <= path[at].y - path[at - 1].y <= 1
  }
}

pub spec fn is_within(dots: [Dot], area: Rect) -> Bool {
  every dot in dots { area.has(dot.x, dot.y) }
}

// Returns the dots of the straight lines from each corner to the next, in order.
pub fn trace_path(corners: [Dot]) -> List<Dot> {
  require not corners.is_empty()
  claim result.first() == corners.first() and result.last() == corners.last()
  claim every corner in corners { result.has(corner) }
  claim is_unbroken(result)
  claim every area: Rect {
    if is_within(corners, area) { is_within(result, area) }
  }

  var path: List<Dot> = [corners[0]]
  for at in 1..corners.size { extend_path(edit path, corners[at]) }
  path
}

fn extend_path(edit path: List<Dot>, to: Dot) {
  require not path.is_empty()
  claim path.starts_with(old path) and path.last() == to
  claim if is_unbroken(old path) { is_unbroken(path) }
  claim every area: Rect {
    if is_within(old path, area) and area.has(to.x, to.y) { is_within(path, area) }
  }

  from = path[path.size - 1]
  steps = distance(from, to)
  for step in 1..steps + 1 {
    invariant path.size > 0
      and if steps > 0 {
        path[path.size - 1].x == between(from.x, to.x, step - 1, steps)
          and path[path.size - 1].y == between(from.y, to.y, step - 1, steps)
      }

    proof moves_one_dot_at_most(from.x, to.x, step, steps)
    proof moves_one_dot_at_most(from.y, to.y, step, steps)
    path.push(Dot { x: between(from.x, to.x, step, steps), y: between(from.y, to.y, step, steps) })
  }
}

// Returns the first column of the dots that `trace_path` gives a line in row y, and the one after
// the last.
pub fn columns_in_row(top: Dot, bottom: Dot, y: Int) -> (Int, Int) {
  require top.y <= y <= bottom.y

  (run, rise) = ((bottom.x - top.x).abs(), bottom.y - top.y)
  if run == 0 { return (top.x, top.x + 1) }
  if run <= rise {
    x = between(top.x, bottom.x, y - top.y, rise)
    return (x, x + 1)
  }

  // It takes a step for each column, and those that are within half a dot of the row land on it.
  first = if y == top.y { 0 } else { ((2 * (y - top.y) - 1) * run).ceil_div(2 * rise) }
  end = if y == bottom.y { run + 1 } else { ((2 * (y - top.y) + 1) * run).ceil_div(2 * rise) }
  if top.x < bottom.x { (top.x + first, top.x + end) } else { (top.x + 1 - end, top.x + 1 - first) }
}

// Rounds the exact position, so a line has the same dots whichever end it's drawn from.
fn between(from: Int, to: Int, step: Int, steps: Int) -> Int {
  require steps > 0

  from + nearest((to - from) * step, steps)
}

proof fn moves_one_dot_at_most(from: Int, to: Int, step: Int, steps: Int) {
  require steps > 0, -steps <= to - from <= steps, 1 <= step <= steps
  claim -1 <= between(from, to, step, steps) - between(from, to, step - 1, steps) <= 1
  claim min(from, to) <= between(from, to, step, steps) <= max(from, to)
}
