// Brings a plan's points and lines onto the grid. It's all in whole numbers, so two rooms that
// share a wall draw the same dots for it.
import ./grid { Dot }
import ./plan { Extent, Length, Page, Point }

// So many steps from dot to dot stand for so many of the plan's units, across and down alike.
pub data Scale { steps: Length, units: Length }

// Returns the largest scale at which the extent fits. The page's last column and row are kept
// spare, for the second half of a route's width.
pub fn Scale.to_fit(page: Page, extent: Extent) -> Scale {
  across = Scale { steps: page.width - 2, units: extent.width }
  down = Scale { steps: page.height - 2, units: extent.height }
  if across.steps * down.units <= down.steps * across.units { across } else { down }
}

pub fn Scale.snap(self, point: Point) -> Dot {
  Dot { x: nearest(point.x * @steps, @units), y: nearest(point.y * @steps, @units) }
}

// Divides, and rounds a half up.
pub fn nearest(dividend: Int, divisor: Int) -> Int {
  require divisor > 0

  (2 * dividend + divisor).floor_div(2 * divisor)
}

// Returns how many moves a chess king needs from one dot to the other.
pub fn distance(a: Dot, b: Dot) -> Int { max((a.x - b.x).abs(), (a.y - b.y).abs()) }

// Returns the dots of the straight lines from each corner to the next, in order.
pub fn trace_path(corners: [Dot]) -> List<Dot> {
  require not corners.is_empty()

  var path: List<Dot> = [corners[0]]
  for at in 1..corners.size { extend_path(edit path, corners[at]) }
  path
}

fn extend_path(edit path: List<Dot>, to: Dot) {
  require not path.is_empty()

  from = path[path.size - 1]
  steps = distance(from, to)
  for step in 1..steps + 1 {
    path.push(Dot { x: between(from.x, to.x, step, steps), y: between(from.y, to.y, step, steps) })
  }
}

// Rounds the exact position, so a line has the same dots whichever end it's drawn from.
fn between(from: Int, to: Int, step: Int, steps: Int) -> Int {
  require steps > 0

  from + nearest((to - from) * step, steps)
}
