// Finds a part of a room that the room's own walls shut a finger out of. It goes down the outline a
// row at a time, and keeps each row as runs of dots, so the cost goes by the length of the walls.
import graph { UnionFind }
import ./geometry { Line, walls_of }
import ./grid { Dot, Rect }
import ./touch { fingertip, fingertip_reach, min_opening }

// It includes `left`, and not `right`.
data Run { left: Int, right: Int }

// Returns the middle of the first place, in reading order, where a fingertip fits and that a finger
// can't get to from the very first. A finger gets through wherever a square of `min_opening` does.
pub fn find_shut_off(corners: [Dot]) -> Dot? {
  if is_plainly_convex(corners) { return none }

  // `clear[n]` has the columns that are floor in the latest row, and in the n rows above it.
  var clear = List.filled(fingertip, List<Run>()), regions = Regions {}
  each_row(corners, (y, floor) => {
    // Between upright walls, a row soon has nothing to add to those above it.
    if clear.all(runs => runs == floor) { return }

    for n in reverse 1..fingertip { overlap(clear[n - 1], floor, edit clear[n]) }
    clear[0].clear()
    clear[0].extend(floor)
    regions.add_row(clear[min_opening - 1])
    for run in clear[fingertip - 1] {
      if run.right - run.left >= fingertip {
        regions.add_place(Dot { x: run.left + fingertip_reach, y: y - fingertip_reach })
      }
    }
  })

  regions.first_apart()
}

// Most rooms are. A fingertip can go straight from place to place in one, and rounding the walls
// takes less than a dot from each side of its way. Five corners that turn alike may be a star.
fn is_plainly_convex(corners: [Dot]) -> Bool {
  if corners.size > 4 { return false }

  var turns = 0, previous = corners[corners.size - 1]
  for wall in walls_of(corners) {
    turns += wall.side_of(previous)
    previous = wall.from
  }

  turns.abs() == corners.size
}

fn Run.shared_with(self, other: Run) -> Run {
  Run { left: max(@left, other.left), right: min(@right, other.right) }
}

fn Run.is_passable(self) -> Bool { @right - @left >= min_opening }

// Finds the columns that are in both rows, wherever that's enough for a finger to get through.
fn overlap(upper: [Run], lower: [Run], edit found: List<Run>) {
  found.clear()
  each_passage(upper, lower, (above, below) => found.push(upper[above].shared_with(lower[below])))
}

// Calls visit with the positions of each two runs that a finger can go between, from left to right.
inline fn each_passage(upper: [Run], lower: [Run], visit: fn(Int, Int)) {
  var above = 0, below = 0
  while above < upper.size and below < lower.size {
    if upper[above].shared_with(lower[below]).is_passable() { visit(above, below) }
    if upper[above].right < lower[below].right { above += 1 } else { below += 1 }
  }
}

// The stretches of floor that a finger can slide around in. Two that start apart may be joined
// further down. `runs` is the latest row, and `numbers` has the region of each run.
type Regions {
  runs: List<Run> = [],
  numbers: List<Int> = [],
  first_places: List<Dot?> = [],
  joined: UnionFind = UnionFind(),
}

fn Regions.add_row(edit self, runs: [Run]) {
  var inherited: List<Int?> = List.filled(runs.size, none)
  each_passage(@runs, runs, (above, below) => {
    if inherited[below] is some(number) {
      _ = @joined.union(number, @numbers[above])
    } else {
      inherited[below] = @numbers[above]
    }
  })

  @numbers = inherited.map(number => number else @start())
  @runs = runs
}

// Returns the number of a new region.
fn Regions.start(edit self) -> Int {
  @first_places.push(none)
  @first_places.size - 1
}

// Notes a place where a fingertip fits, whose bottom row is the latest.
fn Regions.add_place(edit self, middle: Dot) {
  edit first = @first_places[@numbers[@runs.partition_point(run => run.right <= middle.x)]]
  if first is none { first = middle }
}

// Returns the first place that isn't joined to the very first.
fn Regions.first_apart(edit self) -> Dot? {
  var places = List<(Dot, Int)>()
  for number, place in @first_places {
    if place is some(dot) { places.push((dot, @joined.find(number))) }
  }

  places.sort_by(((dot, _)) => (dot.y, dot.x))
  places.first_where(((_, region)) => region != places[0].1).map(((dot, _)) => dot)
}

// Calls visit with each row of a room from the top down, and the runs of floor between its walls.
inline fn each_row(corners: [Dot], visit: fn(Int, [Run])) {
  var waiting = walls_of(corners).map(wall => wall.downward())
  waiting.sort_by_int(wall => -wall.from.y)
  bounds = Rect.around(corners)

  // `row` has each wall that's in the latest row, and the dots that it's drawn at there.
  var row = List<(Line, Run)>(), floor = List<Run>()
  for y in bounds.top..bounds.bottom {
    row.retain(((wall, _)) => y <= wall.to.y)
    while waiting.last()?.from.y == y and waiting.pop() is some(wall) {
      row.push((wall, Run { left: 0, right: 0 }))
    }

    for edit (wall, dots) in row {
      (left, right) = geometry.columns_in_row(wall.from, wall.to, y)
      dots = Run { left, right }
    }

    row.sort_by_int(((_, dots)) => dots.left)
    floor.clear()
    var is_inside = false, left = 0
    for (wall, dots) in row {
      if is_inside and left < dots.left { floor.push(Run { left, right: dots.left }) }
      left = max(left, dots.right)
      if wall.crosses_row(y) { is_inside = not is_inside }
    }

    visit(y, floor)
  }
}
