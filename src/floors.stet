// Which room each dot of the page belongs to. Each row is kept as runs of dots, so the cost goes by
// the length of the walls, and not by the area that they enclose.
import ./geometry { Line, walls_of }
import ./grid { Dot, Grid, Rect, Side }

// It includes `left`, and not `right`. A room is known by its position in the plan.
data Run { left: Int, right: Int, room: Int }

pub type Floors { room_count: Size, rows: List<List<Run>> }
  claim every row in @rows { is_orderly(row) }

// Whether its runs are in order, and none is empty or overlaps another.
spec fn is_orderly(row: [Run]) -> Bool {
  every at in 0..row.size {
    row[at].left < row[at].right and every earlier in 0..at { row[earlier].right <= row[at].left }
  }
}

// Whether a dot is on this room's floor.
pub spec fn Floors.has(self, room: Int, x: Int, y: Int) -> Bool {
  0 <= y < @rows.size and any run in @rows[y] { run.room == room and run.left <= x < run.right }
}

// Whether two rooms have dots at most `reach` columns and rows apart.
pub spec fn Floors.are_near(self, first: Int, second: Int, reach: Int) -> Bool {
  any a: Dot {
    any b: Dot {
      @has(first, a.x, a.y)
        and @has(second, b.x, b.y)
        and -reach <= a.x - b.x <= reach
        and -reach <= a.y - b.y <= reach
    }
  }
}

spec fn Run.is_near(self, other: Run, reach: Int) -> Bool {
  other.left < @right + reach and @left < other.right + reach
}

// Where rooms overlap, the smaller one is on top, so a booth can stand in a hall. Of two that are
// the same size, the later one is.
pub fn Floors.new(height: Side, shapes: [List<Dot>]) -> Floors {
  var rows = List.filled(height, List<Run>())
  areas = shapes.map(corners => twice_the_area(corners))
  for room in areas.sorted_indexes((a, b) => a > b) {
    for ends in crossings(shapes[room]).chunks(2) {
      if ends[0].x < ends[1].x {
        lay_run(edit rows[ends[0].y], Run { left: ends[0].x, right: ends[1].x, room })
      }
    }
  }

  Floors { room_count: shapes.size, rows }
}

fn twice_the_area(corners: [Dot]) -> Int {
  var total = 0
  for wall in walls_of(corners) { total += wall.from.x * wall.to.y - wall.to.x * wall.from.y }

  total.abs()
}

// Returns the first dot at or after each place where a wall crosses a row, in reading order. A wall
// doesn't cross the row of its lower end, so each row has an even number, and the floor lies
// between each pair.
//
// A wall is drawn at the nearest dots, but this rounds up on purpose. A dot is then on a room's
// floor just if it's inside the exact outline, so rooms that share a wall never share a dot of
// floor.
pub fn crossings(corners: [Dot]) -> List<Dot> {
  var found = List<Dot>()
  for wall in walls_of(corners) {
    Line { from: top, to: bottom } = wall.downward()
    for y in top.y..bottom.y {
      found.push(Dot {
        x: top.x + ((bottom.x - top.x) * (y - top.y)).ceil_div(bottom.y - top.y),
        y,
      })
    }
  }

  found.sort_by_int(dot => dot.y * (grid.max_side + 1) + dot.x)
  found
}

// Puts a run on top of a row, and keeps whatever sticks out at either end.
fn lay_run(edit row: List<Run>, run: Run) {
  proved require is_orderly(row) and run.left < run.right
  claim is_orderly(row)

  first = row.partition_point(other => other.right <= run.left)
  end = row.partition_point(other => other.left < run.right)
  if first == end {
    row.insert(first, run)
    return
  }

  before = Run { ..row[first], right: run.left }
  after = Run { ..row[end - 1], left: run.right }
  row[first] = run
  row.remove_range(first + 1, end)
  if after.left < after.right { row.insert(first + 1, after) }
  if before.left < before.right { row.insert(first, before) }
}

pub fn Floors.room_at(self, dot: Dot) -> Int? {
  claim every room: Int { (result == room) == @has(room, dot.x, dot.y) }

  row = try @rows.get(dot.y)
  run = try row.get(row.partition_point(other => other.right <= dot.x))
  if run.left <= dot.x { run.room } else { none }
}

// Calls visit with a room and a strip of its floor, one dot high, until it has covered every floor.
pub inline fn Floors.each_strip(self, visit: fn(Int, Rect)) {
  for y, row in @rows {
    for run in row {
      visit(run.room, Rect { left: run.left, top: y, right: run.right, bottom: y + 1 })
    }
  }
}

// Returns, for each room, whether any of these dots is on its floor.
pub fn Floors.rooms_with(self, dots: Grid) -> List<Bool> {
  var found = List.filled(@room_count, false)
  @each_strip((room, strip) => if not found[room] { found[room] = not dots.is_blank(strip) })
  found
}

// Returns, for each room, how many of these dots are on its floor.
pub fn Floors.count_by_room(self, dots: Grid) -> List<Int> {
  var counts = List.filled(@room_count, 0)
  @each_strip((room, strip) => counts[room] += dots.count(strip))
  counts
}

// Returns each pair of rooms that have dots at most `reach` columns and rows apart. The earlier
// room of a pair is first, and the pairs are in order.
pub fn Floors.touching(self, reach: Size) -> List<(Int, Int)> {
  claim every first: Int {
    every second: Int {
      if first < second and @are_near(first, second, reach) { result.has((first, second)) }
    }
  }

  var pairs = Set<(Int, Int)>()
  for y, row in @rows {
    invariant lists_rows(@rows, y, reach, pairs)

    // A row that repeats the one above it can't bring any two rooms closer.
    if y > 0 and row == @rows[y - 1] { continue }
    for above in max(y - reach, 0)..y + 1 {
      invariant lists_rows(@rows, y, reach, pairs)
      invariant every done in max(y - reach, 0)..above {
        lists_touching(row, @rows[done], reach, pairs)
      }

      add_touching(row, @rows[above], reach, edit pairs)
    }
  }

  pairs.keys().sorted()
}

// Whether `pairs` has the rooms that touch in the rows before `end`.
spec fn lists_rows(rows: [List<Run>], end: Int, reach: Int, pairs: Set<(Int, Int)>) -> Bool {
  every y in 0..min(end, rows.size) {
    every above in max(y - reach, 0)..y + 1 { lists_touching(rows[y], rows[above], reach, pairs) }
  }
}

spec fn lists_touching(row: [Run], others: [Run], reach: Int, pairs: Set<(Int, Int)>) -> Bool {
  every run in row {
    every other in others { is_listed(run, other, reach, pairs) }
  }
}

spec fn is_listed(run: Run, other: Run, reach: Int, pairs: Set<(Int, Int)>) -> Bool {
  if run.room != other.room and run.is_near(other, reach) {
    pairs.has((min(run.room, other.room), max(run.room, other.room)))
  }
}

fn add_touching(row: [Run], others: [Run], reach: Size, edit pairs: Set<(Int, Int)>) {
  proved require is_orderly(row) and is_orderly(others)
  claim every pair in old pairs { pairs.has(pair) }
  claim lists_touching(row, others, reach, pairs)

  var first = 0
  for at, run in row {
    invariant 0 <= first <= others.size
      and if at < row.size {
        every i in 0..first { others[i].right + reach <= row[at].left }
      }

    while first < others.size and others[first].right + reach <= run.left { first += 1 }
    for i in first..others.size {
      invariant lists_touching(row[..at], others, reach, pairs)
      invariant every j in 0..i { is_listed(run, others[j], reach, pairs) }

      other = others[i]
      if other.left >= run.right + reach { break }
      if other.room != run.room {
        pairs.add((min(run.room, other.room), max(run.room, other.room)))
      }
    }
  }
}
