// Finds the other faces of a door's wall. Rooms that are measured from the inside each have a wall
// of their own, so a thick wall is drawn as lines that run side by side.
//
// Dots here are as the door sees them: x counts along it, and y is how far behind it they are, on
// one side or the other.
import ../atlas { Atlas }
import ../geometry { Line, nearest, trace_path, walls_of }
import ../grid { Dot, Grid }
import ./doorway { Doorway }

// A door opens faces that are up to this many dots behind it.
pub const max_depth = 2

// Returns those of a room's walls that reach the columns from `first` up to `end`, each going
// right.
fn walls_in_columns(doorway: Doorway, corners: [Dot], first: Int, end: Int) -> List<Line> {
  walls_of(corners).filter_map(line => {
    wall = doorway.view_line(line).rightward()
    if first <= wall.to.x and wall.from.x < end { wall } else { none }
  })
}

// Returns the dot at which a rightward wall crosses column x. That's where it's drawn, but unlike
// `Line.dot_at` this gives a steep wall just one dot in each column, so that crossings come in
// pairs.
fn dot_in_column(wall: Line, x: Int) -> Dot {
  Line { from: left, to: right } = wall
  Dot { x, y: left.y + nearest((right.y - left.y) * (x - left.x), right.x - left.x) }
}

// One half of a dot. At a corner the wall goes on to one side only, and a floor on the other side
// isn't in its way.
data Half { dot: Dot, is_left: Bool }

// Returns the halves at which a room's walls cross the columns from `first` up to `end`. They come
// in pairs, with the room's floor between. Floors won't do for this, since it rounds a slanted wall
// another way than it's drawn.
fn crossings(outline: [Line], first: Int, end: Int) -> List<Half> {
  var found = List<Half>()
  for wall in outline {
    for x in max(wall.from.x, first)..min(wall.to.x + 1, end) {
      if x > wall.from.x {
        found.push(Half { dot: dot_in_column(wall, x), is_left: true })
      }

      if x < wall.to.x {
        found.push(Half { dot: dot_in_column(wall, x), is_left: false })
      }
    }
  }

  found.sort_by_int(half => (2 * half.dot.x + Int(half.is_left)) * 2 * grid.max_side + half.dot.y)
  found
}

// Returns the dots of the wall's other faces, between the door's posts and for so many steps
// `beyond` each. A slanted door has none, since its own sections are deep enough to take them in.
pub fn find(doorway: Doorway, beyond: Int, rooms: Atlas, outlines: Grid) -> List<Dot> {
  if doorway.is_slanted() or not doorway.is_along(outlines) { return [] }

  // Most doors have nothing behind them.
  (first, end) = (1 - beyond, doorway.steps + beyond)
  area = doorway.strip(first, end, max_depth)
  if outlines.count(area) == outlines.count(doorway.strip(first, end, 0)) { return [] }
  find_among(doorway, rooms.rooms_near(area).map(room => rooms.corners_of(room)), first, end)
}

// Returns those in the columns from `first` up to `end`. `shapes` has every room that's near them.
fn find_among(doorway: Doorway, shapes: [[Dot]], first: Int, end: Int) -> List<Dot> {
  var walls = List<Half>(), beyond_floor = Set<Half>(), kept = Set<Dot>()
  for corners in shapes {
    outline = walls_in_columns(doorway, corners, first, end)
    for wall in outline {
      // Only a steep wall is a partition here. An oblique one is opened like a face, unless there's
      // a floor between it and the door.
      if doorway.angle_of(wall) == :steep {
        kept.extend(trace_path([wall.from, wall.to]).filter(dot => is_just_behind(dot)))
      }
    }

    for ends in crossings(outline, first, end).chunks(2) {
      walls.extend(ends.filter(half => is_just_behind(half.dot)))
      for y in -max_depth..=max_depth {
        if max(ends[0].dot.y, min(y, 0)) < min(ends[1].dot.y, max(y, 0)) {
          beyond_floor.add(Half { ..ends[0], dot: Dot { ..ends[0].dot, y } })
        }
      }
    }
  }

  for half in walls {
    if beyond_floor.has(half) { kept.add(half.dot) }
  }

  walls.map(half => half.dot).filter(dot => not kept.has(dot))
}

fn is_just_behind(dot: Dot) -> Bool { 1 <= dot.y.abs() <= max_depth }
