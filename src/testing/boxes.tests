// Plans of rectangular rooms with level or upright doors, and a plain version of which faces are a
// door's own. They're at one dot to a unit, and their rooms are smooth, so only walls and routes
// are raised.
import random
import ../drawing { Drawing }
import ../report
import ./helpers { drawn }

pub const side = 48

// Everything here is written for an upright door. A level one is the same with x and y swapped.
pub fn swapped(x: Int, y: Int, is_level: Bool) -> (Int, Int) {
  if is_level { (y, x) } else { (x, y) }
}

pub fn written(points: [(Int, Int)], is_level: Bool) -> Text {
  points.map(((x, y)) => if is_level { "{y},{x}" } else { "{x},{y}" }).join(" ")
}

pub data BoxPage { drawing: Drawing }

pub fn draw_lines(lines: [Text]) -> BoxPage {
  BoxPage { drawing: drawn(side + 2, side + 2, lines.join("\n")) }
}

pub fn BoxPage.is_raised(self, x: Int, y: Int, is_level: Bool) -> Bool {
  (column, row) = swapped(x, y, is_level)
  0 <= column <= side and 0 <= row <= side and @drawing.dots.is_raised(column, row)
}

// Whether there's nothing within four dots, straight ahead of this one or behind it.
pub fn BoxPage.is_passable(self, x: Int, y: Int, is_level: Bool) -> Bool {
  List.filled_by(9, at => x - 4 + at).all(near => not @is_raised(near, y, is_level))
}

// Returns what the report says of the feature at this position in the plan.
pub fn BoxPage.complaint(self, at: Int) -> Text {
  findings = @drawing.findings.filter(finding => finding.source.line == at + 3)
  report.write([], [], findings).lines().filter(line => line.starts_with("line")).join("\n")
}

pub data Box { left: Int, top: Int, right: Int, bottom: Int }

fn Box.turned(self, is_level: Bool) -> Box {
  if is_level {
    Box { left: @top, top: @left, right: @bottom, bottom: @right }
  } else {
    self
  }
}

pub fn Box.line(self, is_level: Bool) -> Text {
  corners = [(@left, @top), (@right, @top), (@right, @bottom), (@left, @bottom)]
  "room r smooth {written(corners, is_level)}"
}

// Its posts are at `top` and `bottom`.
pub data BoxDoor { x: Int, top: Int, bottom: Int, is_level: Bool }

pub fn BoxDoor.line(self) -> Text { "door {written([(@x, @top), (@x, @bottom)], @is_level)}" }

pub data BoxPlan { rooms: List<Box>, doors: List<BoxDoor> }

pub fn on_page(place: Int) -> Int { place.clamp(0, side) }

// Returns a room that overlaps this one, shares its wall or is a few dots from it. Some are
// slivers.
fn any_neighbor(room: Box, edit rng: random.Rng) -> Box {
  gap = [-2, -1, 0, 1, 1, 2, 2, 3, 4, 5][rng.below(10)]
  width = [1, 2, 3, 8, 12, 12][rng.below(6)]
  left = if rng.below(2) == 0 { room.right + gap } else { room.left - gap - width }
  top = room.top + rng.below(13) - 6
  Box {
    left: on_page(left),
    top: on_page(top),
    right: on_page(left + width),
    bottom: on_page(top + 3 + rng.below(16)),
  }
}

// Most doors lie along one of the room's walls, and the rest are beside it or run past its end.
fn any_door(room: Box, is_level: Bool, edit rng: random.Rng) -> BoxDoor {
  wall = [room.left, room.right][rng.below(2)]
  top = min(room.top + rng.below(max(room.bottom - room.top - 3, 1)), side - 1)
  x = on_page(wall + [0, 0, 0, 0, 0, 0, -1, 1][rng.below(8)])
  BoxDoor { x, top, bottom: on_page(top + 1 + rng.below(7)), is_level }
}

fn any_plan(edit rng: random.Rng) -> BoxPlan {
  var rooms: List<Box> = [Box { left: 17, top: 17, right: 31, bottom: 31 }], doors = List<BoxDoor>()
  for _ in 0..1 + rng.below(6) {
    is_level = rng.below(2) == 0
    room = rooms[rng.below(rooms.size)].turned(is_level)
    rooms.push(any_neighbor(room, edit rng).turned(is_level))
  }

  for _ in 0..1 + rng.below(6) {
    is_level = rng.below(2) == 0
    doors.push(any_door(rooms[rng.below(rooms.size)].turned(is_level), is_level, edit rng))
  }

  BoxPlan { rooms, doors }
}

// A door's position in the plan is its position in `doors`.
pub fn BoxPlan.lines(self) -> List<Text> {
  @doors.map(door => door.line()) + @rooms.map(room => room.line(false))
}

// One plan seldom has a door at an awkward place, so each seed draws several.
pub fn box_plans(seed: u32) -> List<BoxPlan> {
  var rng = random.new(seed)
  List.filled_by(20, _ => any_plan(edit rng))
}

pub fn BoxDoor.rows(self) -> List<Int> { List.filled_by(@bottom - @top - 1, at => @top + 1 + at) }

pub fn is_wall(rooms: [Box], x: Int, y: Int) -> Bool {
  rooms.any(room => {
    room.left <= x <= room.right
      and room.top <= y <= room.bottom
      and (x == room.left or x == room.right or y == room.top or y == room.bottom)
  })
}

// Whether some of this room's floor is between two columns, at a height that's given in half dots.
fn Box.has_floor(self, x: Int, other_x: Int, half_y: Int) -> Bool {
  max(@left, min(x, other_x)) < min(@right, max(x, other_x)) and 2 * @top < half_y < 2 * @bottom
}

// With no dot between its posts, it's enough that one of them is on a wall.
pub fn BoxDoor.is_along(self, rooms: [Box]) -> Bool {
  if @rows().is_empty() {
    return is_wall(rooms, @x, @top) or is_wall(rooms, @x, @bottom)
  }

  @rows().all(row => is_wall(rooms, @x, row))
}

// The plain version of what a door opens. The rooms are turned so that it's upright.
fn BoxDoor.opens(self, rooms: [Box], x: Int, y: Int) -> Bool {
  @top < y < @bottom and @is_own_wall(rooms, x, y)
}

// Whether a dot is in one of the faces of the door's wall.
pub fn BoxDoor.is_own_wall(self, rooms: [Box], x: Int, y: Int) -> Bool {
  if (x - @x).abs() > 2 { return false }
  if x == @x { return true }

  is_partition = rooms.any(room => {
    (y == room.top or y == room.bottom)
      and room.left <= x <= room.right
      and room.right - room.left > 1
  })

  // At a corner, the wall goes on to only one side of the dot.
  halves = [2 * y - 1, 2 * y + 1].filter(half_y => {
    rooms.any(
      room => (x == room.left or x == room.right) and 2 * room.top < half_y < 2 * room.bottom
    )
  })

  @is_along(rooms)
    and not is_partition
    and not halves.is_empty()
    and not halves.any(half_y => rooms.any(room => room.has_floor(@x, x, half_y)))
}

// Returns the rooms, turned so that this door is upright.
pub fn BoxPlan.rooms_for(self, door: BoxDoor) -> List<Box> {
  @rooms.map(room => room.turned(door.is_level))
}

// Whether a dot of the page is a wall that no door opens.
pub fn BoxPlan.is_standing(self, column: Int, row: Int) -> Bool {
  is_wall(@rooms, column, row) and not @doors.any(door => {
    (x, y) = swapped(column, row, door.is_level)
    door.opens(@rooms_for(door), x, y)
  })
}
