// Checks the rules for doors on whole pages, a dot at a time and with its own arithmetic. Plans are
// at one dot to a unit, and their rooms are smooth, so only walls and routes are raised.
import random
import ./drawing { Drawing }
import ./parser
import ./report

const side = 48

// Everything here is written for an upright door. A level one is the same with x and y swapped.
fn swapped(x: Int, y: Int, is_level: Bool) -> (Int, Int) {
  if is_level { (y, x) } else { (x, y) }
}

fn written(points: [(Int, Int)], is_level: Bool) -> Text {
  points.map(((x, y)) => if is_level { "{y},{x}" } else { "{x},{y}" }).join(" ")
}

fn drawn(lines: [Text]) -> Drawing {
  drawing.draw(parser.parse("page {side + 2} {side + 2}\nextent {side} {side}\n{lines.join("\n")}"))
}

fn Drawing.is_raised(self, x: Int, y: Int, is_level: Bool) -> Bool {
  (column, row) = swapped(x, y, is_level)
  0 <= column <= side and 0 <= row <= side and @dots.is_raised(column, row)
}

// Whether there's nothing within four dots, straight ahead of this one or behind it.
fn Drawing.is_passable(self, x: Int, y: Int, is_level: Bool) -> Bool {
  List.filled_by(9, at => x - 4 + at).all(near => not @is_raised(near, y, is_level))
}

// Returns what the report says of the feature at this position in the plan.
fn Drawing.complaint(self, at: Int) -> Text {
  findings = @findings.filter(finding => finding.source.line == at + 3)
  report.write([], [], findings).lines().filter(line => line.starts_with("line")).join("\n")
}

data Box { left: Int, top: Int, right: Int, bottom: Int }

fn Box.turned(self, is_level: Bool) -> Box {
  if is_level {
    Box { left: @top, top: @left, right: @bottom, bottom: @right }
  } else {
    self
  }
}

fn Box.line(self, is_level: Bool) -> Text {
  corners = [(@left, @top), (@right, @top), (@right, @bottom), (@left, @bottom)]
  "room r smooth {written(corners, is_level)}"
}

// Its posts are at `top` and `bottom`.
data Door { x: Int, top: Int, bottom: Int, is_level: Bool }

fn Door.line(self) -> Text { "door {written([(@x, @top), (@x, @bottom)], @is_level)}" }

data Sample { rooms: List<Box>, doors: List<Door> }

fn on_page(place: Int) -> Int { place.clamp(0, side) }

// Returns a room that overlaps this one, shares its wall or is a few dots from it. Some are
// slivers.
fn any_neighbor(room: Box, edit rng: random.Rng) -> Box {
  gap = [-2, -1, 0, 1, 1, 2, 2, 3, 4, 5][rng.below(10)]
  width = [1, 2, 3, 8, 12, 12][rng.below(6)]
  left = if rng.below(2) == 0 { room.right + gap } else { room.left - gap - width }
  top = room.top + rng.below(13) - 6
  Box {
    left: on_page(left),
    top: on_page(top),
    right: on_page(left + width),
    bottom: on_page(top + 3 + rng.below(16)),
  }
}

// Most doors lie along one of the room's walls, and the rest are beside it or run past its end.
fn any_door(room: Box, is_level: Bool, edit rng: random.Rng) -> Door {
  wall = [room.left, room.right][rng.below(2)]
  top = min(room.top + rng.below(max(room.bottom - room.top - 3, 1)), side - 1)
  x = on_page(wall + [0, 0, 0, 0, 0, 0, -1, 1][rng.below(8)])
  Door { x, top, bottom: on_page(top + 1 + rng.below(7)), is_level }
}

fn sample(edit rng: random.Rng) -> Sample {
  var rooms: List<Box> = [Box { left: 17, top: 17, right: 31, bottom: 31 }], doors = List<Door>()
  for _ in 0..1 + rng.below(6) {
    is_level = rng.below(2) == 0
    room = rooms[rng.below(rooms.size)].turned(is_level)
    rooms.push(any_neighbor(room, edit rng).turned(is_level))
  }

  for _ in 0..1 + rng.below(6) {
    is_level = rng.below(2) == 0
    doors.push(any_door(rooms[rng.below(rooms.size)].turned(is_level), is_level, edit rng))
  }

  Sample { rooms, doors }
}

// A door's position in the plan is its position in `doors`.
fn Sample.lines(self) -> List<Text> {
  @doors.map(door => door.line()) + @rooms.map(room => room.line(false))
}

// One plan seldom has a door at an awkward place, so each seed draws several.
fn samples(seed: u32) -> List<Sample> {
  var rng = random.new(seed)
  List.filled_by(20, _ => sample(edit rng))
}

fn Door.rows(self) -> List<Int> { List.filled_by(@bottom - @top - 1, at => @top + 1 + at) }

fn is_wall(rooms: [Box], x: Int, y: Int) -> Bool {
  rooms.any(room => {
    room.left <= x <= room.right
      and room.top <= y <= room.bottom
      and (x == room.left or x == room.right or y == room.top or y == room.bottom)
  })
}

// Whether the door's wall has a gap of just one dot in this row, in any of its faces.
fn Drawing.is_slit(self, x: Int, y: Int, is_level: Bool) -> Bool {
  [x - 2, x - 1, x, x + 1, x + 2].any(
    face => @is_raised(face, y - 1, is_level) and @is_raised(face, y + 1, is_level)
  )
}

test "a finger can go straight through every door, or the report names it" (seed: u32) {
  for plan in samples(seed) {
    page = drawn(plan.lines())
    for at, door in plan.doors {
      rooms = plan.rooms.map(room => room.turned(door.is_level))
      ways = door.rows().filter(y => page.is_passable(door.x, y, door.is_level))
      is_open = ways.any(y => not page.is_slit(door.x, y, door.is_level))
      is_sound = door.rows().size >= 2 and door.rows().all(y => is_wall(rooms, door.x, y))
      expect (page.complaint(at) == "") == (is_sound and is_open)
      expect page.complaint(at).contains("is blocked") == (is_sound and ways.is_empty())
    }
  }
}

type Slope = Int where -4 <= it <= 4
type Gap = Int where 0 <= it <= 8

test "a slanted door is a way through, or the report names it" (slope: Slope, gap: Gap) {
  // The walls go `slope` dots across in every five down, and the door is in the first room's.
  (is_level, way) = (each(false, true), each(-1, 1))
  wall = List.filled_by(5, at => (24 + (at - 2) * slope, 5 * at))
  other = wall.map(((x, y)) => (x + way * gap, y))
  (near, far) = (24 - 24 * way, 24 + 24 * way)
  page = drawn([
    "door {written([wall[1], wall[3]], is_level)}",
    "room a smooth {written([wall[0], wall[4], (near, 20), (near, 0)], is_level)}",
    "room b smooth {written([other[0], other[4], (far, 20), (far, 0)], is_level)}",
  ])

  rows = List.filled_by(9, at => 6 + at)
  is_open = rows.any(y => page.is_passable((10 * wall[0].0 + 2 * slope * y + 5) / 10, y, is_level))
  expect is_open == (gap <= 2 or gap > 4)
  expect page.complaint(0).contains("is blocked") == not is_open
}

// Whether some of this room's floor is between two columns, at a height that's given in half dots.
fn Box.has_floor(self, x: Int, other_x: Int, half_y: Int) -> Bool {
  max(@left, min(x, other_x)) < min(@right, max(x, other_x)) and 2 * @top < half_y < 2 * @bottom
}

// The plain version of what a door opens. The rooms are turned so that it's upright.
fn Door.opens(self, rooms: [Box], x: Int, y: Int) -> Bool {
  if not (@top < y < @bottom) or (x - @x).abs() > 2 { return false }
  if x == @x { return true }

  is_partition = rooms.any(room => {
    (y == room.top or y == room.bottom)
      and room.left <= x <= room.right
      and room.right - room.left > 1
  })

  // At a corner, the wall goes on to only one side of the dot.
  halves = [2 * y - 1, 2 * y + 1].filter(half_y => {
    rooms.any(
      room => (x == room.left or x == room.right) and 2 * room.top < half_y < 2 * room.bottom
    )
  })

  @rows().all(row => is_wall(rooms, @x, row))
    and not is_partition
    and not halves.is_empty()
    and not halves.any(half_y => rooms.any(room => room.has_floor(@x, x, half_y)))
}

test "doors open their walls' whole thickness, and no partition or wall beyond a floor" (
  seed: u32,
) {
  for plan in samples(seed) {
    page = drawn(plan.lines())
    turned = plan.rooms.map(room => room.turned(true))
    for y in 0..=side {
      for x in 0..=side {
        is_standing = is_wall(plan.rooms, x, y) and not plan.doors.any(door => {
          if door.is_level { door.opens(turned, y, x) } else { door.opens(plan.rooms, x, y) }
        })

        expect page.is_raised(x, y, false) == is_standing
      }
    }
  }
}

type Thickness = Int where 0 <= it <= 2
type Width = Int where 1 <= it <= 6

test "a route through a door isn't reported for any face of its wall" (
  gap: Thickness,
  width: Width,
) {
  (is_level, x, drift) = (each(false, true), each(24, 24 + gap), each(-9, -4, 0, 4, 9))
  rooms = [
    Box { left: 0, top: 0, right: 24, bottom: side }.line(is_level),
    Box { left: 24 + gap, top: 0, right: side, bottom: side }.line(is_level),
  ]

  door = Door { x, top: 20, bottom: 20 + width, is_level }

  // A route is two dots wide, so these are the rows from which it stays within the posts.
  for y in door.top..door.bottom {
    route = "route r {written([(x - 9, y - drift), (x + 9, y + drift)], is_level)}"
    page = drawn([door.line(), route, rooms[0], rooms[1]])
    expect page.complaint(0) == "" and page.complaint(1) == ""
  }
}

// Returns the page's dots from column 20 to 28 and row 19 to 27, around an upright door at 24.
fn Drawing.close_up(self, is_level: Bool) -> Text {
  List
    .filled_by(9, y => {
      List.filled_by(9, x => if @is_raised(20 + x, 19 + y, is_level) { "#" } else { "." }).join("")
    })
    .join("\n")
}

// Draws a hall whose right wall has a door from row 20 to 26, and these rooms behind it.
fn behind_a_door(rooms: [List<(Int, Int)>], is_level: Bool) -> Drawing {
  var lines: List<Text> = [
    Door { x: 24, top: 20, bottom: 26, is_level }.line(),
    Box { left: 0, top: 0, right: 24, bottom: side }.line(is_level),
  ]

  for corners in rooms { lines.push("room r smooth {written(corners, is_level)}") }
  drawn(lines)
}

test "a partition behind a door is left whole, even if it's slanted" {
  is_level = each(false, true)
  square = behind_a_door(
    [[(25, 0), (40, 0), (40, 22), (25, 22)], [(25, 22), (40, 22), (40, 40), (25, 40)]],
    is_level,
  )
  expect square.close_up(is_level) == """
    ....##...
    ....##...
    .........
    .....####
    .........
    .........
    .........
    ....##...
    ....##...
    """

  slanted = behind_a_door([[(25, 22), (40, 7), (40, 40), (25, 40)]], is_level)
  expect slanted.close_up(is_level) == """
    ....#...#
    ....#..#.
    ......#..
    .....#...
    .........
    .........
    .........
    ....##...
    ....##...
    """
}

test "a door is too small if a partition leaves it only gaps of one dot in the other face" {
  (is_level, gap, width) = (each(false, true), each(0, 1, 2), each(3, 4, 5))
  page = drawn([
    Door { x: 24, top: 20, bottom: 20 + width, is_level }.line(),
    Box { left: 0, top: 0, right: 24, bottom: 40 }.line(is_level),
    Box { left: 24 + gap, top: 0, right: 40, bottom: 22 }.line(is_level),
    Box { left: 24 + gap, top: 22, right: 40, bottom: 40 }.line(is_level),
  ])

  expect page.complaint(0).contains("is too small") == (gap > 0 and width < 5)
  expect (page.complaint(0) == "") == (gap == 0 or width == 5)
}

test "a face is opened if it has a jog, or isn't quite parallel to the door" {
  is_level = each(false, true)
  wall: List<(Int, Int)> = each([(25, 0), (25, 23), (26, 23), (26, 45)], [(25, 0), (26, 45)])
  page = behind_a_door([wall + [(40, 45), (40, 0)]], is_level)
  expect page.close_up(is_level) == """
    ....##...
    ....##...
    .........
    .........
    .........
    .........
    .........
    ....#.#..
    ....#.#..
    """
}

test "a slanted face is opened on either side of a door, and a slanted wall beyond a floor isn't" {
  (is_level, way) = (each(false, true), each(-1, 1))
  door = Door { x: 24, top: 5, bottom: 40, is_level }
  hall = [(24, 0), (24, 45), (24 - 9 * way, 45), (24 - 9 * way, 0)]
  (lean, flip) = ([(24 + way, 0), (24 + 2 * way, 45)], each(false, true))
  face = lean.map(((x, y)) => (x, if flip { 45 - y } else { y }))
  for back in [24 + 9 * way, 24] {
    other = face + [(back, face[1].1), (back, face[0].1)]
    page = drawn([
      door.line(),
      "room a smooth {written(hall, is_level)}",
      "room b smooth {written(other, is_level)}",
    ])
    expect door.rows().all(y => page.is_passable(24, y, is_level) == (back != 24))
  }
}
