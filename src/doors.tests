// Checks the rules for doors on whole pages, a dot at a time and with its own arithmetic. Plans are
// at one dot to a unit, and their rooms are smooth, so only walls and routes are raised.
import random
import ./testing/boxes {
  Box, BoxDoor, BoxPage, box_plans, draw_lines, is_wall, on_page, side, swapped, written,
}
import ./testing/helpers { draw_text }
import ./testing/samples { Spot, flood, square_at }

// Whether the door's wall has a gap of just one dot in this row, in any of its faces. A face that
// was opened there may go on a dot to either side.
fn BoxPage.is_slit(self, rooms: [Box], x: Int, y: Int, is_level: Bool) -> Bool {
  [x - 2, x - 1, x, x + 1, x + 2].any(face => {
    columns: List<Int> = if is_wall(rooms, face, y) { [face - 1, face, face + 1] } else { [face] }
    [y - 1, y + 1].all(row => columns.any(column => @is_raised(column, row, is_level)))
  })
}

test "a finger can go straight through every door, or the report names it" (seed: u32) {
  for plan in box_plans(seed) {
    page = draw_lines(plan.lines())
    for at, door in plan.doors {
      rooms = plan.rooms_for(door)
      ways = door.rows().filter(y => page.is_passable(door.x, y, door.is_level))
      is_open = ways.any(y => not page.is_slit(rooms, door.x, y, door.is_level))
      is_sound = door.rows().size >= 2 and door.rows().all(y => is_wall(rooms, door.x, y))
      expect (page.complaint(at) == "") == (is_sound and is_open)
      expect page.complaint(at).contains("is blocked") == (is_sound and ways.is_empty())
    }
  }
}

type Slope = Int where -4 <= it <= 4
type Gap = Int where 0 <= it <= 8

test "a slanted door is a way through, or the report names it" (slope: Slope, gap: Gap) {
  // The walls go `slope` dots across in every five down, and the door is in the first room's.
  (is_level, way) = (each(false, true), each(-1, 1))
  wall = List.filled_by(5, at => (24 + (at - 2) * slope, 5 * at))
  other = wall.map(((x, y)) => (x + way * gap, y))
  (near, far) = (24 - 24 * way, 24 + 24 * way)
  page = draw_lines([
    "door {written([wall[1], wall[3]], is_level)}",
    "room a smooth {written([wall[0], wall[4], (near, 20), (near, 0)], is_level)}",
    "room b smooth {written([other[0], other[4], (far, 20), (far, 0)], is_level)}",
  ])

  rows = List.filled_by(9, at => 6 + at)
  is_open = rows.any(y => page.is_passable((10 * wall[0].0 + 2 * slope * y + 5) / 10, y, is_level))
  expect is_open == (gap <= 2 or gap > 4)
  expect page.complaint(0).contains("is blocked") == not is_open
}

// Whether a square of two dots by two can slide from the page's left edge to its right, without
// touching a raised dot. The page has a wall all around it.
fn BoxPage.can_be_crossed(self, is_level: Bool) -> Bool {
  reached = flood(Spot { x: 1, y: 1 }, spot => {
    not square_at(spot).any(dot => @is_raised(dot.x, dot.y, is_level))
  })

  reached.any(spot => spot.x + 2 == side)
}

// Draws a wall across the page, at any slant up to 40 degrees and up to four dots thick, with a
// door in one face. It's at ten units to a dot, so the corners and the posts are each rounded their
// own way.
fn any_slanted_wall(is_level: Bool, edit rng: random.Rng) -> BoxPage {
  end = 10 * side
  (top, bottom, gap) = (50 + rng.below(340), 50 + rng.below(340), rng.below(41))
  (face, first) = (gap * rng.below(2), 150 + rng.below(100))
  posts = [first, first + 30 + rng.below(50)].map(y => (top + face + (bottom - top) * y / end, y))
  drawing = draw_text("""
    page {side + 2} {side + 2}
    extent {end} {end}
    door {written(posts, is_level)}
    room a smooth {written([(0, 0), (top, 0), (bottom, end), (0, end)], is_level)}
    room b smooth {written([(end, 0), (top + gap, 0), (bottom + gap, end), (end, end)], is_level)}
    room building smooth {written([(0, 0), (end, 0), (end, end), (0, end)], is_level)}
    """)
  BoxPage { drawing }
}

test "a door in a wall at any slant is reported just if it has no gap of two dots" (seed: u32) {
  var rng = random.new(seed)
  for _ in 0..20 {
    is_level = rng.below(2) == 0
    page = any_slanted_wall(is_level, edit rng)

    // A door that comes out exactly upright may be off a wall that's not quite so.
    if page.complaint(0).contains("doesn't lie along a wall") { continue }
    expect (page.complaint(0) == "") == page.can_be_crossed(is_level)
  }
}

test "a slanted door isn't too small for having a wall behind all but one dot" {
  is_level = each(false, true)
  page = draw_lines([
    "door {written([(24, 20), (21, 23)], is_level)}",
    "room a smooth {written([(34, 10), (14, 30), (4, 10)], is_level)}",
    "room b smooth {written([(25, 22), (45, 22), (45, 40), (25, 40)], is_level)}",
    "room c smooth {written([(25, 2), (45, 2), (45, 20), (25, 20)], is_level)}",
  ])

  expect page.is_passable(23, 21, is_level) and not page.is_passable(22, 22, is_level)
  expect page.complaint(0) == ""
}

// A straight route of 13 steps, which is given by the top left of its four dots at each.
data Route { path: List<(Int, Int)> }

// Returns one that goes across the door's line, either between its posts or a few dots from them.
fn any_route(door: BoxDoor, edit rng: random.Rng) -> Route {
  y = door.top - 6 + rng.below(door.bottom - door.top + 12)
  (start, drift) = (door.x - 6 - rng.below(9), [0, 0, -1, 1][rng.below(4)])
  path = List.filled_by(13, step => (start + step, y + drift * (start + step - door.x)))
  Route {
    path: path
      .filter(((across, down)) => across == on_page(across) and down == on_page(down))
      .map(((across, down)) => swapped(across, down, door.is_level)),
  }
}

fn Route.line(self) -> Text {
  "route r {written([@path[0], @path[@path.size - 1]], false)}"
}

// Returns its dots, and those that are up to `reach` from them.
fn Route.dots(self, reach: Int) -> Set<(Int, Int)> {
  var dots = Set<(Int, Int)>()
  for (x, y) in @path {
    for near_y in y - reach..y + 2 + reach {
      for near_x in x - reach..x + 2 + reach { dots.add((near_x, near_y)) }
    }
  }

  dots
}

fn BoxDoor.has_any(self, dots: Set<(Int, Int)>) -> Bool {
  ([@top, @bottom] + @rows()).any(y => dots.has(swapped(@x, y, @is_level)))
}

fn BoxDoor.is_in_reach(self, x: Int, y: Int) -> Bool {
  reach = 7 + (x - @x).abs()
  (x - @x).abs() <= 2 and @top - reach < y < @bottom + reach
}

// A wall at right angles to the door.
data Partition { y: Int, left: Int, right: Int }

// Returns those that come within a dot of the door's wall. That has the faces that the door can
// open, and any others within four dots that a route's margin takes in the doorway.
fn BoxDoor.partitions(self, rooms: [Box], margins: Set<(Int, Int)>) -> List<Partition> {
  faces = List.filled_by(9, at => @x - 4 + at).filter(x => {
    x == @x or List.filled_by(side + 1, y => y).any(y => {
      is_taken = @top <= y <= @bottom and margins.has(swapped(x, y, @is_level))
      is_wall(rooms, x, y) and (is_taken or (@is_in_reach(x, y) and @is_own_wall(rooms, x, y)))
    })
  })

  rooms
    .flat_map(room => [room.top, room.bottom].map(y => Partition {
      y,
      left: room.left,
      right: room.right,
    }))
    .filter(wall => wall.right - wall.left > 1)
    .filter(wall => wall.left <= faces[faces.size - 1] + 1 and faces[0] - 1 <= wall.right)
}

// Whether a route that goes through it may take this dot of the page.
fn BoxDoor.may_widen_to(
  self,
  rooms: [Box],
  partitions: [Partition],
  column: Int,
  row: Int,
) -> Bool {
  (x, y) = swapped(column, row, @is_level)
  is_past = partitions.any(wall => y < wall.y <= @top or @bottom <= wall.y < y)
  own = partitions.filter(wall => wall.y == y and wall.left <= x <= wall.right)
  is_meeting = not @rows().has(y)
    and not own.is_empty()
    and own.all(wall => x == @x.clamp(wall.left, wall.right))
  @is_in_reach(x, y) and not is_past and (is_meeting or @is_own_wall(rooms, x, y))
}

test "a route may widen its own doors up to a partition, and is reported for any other wall" (
  seed: u32,
) {
  var rng = random.new(seed)
  for plan in box_plans(seed) {
    routes = List
      .filled_by(2, _ => any_route(plan.doors[rng.below(plan.doors.size)], edit rng))
      .filter(route => not route.path.is_empty())
    page = draw_lines(plan.lines() + routes.map(route => route.line()))
    margins = Set.of(routes.flat_map(route => route.dots(2).keys()))
    for at, route in routes {
      doors = plan.doors.filter(door => door.has_any(route.dots(0)))
      var cut = route.dots(2).filter(((x, y)) => plan.is_standing(x, y))
      for door in doors {
        rooms = plan.rooms_for(door)
        partitions = door.partitions(rooms, margins)
        cut.retain(((x, y)) => not door.may_widen_to(rooms, partitions, x, y))
      }

      cuts_wall = not cut.is_empty()

      // A door that's off its wall is no excuse if the route crosses it in the open.
      is_reported = page.complaint(plan.lines().size + at).contains("clears away a wall")
      if doors.all(door => door.is_along(plan.rooms_for(door))) {
        expect is_reported == cuts_wall
      } else if cuts_wall {
        expect is_reported
      }
    }
  }
}

test "a route that turns along a face may take seven dots, and one for each that it's behind" {
  (is_level, gap, end) = (each(false, true), each(0, 1, 2), each(26..35))
  page = draw_lines([
    "route r {written([(10, 22), (26 + gap, 22), (26 + gap, end)], is_level)}",
    BoxDoor { x: 24, top: 20, bottom: 26, is_level }.line(),
    Box { left: 0, top: 0, right: 24, bottom: side }.line(is_level),
    Box { left: 24 + gap, top: 0, right: side, bottom: side }.line(is_level),
  ])

  // Its margin takes the rows from the post at 26 to three past its end.
  expect page.complaint(0).contains("clears away a wall") == (end + 4 - 26 > 7 + gap)
}

test "a route may widen a door just as far as a partition in either room, however thick the wall" {
  (is_level, gap, end) = (each(false, true), each(0..=4), each(24..30))
  (is_behind, door_x) = (each(false, true), each(24, 24 + gap))
  doors: List<Int> = if gap > 2 { [24, 24 + gap] } else { [door_x] }
  (left, right) = (
    Box { left: 0, top: 0, right: 24, bottom: side },
    Box { left: 24 + gap, top: 0, right: side, bottom: side },
  )
  (split, whole) = if is_behind { (right, left) } else { (left, right) }

  // The route turns along the wall in the other room, where its margin just takes the nearer face.
  (start, turn) = if is_behind { (40, 21) } else { (10, 26 + gap) }
  page = draw_lines(
    [
      "route r {written([(start, 22), (turn, 22), (turn, end)], is_level)}",
      whole.line(is_level),
      Box { ..split, bottom: 29 }.line(is_level),
      Box { ..split, top: 29 }.line(is_level),
    ] + doors.map(x => BoxDoor { x, top: 19, bottom: 26, is_level }.line())
  )

  expect page.complaint(0).contains("clears away a wall") == (end + 3 > 29)
}

test "a route doesn't unblock a door by taking the wall behind it" {
  // The wall behind is widened for the route, which has a door of its own there.
  is_level = each(false, true)
  page = draw_lines([
    BoxDoor { x: 24, top: 20, bottom: 23, is_level }.line(),
    BoxDoor { x: 27, top: 23, bottom: 24, is_level }.line(),
    Box { left: 0, top: 0, right: 24, bottom: side }.line(is_level),
    Box { left: 27, top: 0, right: side, bottom: side }.line(is_level),
    "route r {written([(10, 22), (40, 22)], is_level)}",
  ])

  expect page.complaint(0).contains("is blocked") and page.complaint(4) == ""
}

type Thickness = Int where 0 <= it <= 2
type Width = Int where 1 <= it <= 6

test "a route through a door isn't reported for any face of its wall" (
  gap: Thickness,
  width: Width,
) {
  (is_level, x, drift) = (each(false, true), each(24, 24 + gap), each(-9, -4, 0, 4, 9))
  rooms = [
    Box { left: 0, top: 0, right: 24, bottom: side }.line(is_level),
    Box { left: 24 + gap, top: 0, right: side, bottom: side }.line(is_level),
  ]

  door = BoxDoor { x, top: 20, bottom: 20 + width, is_level }

  // A route is two dots wide, so from any of these rows it has a dot at a post or between them.
  for y in door.top - 1..=door.bottom {
    route = "route r {written([(x - 9, y - drift), (x + 9, y + drift)], is_level)}"
    page = draw_lines([door.line(), route, rooms[0], rooms[1]])
    expect page.complaint(0) == "" and page.complaint(1) == ""
  }
}

test "a door is too small if a partition leaves it only gaps of one dot" {
  (is_level, gap, width) = (each(false, true), each(0, 1, 2), each(3, 4, 5))
  page = draw_lines([
    BoxDoor { x: 24, top: 20, bottom: 20 + width, is_level }.line(),
    Box { left: 0, top: 0, right: 24, bottom: 40 }.line(is_level),
    Box { left: 24 + gap, top: 0, right: 40, bottom: 22 }.line(is_level),
    Box { left: 24 + gap, top: 22, right: 40, bottom: 40 }.line(is_level),
  ])

  expect page.complaint(0).contains("is too small") == (width < 5)
  expect (page.complaint(0) == "") == (width == 5)
}

test "a narrow door is too small if its route only opens it into a gap of one dot" {
  is_level = each(false, true)
  page = draw_lines([
    BoxDoor { x: 24, top: 29, bottom: 30, is_level }.line(),
    "door {written([(17, 29), (24, 29)], is_level)}",
    "route r {written([(24, 33), (24, 29)], is_level)}",
    Box { left: 7, top: 29, right: 24, bottom: 43 }.line(is_level),
    Box { left: 9, top: 28, right: 44, bottom: 30 }.line(is_level),
  ])

  expect page.complaint(0).contains("is too small")
}
