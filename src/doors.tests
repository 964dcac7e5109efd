// Checks the rules for doors on whole pages, a dot at a time and with its own arithmetic. Plans are
// at one dot to a unit, and their rooms are smooth, so only walls and routes are raised.
import random
import ./testing/boxes { Box, BoxDoor, BoxPage, box_plans, draw_lines, is_wall, side, written }
import ./testing/helpers { draw_text }
import ./testing/samples { Spot, flood, square_at }

// Whether the door's wall has a gap of just one dot in this row, in any of its faces. A face that
// was opened there may go on a dot to either side.
fn BoxPage.is_slit(self, rooms: [Box], x: Int, y: Int, is_level: Bool) -> Bool {
  [x - 2, x - 1, x, x + 1, x + 2].any(face => {
    columns: List<Int> = if is_wall(rooms, face, y) { [face - 1, face, face + 1] } else { [face] }
    [y - 1, y + 1].all(row => columns.any(column => @is_raised(column, row, is_level)))
  })
}

test "a finger can go straight through every door, or the report names it" (seed: u32) {
  for plan in box_plans(seed) {
    page = draw_lines(plan.lines())
    for at, door in plan.doors {
      rooms = plan.rooms_for(door)
      ways = door.rows().filter(y => page.is_passable(door.x, y, door.is_level))
      is_open = ways.any(y => not page.is_slit(rooms, door.x, y, door.is_level))
      is_sound = door.rows().size >= 2 and door.rows().all(y => is_wall(rooms, door.x, y))
      expect (page.complaint(at) == "") == (is_sound and is_open)
      expect page.complaint(at).contains("is blocked") == (is_sound and ways.is_empty())
    }
  }
}

type Slope = Int where -4 <= it <= 4
type Gap = Int where 0 <= it <= 8

test "a slanted door is a way through, or the report names it" (slope: Slope, gap: Gap) {
  // The walls go `slope` dots across in every five down, and the door is in the first room's.
  (is_level, way) = (each(false, true), each(-1, 1))
  wall = List.filled_by(5, at => (24 + (at - 2) * slope, 5 * at))
  other = wall.map(((x, y)) => (x + way * gap, y))
  (near, far) = (24 - 24 * way, 24 + 24 * way)
  page = draw_lines([
    "door {written([wall[1], wall[3]], is_level)}",
    "room a smooth {written([wall[0], wall[4], (near, 20), (near, 0)], is_level)}",
    "room b smooth {written([other[0], other[4], (far, 20), (far, 0)], is_level)}",
  ])

  rows = List.filled_by(9, at => 6 + at)
  is_open = rows.any(y => page.is_passable((10 * wall[0].0 + 2 * slope * y + 5) / 10, y, is_level))
  expect is_open == (gap <= 2 or gap > 4)
  expect page.complaint(0).contains("is blocked") == not is_open
}

// Whether a square of two dots by two can slide from the page's left edge to its right, without
// touching a raised dot. The page has a wall all around it.
fn BoxPage.can_be_crossed(self, is_level: Bool) -> Bool {
  reached = flood(Spot { x: 1, y: 1 }, spot => {
    not square_at(spot).any(dot => @is_raised(dot.x, dot.y, is_level))
  })

  reached.any(spot => spot.x + 2 == side)
}

// Draws a wall across the page, at any slant up to 40 degrees and up to four dots thick, with a
// door in one face. It's at ten units to a dot, so the corners and the posts are each rounded their
// own way.
fn any_slanted_wall(is_level: Bool, edit rng: random.Rng) -> BoxPage {
  end = 10 * side
  (top, bottom, gap) = (50 + rng.below(340), 50 + rng.below(340), rng.below(41))
  (face, first) = (gap * rng.below(2), 150 + rng.below(100))
  posts = [first, first + 30 + rng.below(50)].map(y => (top + face + (bottom - top) * y / end, y))
  drawing = draw_text("""
    page {side + 2} {side + 2}
    extent {end} {end}
    door {written(posts, is_level)}
    room a smooth {written([(0, 0), (top, 0), (bottom, end), (0, end)], is_level)}
    room b smooth {written([(end, 0), (top + gap, 0), (bottom + gap, end), (end, end)], is_level)}
    room building smooth {written([(0, 0), (end, 0), (end, end), (0, end)], is_level)}
    """)
  BoxPage { drawing }
}

test "a door in a wall at any slant is reported just if it has no gap of two dots" (seed: u32) {
  var rng = random.new(seed)
  for _ in 0..20 {
    is_level = rng.below(2) == 0
    page = any_slanted_wall(is_level, edit rng)

    // A door that comes out exactly upright may be off a wall that's not quite so.
    if page.complaint(0).contains("doesn't lie along a wall") { continue }
    expect (page.complaint(0) == "") == page.can_be_crossed(is_level)
  }
}

test "a slanted door isn't too small for having a wall behind all but one dot" {
  is_level = each(false, true)
  page = draw_lines([
    "door {written([(24, 20), (21, 23)], is_level)}",
    "room a smooth {written([(34, 10), (14, 30), (4, 10)], is_level)}",
    "room b smooth {written([(25, 22), (45, 22), (45, 40), (25, 40)], is_level)}",
    "room c smooth {written([(25, 2), (45, 2), (45, 20), (25, 20)], is_level)}",
  ])

  expect page.is_passable(23, 21, is_level) and not page.is_passable(22, 22, is_level)
  expect page.complaint(0) == ""
}

test "a route doesn't unblock a door by taking the wall behind it" {
  // The wall behind is widened for the route, which has a door of its own there.
  is_level = each(false, true)
  page = draw_lines([
    BoxDoor { x: 24, top: 20, bottom: 23, is_level }.line(),
    BoxDoor { x: 27, top: 23, bottom: 24, is_level }.line(),
    Box { left: 0, top: 0, right: 24, bottom: side }.line(is_level),
    Box { left: 27, top: 0, right: side, bottom: side }.line(is_level),
    "route r {written([(10, 22), (40, 22)], is_level)}",
  ])

  expect page.complaint(0).contains("is blocked") and page.complaint(4) == ""
}

test "a door is too small if a partition leaves it only gaps of one dot" {
  (is_level, gap, width) = (each(false, true), each(0, 1, 2), each(3, 4, 5))
  page = draw_lines([
    BoxDoor { x: 24, top: 20, bottom: 20 + width, is_level }.line(),
    Box { left: 0, top: 0, right: 24, bottom: 40 }.line(is_level),
    Box { left: 24 + gap, top: 0, right: 40, bottom: 22 }.line(is_level),
    Box { left: 24 + gap, top: 22, right: 40, bottom: 40 }.line(is_level),
  ])

  expect page.complaint(0).contains("is too small") == (width < 5)
  expect (page.complaint(0) == "") == (width == 5)
}

test "a narrow door is too small if its route only opens it into a gap of one dot" {
  is_level = each(false, true)
  page = draw_lines([
    BoxDoor { x: 24, top: 29, bottom: 30, is_level }.line(),
    "door {written([(17, 29), (24, 29)], is_level)}",
    "route r {written([(24, 33), (24, 29)], is_level)}",
    Box { left: 7, top: 29, right: 24, bottom: 43 }.line(is_level),
    Box { left: 9, top: 28, right: 44, bottom: 30 }.line(is_level),
  ])

  expect page.complaint(0).contains("is too small")
}
