// Checks the reports of doors that are off their walls, too small or blocked. The examples come
// first, and then the random plans, boxes and turned buildings of testing/.
import random
import ../drawing { Drawing }
import ../testing/boxes { Box, BoxDoor, BoxPage, box_plans, draw_lines, is_wall, side, written }
import ../testing/buildings { each_building, joins }
import ../testing/helpers { box, draw_text, drawn, problems_in, range, report_of }
import ../testing/outcomes { emboss, standing_walls }
import ../testing/plain_doors { Door }
import ../testing/samples { Dots, Sample, Spot, flood, sample, several_samples, square_at }

test "a door is reported if it's too narrow, or isn't in a wall" {
  room = "room a {box(0, 0, 9, 9)}"
  expect problems_in(drawn(12, 12, "{room}\ndoor 2,0 4,0")) == [("door at 2,0", :narrow_door)]
  expect problems_in(drawn(12, 12, "{room}\ndoor 2,1 6,1")) == [("door at 2,1", :door_off_wall)]
  expect problems_in(drawn(12, 12, "{room}\ndoor 5,5 10,5")) == [("door at 5,5", :door_off_wall)]
}

test "a narrow door is reported if its route stops short of the wall" {
  (post, end) = (each(150, 160), each(70, 90))
  drawing = draw_text("""
    page 32 18
    extent 300 160
    room a smooth 0,0 300,0 300,106 0,112
    door 140,104 {post},103
    route in 140,30 140,{end}
    """)
  expect problems_in(drawing).has(("door at 140,104", :narrow_door)) == (end == 70)
}

test "a narrow door is blocked by a wall that's near another door, unless a route takes it away" {
  x = each(14, 19)
  drawing = drawn(32, 26, """
    room a smooth {box(0, 0, 30, 10)}
    room b rows {box(0, 14, 30, 24)}
    door 12,10 13,10
    door 14,14 22,14
    route a 12,3 12,9
    route b {x},20 {x},14
    """)
  expect problems_in(drawing).has(("door at 12,10", :blocked_door)) == (x == 19)
}

test "a door in a wall that's too thick is blocked, until the other face has one too" {
  plan = "room hall smooth {box(0, 0, 10, 11)}\nroom lobby stipple {box(13, 0, 23, 11)}"
  expect report_of(drawn(25, 13, "{plan}\ndoor 10,3 10,8")) == """
    room hall: smooth
    room lobby: stipple
    line 5: door at 10,3 is blocked: a wall stands right behind it
    1 problem

    """
  expect report_of(drawn(25, 13, "{plan}\ndoor 10,3 10,8\ndoor 13,3 13,8"))
    == "room hall: smooth\nroom lobby: stipple\n0 problems\n"
}

test "a door is judged before a route clears the wall behind it, however narrow it is" {
  (gap, width) = (each(3, 4, 5), each(1, 2, 5))
  door = "door 10,9 10,{9 + width}"
  plan = "room a smooth {box(0, 0, 10, 20)}\nroom b rows {box(10 + gap, 0, 30, 20)}\n{door}"
  route = "route in 4,9 22,9"
  problems = problems_in(drawn(32, 32, "{plan}\n{route}"))
  expect problems.has(("door at 10,9", :blocked_door)) == (gap <= 4)
  expect problems.last() is some(("route in", :cuts_wall(_)))

  second = "door {10 + gap},9 {10 + gap},{9 + width}"
  expect problems_in(drawn(32, 32, "{plan}\n{second}\n{route}")) == []
}

test "a door that's too small or off its wall isn't also called blocked" {
  rooms = "room a smooth {box(0, 0, 10, 20)}\nroom b rows {box(13, 0, 30, 20)}"
  expect problems_in(drawn(32, 32, "{rooms}\ndoor 10,3 10,5")) == [("door at 10,3", :narrow_door)]

  between = drawn(32, 32, "{rooms}\ndoor 11,3 11,8")
  expect problems_in(between) == [("door at 11,3", :door_off_wall)]
  expect between.dots == drawn(32, 32, rooms).dots
}

// Draws two rooms at ten units to a dot, with a door in the first one's right wall. That goes from
// `top` to `bottom`, and the second room's wall is `gap` further right.
fn thick_wall(top: Int, bottom: Int, gap: Int, door: Str) -> Drawing {
  draw_text("""
    page 42 22
    extent 400 200
    room a smooth 0,0 {top},0 {bottom},200 0,200
    room b rows {top + gap},0 400,0 400,200 {bottom + gap},200
    door {door}
    """)
}

test "a slanted door is blocked by a wall that's four dots from its opening, and five from its line" {
  expect problems_in(thick_wall(125, 147, 40, "134,86 139,129"))
    == [("door at 134,86", :blocked_door)]
}

test "a door at the end of a thick, slanted wall is blocked, until the other face has one too" {
  rooms = "room a dots 14,2 26,14 14,26 2,14\nroom b rows 28,16 40,28 28,40 16,28"
  (post, rest, second) = each(("16,28", "20,24", "14,26 18,22"), ("28,16", "24,20", "26,14 22,18"))
  expect report_of(drawn(42, 42, "{rooms}\ndoor {post} {rest}")) == """
    room a: dots
    room b: rows
    line 5: door at {post} is blocked: a wall stands right behind it
    1 problem

    """
  expect report_of(drawn(42, 42, "{rooms}\ndoor {post} {rest}\ndoor {second}"))
    == "room a: dots\nroom b: rows\n0 problems\n"
}

test "a slanted door is too small if the wall beside it leaves only a gap of one dot" {
  drawing = draw_text("""
    page 64 40
    extent 69 41
    room a 19,17 8,15 12,25 20,23
    room b 28,30 53,9 0,24 56,25
    door 11,23 10,19
    """)
  expect problems_in(drawing).last() == ("door at 11,23", :narrow_door)
}

test "a door is too small if it only makes holes of one dot in its wall's other face" {
  // The faces are drawn two dots apart in some rows and three in others. One door is upright.
  (top, bottom, gap, door) =
    each((268, 169, 18, "234,69 200,138"), (157, 155, 29, "156,81 156,115"))
  expect problems_in(thick_wall(top, bottom, gap, door)) is [(_, :narrow_door)]
}

test "a narrow door that's in no wall is reported, even if a route goes through it" {
  plan = "room a {box(0, 0, 30, 14)}\ndoor 14,7 15,7\nroute in 14,3 14,10"
  expect problems_in(drawn(32, 16, plan)) == [("door at 14,7", :door_off_wall)]
}

test "each door of a plan is judged by itself, and has at most one problem" {
  drawing = draw_text("""
    page 42 32
    extent 40 30
    room hall smooth 0,0 20,0 20,30 0,30
    room a rows 21,0 40,0 40,15 21,15
    room b rows 21,15 40,15 40,30 21,30
    door 20,13 20,17
    door 0,5 0,7
    door 5,3 10,3
    door 20,22 20,26
    """)
  expect report_of(drawing) == """
    room hall: smooth
    room a: rows
    room b: rows
    line 5: room b touches room a (line 4), and both have the texture rows
    line 6: door at 20,13 is too small to feel: its opening is under 2 dots
    line 7: door at 0,5 is too small to feel: its opening is under 2 dots
    line 8: door at 5,3 doesn't lie along a wall
    4 problems

    """
}

test "a slanted door isn't too small for having a wall behind all but one dot" {
  is_level = each(false, true)
  page = draw_lines([
    "door {written([(24, 20), (21, 23)], is_level)}",
    "room a smooth {written([(34, 10), (14, 30), (4, 10)], is_level)}",
    "room b smooth {written([(25, 22), (45, 22), (45, 40), (25, 40)], is_level)}",
    "room c smooth {written([(25, 2), (45, 2), (45, 20), (25, 20)], is_level)}",
  ])

  expect page.is_passable(23, 21, is_level) and not page.is_passable(22, 22, is_level)
  expect page.complaint(0) == ""
}

test "a route doesn't unblock a door by taking the wall behind it" {
  // The wall behind is widened for the route, which has a door of its own there.
  is_level = each(false, true)
  page = draw_lines([
    BoxDoor { x: 24, top: 20, bottom: 23, is_level }.line(),
    BoxDoor { x: 27, top: 23, bottom: 24, is_level }.line(),
    Box { left: 0, top: 0, right: 24, bottom: side }.line(is_level),
    Box { left: 27, top: 0, right: side, bottom: side }.line(is_level),
    "route r {written([(10, 22), (40, 22)], is_level)}",
  ])

  expect page.complaint(0).contains("is blocked") and page.complaint(4) == ""
}

test "a door is too small if a partition leaves it only gaps of one dot" {
  (is_level, gap, width) = (each(false, true), each(0, 1, 2), each(3, 4, 5))
  page = draw_lines([
    BoxDoor { x: 24, top: 20, bottom: 20 + width, is_level }.line(),
    Box { left: 0, top: 0, right: 24, bottom: 40 }.line(is_level),
    Box { left: 24 + gap, top: 0, right: 40, bottom: 22 }.line(is_level),
    Box { left: 24 + gap, top: 22, right: 40, bottom: 40 }.line(is_level),
  ])

  expect page.complaint(0).contains("is too small") == (width < 5)
  expect (page.complaint(0) == "") == (width == 5)
}

test "a narrow door is too small if its route only opens it into a gap of one dot" {
  is_level = each(false, true)
  page = draw_lines([
    BoxDoor { x: 24, top: 29, bottom: 30, is_level }.line(),
    "door {written([(17, 29), (24, 29)], is_level)}",
    "route r {written([(24, 33), (24, 29)], is_level)}",
    Box { left: 7, top: 29, right: 24, bottom: 43 }.line(is_level),
    Box { left: 9, top: 28, right: 44, bottom: 30 }.line(is_level),
  ])

  expect page.complaint(0).contains("is too small")
}

fn is_blocked(page: Drawing) -> Bool {
  page.findings.any(finding => finding.problem == :blocked_door)
}

test "a route through two narrow doors isn't blocked because they're rounded out of line" {
  page = draw_text("""
    page 62 62
    extent 1500 1500
    door 975,662 1024,652
    door 987,724 1036,715
    route r 1070,861 935,480
    room a smooth 750,707 1200,617 1140,320 690,410
    room b smooth 762,769 1212,679 1272,980 822,1070
    """)
  expect not is_blocked(page)
}

test "one dot that's clear straight ahead is enough for a door at 45 degrees" {
  // The door's first dot is at 27,17, so straight ahead of it x - y is 10. Room a's corner is at
  // x,y, and its wall is `gap` dots from the door along a column.
  (gap, x) = (each(3, 4, 5), each(23..=28))
  y = 44 - gap - x
  page = draw_text("""
    page 42 42
    extent 40 40
    door 28,16 24,20
    room a smooth {x},{y} {x - 10},{y + 10} {x - 20},{y} {x - 10},{y - 10}
    room b smooth 28,16 16,28 28,40 40,28
    """)
  expect is_blocked(page) == (gap <= 4 and x - y >= 10)
}

test "a door at 45 degrees isn't blocked by a partition that's beside it" {
  // The partition is in both of the door's columns, or rows, if it's on the side that leans over.
  door = each("20,20 23,23", "20,20 17,17")
  (far_a, end, far_b) = each(("18,2", "28,12", "38,22"), ("2,18", "12,28", "22,38"))
  page = draw_text("""
    page 42 42
    extent 40 40
    door {door}
    room a smooth 10,10 20,20 {end} {far_a}
    room b rows 30,30 20,20 {end} {far_b}
    """)
  expect page.findings == []
}

// Whether one of these dots is a barrier at this step. If the door opens anything there, those that
// a slanted door has left between its posts, for a partition's sake, don't count.
fn Sample.is_barred(self, door: Door, step: Int, walls: Dots, dots: Dots) -> Bool {
  door.barriers(step, door.own_wall(step, walls), dots).any(spot => {
    door.own_opening(step, walls, dots) is none
      or not @doors.any(other => other.rise != 0 and other.spans(spot.x, spot.y, 2))
  })
}

// Returns what's left of the standing walls once routes have widened their doors. widening.tests
// says which other faces of a level or upright door that takes. Here it's either all or none.
fn Sample.widened(self, standing: Dots, routes: Dots, takes_faces: Bool) -> Dots {
  doors = @doors.filter(door => door.is_crossed_by(routes))
  @dots_where((x, y) => {
    is_in_reach = doors.any(door => {
      door.may_widen_to(x, y) and (takes_faces or door.view(x, y).1.abs() <= door.tolerance())
    })

    standing.has(x, y) and not (is_in_reach and routes.is_near(x, y, 2))
  })
}

test "a door is reported if it's off its wall, too small or blocked, and not otherwise" (
  seed: u32,
) {
  plan = sample(seed)
  page = emboss(plan)
  (walls, standing, routes) = (plan.walls(), standing_walls(plan), plan.route_dots())
  left = page.walls_left()
  for door in plan.doors {
    problems = page.problems_of(door.line)
    opening = range(1, door.steps - 1)
    ways = opening.filter(step => not plan.is_barred(door, step, walls, standing))
    has_route = door.is_crossed_by(routes)
    posts = [0, door.steps].filter(post => door.meets(post, door.tolerance(), walls))
    if not opening.all(step => door.meets(step, door.tolerance(), walls))
        or (opening.is_empty() and posts.is_empty() and has_route) {
      expect problems == [:door_off_wall]
    } else if opening.size < 2 and not has_route {
      expect problems == [:narrow_door]
    } else if opening.size < 2 and posts.all(post => door.meets(post, door.tolerance(), left)) {
      expect problems == [:narrow_door]
    } else if opening.is_empty() {
      // The next test has the cases in which it's shut.
      is_walled = range(0, door.steps).all(step => plan.is_barred(door, step, walls, standing))
        or range(0, door.steps).all(step => door.faces(step, walls, standing))
      has_slit = range(0, door.steps).any(step => door.is_slit(step, walls, left))
      expect problems == []
        or (is_walled and problems == [:blocked_door])
        or (has_slit and problems == [:narrow_door])
    } else if ways.is_empty() {
      expect problems == [:blocked_door]
    } else if ways.all(step => door.is_slit(step, walls, left)) {
      expect problems == [:narrow_door]
    } else {
      has_partition =
        ways.any(step => not door.barriers(step, door.own_wall(step, walls), standing).is_empty())
      judged: List<Dots> = if opening.size == 1 {
        [false, true].map(takes_faces => plan.widened(standing, routes, takes_faces))
      } else {
        [standing]
      }

      expect judged.any(dots => {
        ahead = opening.filter(step => not door.faces(step, walls, dots))
        problems
          == if ahead.is_empty() {
            [:blocked_door]
          } else if has_partition and ahead.all(step => door.is_slit(step, walls, left)) {
            [:narrow_door]
          } else {
            []
          }
      })
    }
  }
}

test "every door is a way through on the finished page, or is reported" (seed: u32) {
  plan = sample(seed)
  page = emboss(plan)
  (walls, left) = (plan.walls(), page.walls_left())
  for door in plan.doors {
    if not page.problems_of(door.line).is_empty() { continue }
    ways = range(0, door.steps).filter(step => {
      not door.meets(step, 4, left) or not door.faces(step, walls, left)
    })

    expect ways.any(step => not door.is_slit(step, walls, left))
  }
}

test "every door has taken some wall from the finished page, or is reported" (seed: u32) {
  // Few doors are both narrow and astray, so each seed draws several plans.
  for plan in several_samples(seed) {
    page = emboss(plan)
    (walls, left) = (plan.walls(), page.walls_left())
    taken = plan.dots_where((x, y) => walls.has(x, y) and not left.has(x, y))
    for door in plan.doors {
      is_in_a_wall = range(0, door.steps).any(step => door.meets(step, door.tolerance(), taken))
      expect is_in_a_wall or not page.problems_of(door.line).is_empty()
    }
  }
}

// Whether the door's wall has a gap of just one dot in this row, in any of its faces. A face that
// was opened there may go on a dot to either side.
fn BoxPage.is_slit(self, rooms: [Box], x: Int, y: Int, is_level: Bool) -> Bool {
  [x - 2, x - 1, x, x + 1, x + 2].any(face => {
    columns: List<Int> = if is_wall(rooms, face, y) { [face - 1, face, face + 1] } else { [face] }
    [y - 1, y + 1].all(row => columns.any(column => @is_raised(column, row, is_level)))
  })
}

test "a finger can go straight through every door, or the report names it" (seed: u32) {
  for plan in box_plans(seed) {
    page = draw_lines(plan.lines())
    for at, door in plan.doors {
      rooms = plan.rooms_for(door)
      ways = door.rows().filter(y => page.is_passable(door.x, y, door.is_level))
      is_open = ways.any(y => not page.is_slit(rooms, door.x, y, door.is_level))
      is_sound = door.rows().size >= 2 and door.rows().all(y => is_wall(rooms, door.x, y))
      expect (page.complaint(at) == "") == (is_sound and is_open)
      expect page.complaint(at).contains("is blocked") == (is_sound and ways.is_empty())
    }
  }
}

type Slope = Int where -4 <= it <= 4
type Thickness = Int where 0 <= it <= 8

test "a slanted door is a way through, or the report names it" (slope: Slope, gap: Thickness) {
  // The walls go `slope` dots across in every five down, and the door is in the first room's.
  (is_level, way) = (each(false, true), each(-1, 1))
  wall = List.filled_by(5, at => (24 + (at - 2) * slope, 5 * at))
  other = wall.map(((x, y)) => (x + way * gap, y))
  (near, far) = (24 - 24 * way, 24 + 24 * way)
  page = draw_lines([
    "door {written([wall[1], wall[3]], is_level)}",
    "room a smooth {written([wall[0], wall[4], (near, 20), (near, 0)], is_level)}",
    "room b smooth {written([other[0], other[4], (far, 20), (far, 0)], is_level)}",
  ])

  rows = List.filled_by(9, at => 6 + at)
  is_open = rows.any(y => page.is_passable((10 * wall[0].0 + 2 * slope * y + 5) / 10, y, is_level))
  expect is_open == (gap <= 2 or gap > 4)
  expect page.complaint(0).contains("is blocked") == not is_open
}

// Whether a square of two dots by two can slide from the page's left edge to its right, without
// touching a raised dot. The page has a wall all around it.
fn BoxPage.can_be_crossed(self, is_level: Bool) -> Bool {
  reached = flood(Spot { x: 1, y: 1 }, spot => {
    not square_at(spot).any(dot => @is_raised(dot.x, dot.y, is_level))
  })

  reached.any(spot => spot.x + 2 == side)
}

// Draws a wall across the page, at any slant up to 40 degrees and up to four dots thick, with a
// door in one face. It's at ten units to a dot, so the corners and the posts are each rounded their
// own way.
fn any_slanted_wall(is_level: Bool, edit rng: random.Rng) -> BoxPage {
  end = 10 * side
  (top, bottom, gap) = (50 + rng.below(340), 50 + rng.below(340), rng.below(41))
  (face, first) = (gap * rng.below(2), 150 + rng.below(100))
  posts = [first, first + 30 + rng.below(50)].map(y => (top + face + (bottom - top) * y / end, y))
  drawing = draw_text("""
    page {side + 2} {side + 2}
    extent {end} {end}
    door {written(posts, is_level)}
    room a smooth {written([(0, 0), (top, 0), (bottom, end), (0, end)], is_level)}
    room b smooth {written([(end, 0), (top + gap, 0), (bottom + gap, end), (end, end)], is_level)}
    room building smooth {written([(0, 0), (end, 0), (end, end), (0, end)], is_level)}
    """)
  BoxPage { drawing }
}

test "a door in a wall at any slant is reported just if it has no gap of two dots" (seed: u32) {
  var rng = random.new(seed)
  for _ in 0..20 {
    is_level = rng.below(2) == 0
    page = any_slanted_wall(is_level, edit rng)

    // A door that comes out exactly upright may be off a wall that's not quite so.
    if page.complaint(0).contains("doesn't lie along a wall") { continue }
    expect (page.complaint(0) == "") == page.can_be_crossed(is_level)
  }
}

test "a door beside a partition is a way through, or the report names it" (seed: u32) {
  each_building(seed, (building, edit rng) => {
    from = rng.below(2) * rng.below(40)
    page = building.drawn([building.any_door(from, from + 60 + rng.below(120), edit rng)])
    if not page.findings.any(finding => finding.source.line == 3) {
      expect joins(page, building.on_page(0, 200), building.on_page(350, -150))
    }
  })
}

test "a door at the end of a thick wall is a way through, or the report names it" (seed: u32) {
  each_building(seed, (plain, edit rng) => {
    building = plain.thickened(15, 42, edit rng)
    if building.drawn_thickness() > 3.9 { return }

    to = 450 - rng.below(2) * rng.below(50)
    page = building.drawn([building.any_door(to - 60 - rng.below(150), to, edit rng)])
    if not page.findings.any(finding => finding.source.line == 3) {
      expect joins(page, building.on_page(0, 200), building.on_page(350, -150))
    }
  })
}

test "a door at the end of a wall isn't blocked if it has a second door, or the wall is far off" (
  seed: u32,
) {
  each_building(seed, (plain, edit rng) => {
    (near, far) = (plain.thickened(0, 50, edit rng), plain.thickened(65, 70, edit rng))
    from = 200 - rng.below(50)
    doors = [0, near.gap].map(y => near.line("door", [(from, y), (450, y)]))
    expect not is_blocked(near.drawn(doors))
    expect not is_blocked(far.drawn([far.any_door(from, 450, edit rng)]))
  })
}
