// Checks that a route may widen its door, and is reported for any other wall that it takes. The
// examples come first, and then the random plans, boxes and turned buildings of testing/.
import random
import ../testing/boxes {
  Box, BoxDoor, box_plans, draw_lines, is_wall, on_page, side, swapped, written,
}
import ../testing/buildings { Building, each_building, is_raised }
import ../testing/helpers { box, draw_text, drawn, picture_of, problems_in, report_of }
import ../testing/outcomes { emboss, standing_walls }
import ../testing/samples { Spot, path_through, sample, square_at }

test "a route that takes a wall away is reported, unless that only widens its door" {
  room = "room a smooth {box(0, 0, 30, 20)}\ndoor 15,20 16,20"
  expect problems_in(drawn(32, 32, "{room}\nroute in 6,29 24,11")) == []
  expect problems_in(drawn(32, 32, "{room}\nroute in 24,29 6,11")) == []
  expect problems_in(drawn(32, 32, "{room}\nroute in 15,29 15,3 3,3")) == []
  expect problems_in(drawn(32, 32, "{room}\nroute in 15,29 15,3 2,3"))
    == [("route in", :cuts_wall(grid.Dot { x: 2, y: 3 }))]
  expect problems_in(drawn(32, 32, "{room}\nroute in 20,29 20,9"))
    == [("door at 15,20", :narrow_door), ("route in", :cuts_wall(grid.Dot { x: 20, y: 22 }))]
}

test "a route that misses a door is reported, even if another goes through it" {
  plan = "room a smooth {box(0, 0, 30, 10)}\ndoor 8,10 16,10\nroute in 10,16 10,4"
  expect problems_in(drawn(32, 18, "{plan}\nroute out 16,4 16,16")) == []
  expect problems_in(drawn(32, 18, "{plan}\nroute out 18,4 18,16"))
    == [("route out", :cuts_wall(grid.Dot { x: 18, y: 7 }))]
}

test "a route widens both faces of a thick wall" {
  drawing = draw_text("""
    page 26 24
    extent 24 22
    room hall smooth 0,0 24,0 24,10 0,10
    room lobby stipple 0,12 24,12 24,22 0,22
    door 13,12 16,12
    route in 14,18 14,4
    """)
  expect report_of(drawing) == "room hall: smooth\nroom lobby: stipple\n0 problems\n"
  expect picture_of(drawing.dots) == """
    #########################.
    #.......................#.
    #.......................#.
    #.......................#.
    #.............##........#.
    #.............##........#.
    #.............##........#.
    #.............##........#.
    #.............##........#.
    #.............##........#.
    ############..##..#######.
    ..............##..........
    ############..##..#######.
    #.............##........#.
    #.#.#.#.#.#...##..#.#.#.#.
    #.............##........#.
    #.#.#.#.#.#...##..#.#.#.#.
    #.............##........#.
    #.#.#.#.#.#...##..#.#.#.#.
    #.............##........#.
    #.#.#.#.#.#.......#.#.#.#.
    #.......................#.
    #########################.
    ..........................
    """
}

test "a route through the middle of a door at 45 degrees isn't reported, whichever way it leans" {
  lean = each(-80, 80)
  drawing = draw_text("""
    page 42 42
    extent 400 400
    room a {box(0, 0, 400, 197)}
    door 191,197 201,197
    route in {196 + lean},117 {196 - lean},277
    """)
  expect problems_in(drawing) == []
}

test "a route that leaves by a door beside a partition can't enter the next room through its wall" {
  drawing = draw_text("""
    page 42 32
    extent 1000 750
    room a dots 0,0 500,0 500,375 0,375
    room b rows 500,0 1000,0 1000,375 500,375
    room hall columns 0,375 1000,375 1000,750 0,750
    door 375,375 500,375
    route r 400,100 400,550 575,550 575,100
    """)
  expect report_of(drawing) == """
    room a: dots
    room b: rows
    room hall: columns
    line 7: route r clears away a wall where there's no door, near column 24, row 18
    1 problem

    """
}

// Two rooms with a partition at 20, and a hall along both. The first has a door to it.
fn two_rooms_and_a_hall(right: Int) -> Text {
  """
    room a dots {box(0, 0, 20, 15)}
    room b rows {box(20, 0, right, 15)}
    room hall columns {box(0, 15, right, 30)}
    door 14,15 19,15
    """
}

test "a route that sidesteps may widen its door as far as a partition, and no further" {
  expect problems_in(drawn(42, 32, "{two_rooms_and_a_hall(40)}\nroute r 22,26 22,17 16,17 16,5"))
    == [("route r", :cuts_wall(grid.Dot { x: 22, y: 17 }))]

  drawing = drawn(52, 32, """
    {two_rooms_and_a_hall(50)}
    door 30,15 35,15
    route r 17,26 17,17 16,17 16,5
    route s 38,26 38,17 32,17 32,5
    """)
  expect report_of(drawing) == "room a: dots\nroom b: rows\nroom hall: columns\n0 problems\n"
}

test "a partition at a sharp angle stops a route's widening, and a bend in the wall doesn't" {
  // The route's margin takes the wall as far as 22.
  features = "door 14,15 19,15\nroute r 19,26 19,17 16,17 16,5"
  expect problems_in(drawn(42, 32, """
    room a dots 0,0 40,0 40,5 20,15 0,15
    room b rows 20,15 40,5 40,15
    {features}
    """))
      .last()
    is some(("route r", :cuts_wall(_)))
  expect problems_in(drawn(42, 32, "room a dots 0,0 40,0 40,5 20,15 0,15\n{features}")) == []
}

test "a route may widen its door round a bend, unless another room makes that a partition" {
  drawing = draw_text("""
    page 42 62
    extent 40 60
    room a dots 0,0 40,0 40,3 20,15 0,15
    room b rows 20,15 40,3 40,15
    room c dots 0,30 40,30 40,33 20,45 0,45
    door 14,15 19,15
    door 14,45 19,45
    route r 19,24 19,16 16,16 16,5
    route s 19,54 19,46 16,46 16,35
    """)
  expect report_of(drawing) == """
    room a: dots
    room b: rows
    room c: dots
    line 8: route r clears away a wall where there's no door, near column 20, row 18
    1 problem

    """
}

test "a route that turns along a face may take seven dots, and one for each that it's behind" {
  (is_level, gap, end) = (each(false, true), each(0, 1, 2), each(26..35))
  page = draw_lines([
    "route r {written([(10, 22), (26 + gap, 22), (26 + gap, end)], is_level)}",
    BoxDoor { x: 24, top: 20, bottom: 26, is_level }.line(),
    Box { left: 0, top: 0, right: 24, bottom: side }.line(is_level),
    Box { left: 24 + gap, top: 0, right: side, bottom: side }.line(is_level),
  ])

  // Its margin takes the rows from the post at 26 to three past its end.
  expect page.complaint(0).contains("clears away a wall") == (end + 4 - 26 > 7 + gap)
}

test "a route may widen a door just as far as a partition in either room, however thick the wall" {
  (is_level, gap, end) = (each(false, true), each(0..=4), each(24..30))
  (is_behind, door_x) = (each(false, true), each(24, 24 + gap))
  doors: List<Int> = if gap > 2 { [24, 24 + gap] } else { [door_x] }
  (left, right) = (
    Box { left: 0, top: 0, right: 24, bottom: side },
    Box { left: 24 + gap, top: 0, right: side, bottom: side },
  )
  (split, whole) = if is_behind { (right, left) } else { (left, right) }

  // The route turns along the wall in the other room, where its margin just takes the nearer face.
  (start, turn) = if is_behind { (40, 21) } else { (10, 26 + gap) }
  page = draw_lines(
    [
      "route r {written([(start, 22), (turn, 22), (turn, end)], is_level)}",
      whole.line(is_level),
      Box { ..split, bottom: 29 }.line(is_level),
      Box { ..split, top: 29 }.line(is_level),
    ] + doors.map(x => BoxDoor { x, top: 19, bottom: 26, is_level }.line())
  )

  expect page.complaint(0).contains("clears away a wall") == (end + 3 > 29)
}

type Thickness = Int where 0 <= it <= 2
type Width = Int where 1 <= it <= 6

test "a route through a door isn't reported for any face of its wall" (
  gap: Thickness,
  width: Width,
) {
  (is_level, x, drift) = (each(false, true), each(24, 24 + gap), each(-9, -4, 0, 4, 9))
  rooms = [
    Box { left: 0, top: 0, right: 24, bottom: side }.line(is_level),
    Box { left: 24 + gap, top: 0, right: side, bottom: side }.line(is_level),
  ]

  door = BoxDoor { x, top: 20, bottom: 20 + width, is_level }

  // A route is two dots wide, so from any of these rows it has a dot at a post or between them.
  for y in door.top - 1..=door.bottom {
    route = "route r {written([(x - 9, y - drift), (x + 9, y + drift)], is_level)}"
    page = draw_lines([door.line(), route, rooms[0], rooms[1]])
    expect page.complaint(0) == "" and page.complaint(1) == ""
  }
}

test "a route that takes a wall is reported, unless it's widening its own door" (seed: u32) {
  plan = sample(seed)
  page = emboss(plan)
  standing = standing_walls(plan)
  for route in plan.routes {
    ink = plan.dots_at(route.ink())
    doors = plan.doors.filter(door => door.is_crossed_by(ink))
    cut = page.problems_of(route.line).first_where(problem => problem is :cuts_wall(_))
    if cut is some(:cuts_wall(dot)) {
      expect square_at(Spot { x: dot.x, y: dot.y }).any(spot => standing.is_near(spot.x, spot.y, 2))
      continue
    }

    for y in 0..plan.height {
      for x in 0..plan.width {
        if standing.has(x, y) and ink.is_near(x, y, 2) {
          expect doors.any(door => door.may_widen_to(x, y))
        }
      }
    }
  }
}

// A straight route of 13 steps, which is given by the top left of its four dots at each.
data Route { path: List<(Int, Int)> }

// Returns one that goes across the door's line, either between its posts or a few dots from them.
fn any_route(door: BoxDoor, edit rng: random.Rng) -> Route {
  y = door.top - 6 + rng.below(door.bottom - door.top + 12)
  (start, drift) = (door.x - 6 - rng.below(9), [0, 0, -1, 1][rng.below(4)])
  path = List.filled_by(13, step => (start + step, y + drift * (start + step - door.x)))
  Route {
    path: path
      .filter(((across, down)) => across == on_page(across) and down == on_page(down))
      .map(((across, down)) => swapped(across, down, door.is_level)),
  }
}

fn Route.line(self) -> Text {
  "route r {written([@path[0], @path[@path.size - 1]], false)}"
}

// Returns its dots, and those that are up to `reach` from them.
fn Route.dots(self, reach: Int) -> Set<(Int, Int)> {
  var dots = Set<(Int, Int)>()
  for (x, y) in @path {
    for near_y in y - reach..y + 2 + reach {
      for near_x in x - reach..x + 2 + reach { dots.add((near_x, near_y)) }
    }
  }

  dots
}

fn BoxDoor.has_any(self, dots: Set<(Int, Int)>) -> Bool {
  ([@top, @bottom] + @rows()).any(y => dots.has(swapped(@x, y, @is_level)))
}

fn BoxDoor.is_in_reach(self, x: Int, y: Int) -> Bool {
  reach = 7 + (x - @x).abs()
  (x - @x).abs() <= 2 and @top - reach < y < @bottom + reach
}

// A wall at right angles to the door.
data Partition { y: Int, left: Int, right: Int }

// Returns those that come within a dot of the door's wall. That has the faces that the door can
// open, and any others within four dots that a route's margin takes in the doorway.
fn BoxDoor.partitions(self, rooms: [Box], margins: Set<(Int, Int)>) -> List<Partition> {
  faces = List.filled_by(9, at => @x - 4 + at).filter(x => {
    x == @x or List.filled_by(side + 1, y => y).any(y => {
      is_taken = @top <= y <= @bottom and margins.has(swapped(x, y, @is_level))
      is_wall(rooms, x, y) and (is_taken or (@is_in_reach(x, y) and @is_own_wall(rooms, x, y)))
    })
  })

  rooms
    .flat_map(room => [room.top, room.bottom].map(y => Partition {
      y,
      left: room.left,
      right: room.right,
    }))
    .filter(wall => wall.right - wall.left > 1)
    .filter(wall => wall.left <= faces[faces.size - 1] + 1 and faces[0] - 1 <= wall.right)
}

// Whether a route that goes through it may take this dot of the page.
fn BoxDoor.may_widen_to(
  self,
  rooms: [Box],
  partitions: [Partition],
  column: Int,
  row: Int,
) -> Bool {
  (x, y) = swapped(column, row, @is_level)
  is_past = partitions.any(wall => y < wall.y <= @top or @bottom <= wall.y < y)
  own = partitions.filter(wall => wall.y == y and wall.left <= x <= wall.right)
  is_meeting = not @rows().has(y)
    and not own.is_empty()
    and own.all(wall => x == @x.clamp(wall.left, wall.right))
  @is_in_reach(x, y) and not is_past and (is_meeting or @is_own_wall(rooms, x, y))
}

test "a route may widen its own doors up to a partition, and is reported for any other wall" (
  seed: u32,
) {
  var rng = random.new(seed)
  for plan in box_plans(seed) {
    routes = List
      .filled_by(2, _ => any_route(plan.doors[rng.below(plan.doors.size)], edit rng))
      .filter(route => not route.path.is_empty())
    page = draw_lines(plan.lines() + routes.map(route => route.line()))
    margins = Set.of(routes.flat_map(route => route.dots(2).keys()))
    for at, route in routes {
      doors = plan.doors.filter(door => door.has_any(route.dots(0)))
      var cut = route.dots(2).filter(((x, y)) => plan.is_standing(x, y))
      for door in doors {
        rooms = plan.rooms_for(door)
        partitions = door.partitions(rooms, margins)
        cut.retain(((x, y)) => not door.may_widen_to(rooms, partitions, x, y))
      }

      cuts_wall = not cut.is_empty()

      // A door that's off its wall is no excuse if the route crosses it in the open.
      is_reported = page.complaint(plan.lines().size + at).contains("clears away a wall")
      if doors.all(door => door.is_along(plan.rooms_for(door))) {
        expect is_reported == cuts_wall
      } else if cuts_wall {
        expect is_reported
      }
    }
  }
}

// Returns a route from room b through this place in its wall. In the hall it turns toward a's side,
// and then goes on across the hall, back to the wall or into a.
fn Building.any_route(self, x: Int, edit rng: random.Rng) -> Text {
  (turn_x, turn_y) = (x - rng.below(300), @gap + rng.below(2) * rng.below(150) + 40)
  end = [300, 300, @gap + 40, -200][rng.below(4)]
  @line("route r", [
    (x + rng.below(100), -150),
    (x, 0),
    (x, turn_y),
    (turn_x, turn_y),
    (turn_x, end),
  ])
}

test "a route that opens a room which has no door is reported" (seed: u32) {
  each_building(seed, (plain, edit rng) => {
    // A wall that's too thick for one door has a second.
    building = Building { ..plain, gap: plain.gap + 50 * rng.below(2) * rng.below(2) }
    from = rng.below(2) * rng.below(100)
    to = from + 100 + rng.below(100)
    doors: List<Text> = if building.gap > 40 {
      [0, building.gap].map(y => building.line("door", [(from, y), (to, y)]))
    } else {
      [building.any_door(from, to, edit rng)]
    }

    page = building.drawn([building.any_route(to - rng.below(50), edit rng)] + doors)
    if page.findings.any(each => each.source.line == 3 and each.problem is :cuts_wall(_)) { return }

    // It may take the dot where the partition meets the wall. Near 45 degrees, rounding can put the
    // next dot of the wall straight across from that one.
    corners = [(-450, 0), (-building.thickness, 0), (building.lean - building.thickness, -300)]
    [far, foot, end] = corners.map(((x, y)) => building.on_page(x, y)) else panic("there are three")
    expect path_through([foot, end])[1..].all(spot => is_raised(page, spot))
    expect path_through([foot, far])[2..].all(spot => is_raised(page, spot))
  })
}
