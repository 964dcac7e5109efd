// Checks which dots of wall a door opens, and which it leaves. The examples come first, and then
// the random plans, boxes and turned buildings of testing/.
import ../drawing { Drawing }
import ../testing/boxes { Box, BoxDoor, BoxPage, box_plans, draw_lines, side, written }
import ../testing/buildings { each_building, is_raised, joins }
import ../testing/helpers {
  Shift, box, draw_text, drawn, picture_of, problems_in, range, report_of, several_seeds,
}
import ../testing/outcomes { emboss, standing_walls }
import ../testing/plain_doors { Door }
import ../testing/samples { Dots, Sample, Spot, path_through, sample }

test "a door opens a wall between its posts" {
  drawing = drawn(10, 9, "room a smooth {box(0, 0, 8, 7)}\ndoor 6,0 2,0\ndoor 8,1 8,4")
  expect drawing.findings == []
  expect picture_of(drawing.dots) == """
    ###...###.
    #.......#.
    #.........
    #.........
    #.......#.
    #.......#.
    #.......#.
    #########.
    ..........
    """
}

type Slant = Int where 30 <= it <= 100

test "a door in a slanted wall leaves a gap" (across: Slant, down: Slant, x: Shift, y: Shift) {
  along = List.filled_by(6, fifths => "{x + across * fifths},{y + down * fifths}")
  drawing = draw_text("""
    page 62 62
    extent 600 600
    room a smooth {along[0]} {along[5]} {x},{y + down * 5}
    door {along[1]} {along[3]}
    """)

  // Nothing is left of the wall around the middle of the door.
  middle = grid.Dot { x: (x + across * 2 + 5) / 10, y: (y + down * 2 + 5) / 10 }
  expect drawing.dots.is_blank(grid.Rect.at(middle, 1, 1).grown(1))

  // The sharpest of these triangles have a tip that's too narrow to feel.
  expect problems_in(drawing) is [] | [("room a", :narrow_part(_))]
}

test "a door opens both faces of a thick wall" {
  drawing = draw_text("""
    page 24 13
    extent 550 275
    room hall smooth 0,0 250,0 250,275 0,275
    room lobby stipple 270,0 550,0 550,275 270,275
    door 250,75 250,200
    """)
  expect report_of(drawing) == "room hall: smooth\nroom lobby: stipple\n0 problems\n"
  expect picture_of(drawing.dots) == """
    #######################.
    #.........##..........#.
    #.........##..#.#.#.#.#.
    #.........##..........#.
    #.............#.#.#.#.#.
    #.....................#.
    #.............#.#.#.#.#.
    #.....................#.
    #.........##..#.#.#.#.#.
    #.........##..........#.
    #.........##..........#.
    #######################.
    ........................
    """
}

test "a door opens a 20 cm wall at 25 cm to a dot, wherever the wall falls on the grid" {
  x = each(600..625)
  drawing = draw_text("""
    page 50 22
    extent 1200 500
    room hall {box(0, 0, x, 500)}
    room lobby {box(x + 20, 0, 1200, 500)}
    door {x},175 {x},325
    """)
  expect drawing.findings == []
  expect drawing.dots.is_blank(grid.Rect { left: 24, top: 8, right: 27, bottom: 13 })
}

test "a door doesn't open a wall across a room's floor, and is blocked by it" {
  drawing = draw_text("""
    page 28 18
    extent 26 16
    room hall stipple 0,0 26,0 26,16 0,16
    room store smooth 2,2 12,2 12,14 2,14
    door 2,5 2,10
    """)
  expect report_of(drawing) == """
    room hall: stipple
    room store: smooth
    line 3: room hall is partly too narrow to feel: a fingertip can't reach 37 dots of its floor
    line 5: door at 2,5 is blocked: a wall stands right behind it
    2 problems

    """
  expect picture_of(drawing.dots) == """
    ###########################.
    #.........................#.
    #.###########.#.#.#.#.#.#.#.
    #.#.........#.............#.
    #.#.........#.#.#.#.#.#.#.#.
    #.#.........#.............#.
    #...........#.#.#.#.#.#.#.#.
    #...........#.............#.
    #...........#.#.#.#.#.#.#.#.
    #...........#.............#.
    #.#.........#.#.#.#.#.#.#.#.
    #.#.........#.............#.
    #.#.........#.#.#.#.#.#.#.#.
    #.#.........#.............#.
    #.###########.#.#.#.#.#.#.#.
    #.........................#.
    ###########################.
    ............................
    """
}

test "a door that's 1 cm off level leaves a partition as a level one does" {
  drawing = draw_text("""
    page 26 14
    extent 600 300
    room a dots 0,50 300,50 300,300 0,300
    room b rows 300,50 600,51 600,300 300,300
    door 285,50 400,{each(50, 51)}
    """)
  expect report_of(drawing) == "room a: dots\nroom b: rows\n0 problems\n"
  expect picture_of(drawing.dots) == """
    ..........................
    ..........................
    ############....#########.
    #...........#...........#.
    #...........#...........#.
    #....#...#..#...........#.
    #...........#.#.###.###.#.
    #...........#...........#.
    #...........#...........#.
    #....#...#..#...........#.
    #...........#.#.###.###.#.
    #...........#...........#.
    #########################.
    ..........................
    """
}

test "a slanted door opens nothing past a partition at its post" {
  drawing = draw_text("""
    page 31 36
    extent 725 850
    room a dots 0,660 100,390 355,415 235,745
    room b rows 100,390 240,0 475,85 355,415
    room hall smooth 270,755 515,100 710,170 470,830
    door 315,525 355,410
    """)
  expect report_of(drawing) == """
    room a: dots
    room b: rows
    room hall: smooth
    0 problems

    """
  expect picture_of(drawing.dots) == """
    ..........##...................
    ..........#.###................
    .........#.....###.............
    .........#........##...........
    .........#.........#.##........
    ........#.........#..#.##......
    ........#.#.###...#.#....##....
    .......#..........#.#......##..
    .......#.........#.#........#..
    .......#.........#.#.......#...
    ......#..##.###..#.#.......#...
    ......#.........#.#........#...
    ......#.........#.#.......#....
    .....#.........#..#.......#....
    .....#...##.##.#.#........#....
    ....#..........#.#.......#.....
    ....#####.....#.#........#.....
    ....#....######.#........#.....
    ...#............#.......#......
    ...#....................#......
    ..#.....................#......
    ..#..#...#..#.#........#.......
    ..#.........#.#........#.......
    .#..........#.#.......#........
    .#.........#.#........#........
    #....#...#.#.#........#........
    ##.........#.#.......#.........
    ..##......#.#........#.........
    ....##....#.#........#.........
    ......##.#.#........#..........
    ........##.##.......#..........
    .............##.....#..........
    ...............###.#...........
    ..................##...........
    ...............................
    ...............................
    """
}

// Returns the page's dots from column 20 to 28 and row 19 to 27, around an upright door at 24.
fn BoxPage.close_up(self, is_level: Bool) -> Text {
  List
    .filled_by(9, y => {
      List.filled_by(9, x => if @is_raised(20 + x, 19 + y, is_level) { "#" } else { "." }).join("")
    })
    .join("\n")
}

// Draws a hall whose right wall has a door from row 20 to 26, and these rooms behind it.
fn behind_a_door(rooms: [List<(Int, Int)>], is_level: Bool) -> BoxPage {
  var lines: List<Text> = [
    BoxDoor { x: 24, top: 20, bottom: 26, is_level }.line(),
    Box { left: 0, top: 0, right: 24, bottom: side }.line(is_level),
  ]

  for corners in rooms { lines.push("room r smooth {written(corners, is_level)}") }
  draw_lines(lines)
}

test "a partition behind a door is left whole, even if it's slanted" {
  is_level = each(false, true)
  square = behind_a_door(
    [[(25, 0), (40, 0), (40, 22), (25, 22)], [(25, 22), (40, 22), (40, 40), (25, 40)]],
    is_level,
  )
  expect square.close_up(is_level) == """
    ....##...
    ....##...
    .........
    .....####
    .........
    .........
    .........
    ....##...
    ....##...
    """

  slanted = behind_a_door([[(25, 22), (40, 7), (40, 40), (25, 40)]], is_level)
  expect slanted.close_up(is_level) == """
    ....#...#
    ....#..#.
    ......#..
    .....#...
    .........
    .........
    .........
    ....##...
    ....##...
    """
}

test "a wall behind a door is a partition if it's at 45 degrees or more, and more than a jog" {
  (is_level, away, along) = (each(false, true), each(1..=15), each(1..=20))
  corners = [(25, 22), (25 + away, 22 - along), (45, 22 - along), (45, 40), (25, 40)]
  page = behind_a_door([corners], is_level)
  expect page.is_raised(25, 22, is_level) == (away >= along and away > 1)
}

test "a face is opened if it has a jog, or isn't quite parallel to the door" {
  is_level = each(false, true)
  wall: List<(Int, Int)> = each([(25, 0), (25, 23), (26, 23), (26, 45)], [(25, 0), (26, 45)])
  page = behind_a_door([wall + [(40, 45), (40, 0)]], is_level)
  expect page.close_up(is_level) == """
    ....##...
    ....##...
    .........
    .........
    .........
    .........
    .........
    ....#.#..
    ....#.#..
    """
}

test "a slanted face is opened on either side of a door, and a slanted wall beyond a floor isn't" {
  (is_level, way) = (each(false, true), each(-1, 1))
  door = BoxDoor { x: 24, top: 5, bottom: 40, is_level }
  hall = [(24, 0), (24, 45), (24 - 9 * way, 45), (24 - 9 * way, 0)]
  (lean, flip) = ([(24 + way, 0), (24 + 2 * way, 45)], each(false, true))
  face = lean.map(((x, y)) => (x, if flip { 45 - y } else { y }))
  for back in [24 + 9 * way, 24] {
    other = face + [(back, face[1].1), (back, face[0].1)]
    page = draw_lines([
      door.line(),
      "room a smooth {written(hall, is_level)}",
      "room b smooth {written(other, is_level)}",
    ])
    expect door.rows().all(y => page.is_passable(24, y, is_level) == (back != 24))
  }
}

// Draws an upright wall at 100 units to a dot, whose door's second post is `tilt` units aside. The
// partition between the two rooms behind it goes `away` dots from the wall and `along` dots down.
fn behind_a_tilted_door(tilt: Int, gap: Int, away: Int, along: Int) -> Drawing {
  (face, far, end) = (2400 + 100 * gap, 2400 + 100 * (gap + away), 2300 + 100 * along)
  draw_text("""
    page 50 50
    extent 4800 4800
    door 2400,1800 {2400 + tilt},2800
    room a smooth {face},0 {face},2300 {far},{end} 4800,{end} 4800,0
    room b smooth {face},4800 {face},2300 {far},{end} 4800,{end} 4800,4800
    room hall smooth 0,0 2400,0 2400,4800 0,4800
    """)
}

type Away = Int where 2 <= it <= 15
type Along = Int where -20 <= it <= 20

test "a door that's a hair off upright leaves a partition as an upright one does" (
  away: Away,
  along: Along,
) {
  (tilt, gap) = (each(-1, 1), each(0, 1, 2))
  page = behind_a_tilted_door(tilt, gap, away, along)
  if away >= along.abs() { expect page == behind_a_tilted_door(0, gap, away, along) }

  // One that's closer to the wall's own direction is still whole, down to a slope of 1 in 4.
  if 4 * away > along.abs() {
    ends = [Spot { x: 24 + gap, y: 23 }, Spot { x: 24 + gap + away, y: 23 + along }]
    expect path_through(ends)[1..].all(spot => is_raised(page, spot))
  }
}

// Returns the dots of the walls that slant from the door by at least 1 in `slope`, and by more than
// a jog.
fn Sample.walls_across(self, door: Door, slope: Int) -> Dots {
  walls = @rooms.flat_map(room => samples.walls_of(room.corners)).filter(((a, b)) => {
    (x, y) = if door.is_across { (b.x - a.x, b.y - a.y) } else { (b.y - a.y, b.x - a.x) }
    (along, away) = (x * door.run + y * door.rise, y * door.run - x * door.rise)
    away.abs() > door.run + door.rise.abs() and slope * away.abs() >= along.abs()
  })

  @dots_at(walls.flat_map(((a, b)) => path_through([a, b])))
}

test "no door takes a dot of a partition, except on its own line" (seed: u32) {
  for plan in several_seeds(seed, 5)
      .flat_map(each => [sample(each), samples.furnished_sample(each)]) {
    (walls, standing) = (plan.walls(), standing_walls(plan))
    partitions = plan.doors.map(door => plan.walls_across(door, slope: 1))
    for y in 0..plan.height {
      for x in 0..plan.width {
        if not walls.has(x, y) or standing.has(x, y) { continue }
        expect range(0, plan.doors.size - 1).any(at => {
          plan.doors[at].spans(x, y, if partitions[at].has(x, y) { 0 } else { 2 })
        })
      }
    }
  }
}

test "every wall is whole, except at a door or in a route's margin" (seed: u32) {
  plan = sample(seed)
  page = emboss(plan)
  (walls, routes) = (plan.walls(), plan.route_dots())
  doors = plan.doors.map(door => (door, plan.walls_across(door, slope: 4)))
  for y in 0..plan.height {
    for x in 0..plan.width {
      if not walls.has(x, y) or routes.is_near(x, y, 2) { continue }

      // The next test says which of the dots behind a level or upright door it opens.
      is_opened = doors.any(((door, partitions)) => {
        door.spans(x, y, door.tolerance()) and not door.may_spare(x, y, partitions)
      })

      if is_opened {
        expect not page.raised.has(x, y)
      } else if not plan.doors.any(door => door.spans(x, y, 2)) {
        expect page.raised.has(x, y)
      }
    }
  }
}

test "doors open their walls' whole thickness, and no partition or wall beyond a floor" (
  seed: u32,
) {
  for plan in box_plans(seed) {
    page = draw_lines(plan.lines())
    for y in 0..=side {
      for x in 0..=side { expect page.is_raised(x, y, false) == plan.is_standing(x, y) }
    }
  }
}

test "a door takes no dot of a partition, except its end if the door goes past that" (seed: u32) {
  each_building(seed, (building, edit rng) => {
    from = rng.below(2) * (rng.below(150) - 100)
    page = building.drawn([building.any_door(from, from + 60 + rng.below(120), edit rng)])
    for x in [0, -building.thickness] {
      partition = path_through([building.on_page(x, 0), building.on_page(x + building.lean, -300)])
      expect partition[Int(from < x)..].all(spot => is_raised(page, spot))
    }
  })
}

test "a door into one room doesn't open the room next to it, even by one dot" (seed: u32) {
  each_building(seed, (building, edit rng) => {
    from = rng.below(2) * rng.below(40)
    page = building.drawn([building.any_door(from, from + 60 + rng.below(120), edit rng)])
    expect not joins(page, building.on_page(-350, -150), building.on_page(350, -150))
  })
}
