// Checks rooms' textures and the key on whole pages, first in examples and then in random plans.
import ./testing/helpers {
  box, draw_text, drawn, is_in_texture, picture_of, problems_in, report_of, several_seeds,
}
import ./testing/outcomes { Outcome, emboss }
import ./testing/samples { Dots, Sample, Spot, sample }

test "each room has its own texture, a dot away from its walls" {
  drawing = drawn(22, 11, "room a stipple {box(0, 0, 10, 9)}\nroom b {box(10, 0, 20, 9)}")
  expect drawing.findings == []
  expect drawing.key.map(entry => entry.texture) == [:stipple, :rows]
  expect picture_of(drawing.dots) == """
    #####################.
    #.........#.........#.
    #.#.#.#.#.#.###.###.#.
    #.........#.........#.
    #.#.#.#.#.#.........#.
    #.........#.........#.
    #.#.#.#.#.#.###.###.#.
    #.........#.........#.
    #.........#.........#.
    #####################.
    ......................
    """
}

test "touching rooms that ask for the same texture get it, and are reported" {
  drawing = drawn(40, 12, """
    room a rows {box(0, 0, 10, 10)}
    room b rows {box(10, 0, 20, 10)}
    room c rows {box(25, 0, 35, 10)}
    """)
  expect report_of(drawing) == """
    room a: rows
    room b: rows
    room c: rows
    line 4: room b touches room a (line 3), and both have the texture rows
    1 problem

    """
}

test "a room with no space for its texture is reported, unless it's meant to be smooth" {
  cramped = drawn(10, 10, "room a {box(0, 0, 7, 7)}")
  smooth = drawn(10, 10, "room a smooth {box(0, 0, 7, 7)}")
  expect problems_in(cramped) == [("room a", :no_space_for_texture)] and cramped.key == []
  expect problems_in(smooth) == [] and smooth.dots == cramped.dots
}

test "a room that asks for a texture is left blank if it would show only one dot" {
  drawing = draw_text("""
    page 22 10
    extent 500 200
    room wc dots 0,0 200,0 200,200 0,200
    room store stipple 200,0 500,0 500,200 200,200
    """)
  expect report_of(drawing) == """
    room store: stipple
    line 3: room wc has too little open floor to feel a texture, so it's left blank
    1 problem

    """
  expect picture_of(drawing.dots) == """
    #####################.
    #.......#...........#.
    #.......#.#.#.#.#.#.#.
    #.......#...........#.
    #.......#.#.#.#.#.#.#.
    #.......#...........#.
    #.......#.#.#.#.#.#.#.
    #.......#...........#.
    #####################.
    ......................
    """
}

test "three dots are enough for a texture, and two aren't" {
  drawing = drawn(38, 10, "room store dots {box(0, 0, 16, 8)}\nroom shed dots {box(24, 0, 36, 8)}")
  expect report_of(drawing) == """
    room store: dots
    line 4: room shed has too little open floor to feel a texture, so it's left blank
    1 problem

    """
}

// A toilet that's too small for dots, and three rooms that touch it.
const around_a_toilet = """
  room wc 8,0 16,0 16,8 8,8
  room office rows 0,0 8,0 8,8 0,8
  room store columns 16,0 24,0 24,8 16,8
  room hall diagonal 0,8 24,8 24,16 0,16
  """

test "a small room that asks for no texture gets one that shows three dots" {
  expect report_of(drawn(26, 18, around_a_toilet)) == """
    room wc: stipple
    room office: rows
    room store: columns
    room hall: diagonal
    0 problems

    """
}

test "a small room shares a texture if the only free one would show too few dots" {
  drawing = drawn(26, 18, "{around_a_toilet}\nroom lobby stipple {box(12, 8, 24, 16)}")
  expect drawing.key.size == 5 and drawing.key[0].texture != :dots
  expect problems_in(drawing) is [(_, :same_texture(other, texture))]
    and other.title == "room wc"
    and texture == drawing.key[0].texture
}

// Returns the lines of each two rooms that are under one fingertip, with the earlier first.
fn Sample.touching(self) -> Set<(Int, Int)> {
  owners = List.filled_by(@height, y => List.filled_by(@width, x => @room_at(x, y)))
  var pairs = Set<(Int, Int)>()
  for y, row in owners {
    for x, owner in row {
      a = owner else continue
      for near in owners[max(y - 4, 0)..min(y + 5, @height)] {
        for other in near[max(x - 4, 0)..min(x + 5, @width)] {
          if other is some(b) and a < b { pairs.add((a, b)) }
        }
      }
    }
  }

  pairs
}

test "rooms under one fingertip have different textures, or the pair is reported" (seed: u32) {
  plan = sample(seed)
  page = emboss(plan)
  pairs = plan.touching()
  for (a, b) in pairs {
    (some(first), some(second)) = (page.texture_of(a), page.texture_of(b)) else continue
    expect (first == second) == page.problems_of(b)
      .any(problem => { problem is :same_texture(other, _) and other.line == a })
  }

  for finding in page.drawn.findings {
    if finding.problem is :same_texture(other, _) {
      expect pairs.has((other.line, finding.source.line))
    }
  }
}

// Whether every dot of the fingertip around this one passes the test.
fn fits(x: Int, y: Int, is_open: fn(Int, Int) -> Bool) -> Bool {
  [-2, -1, 0, 1, 2].all(down => [-2, -1, 0, 1, 2].all(across => is_open(x + across, y + down)))
}

test "a room has a whole fingertip of the texture in the key, or is reported" (seed: u32) {
  plan = sample(seed)
  page = emboss(plan)
  walls = plan.walls()
  var with_floor = Set<Int>(), with_texture = Set<Int>()
  for y in 0..plan.height {
    for x in 0..plan.width {
      if walls.is_near(x, y, 2) { continue }
      room = plan.room_at(x, y) else continue
      with_floor.add(room)
      if with_texture.has(room) { continue }
      texture = page.texture_of(room) else continue
      if fits(x, y, (a, b) => page.raised.has(a, b) == is_in_texture(texture, a % 4, b % 4)) {
        with_texture.add(room)
      }
    }
  }

  for room in plan.rooms {
    problems = page.problems_of(room.line)
    expect problems.has(:small_room) == not with_floor.has(room.line)
    is_reported = problems.has(:small_room) or problems.has(:no_space_for_texture)
    texture = page.texture_of(room.line)
    expect (texture is none) == is_reported
    if texture is some(known) {
      expect if room.texture == "" { known != :smooth } else { known.name == room.texture }
    }

    // A smooth room has no texture to find space for.
    felt = if room.texture == "smooth" { with_floor } else { with_texture }
    expect felt.has(room.line) != is_reported
  }
}

// Returns the dots where texture may be.
fn Sample.open_floor(self, page: Outcome) -> Dots {
  (walls, routes, placed) = (@walls(), @route_dots(), page.placed_signs())
  @within_reach(@dots_where((x, y) => {
    walls.is_near(x, y, 1)
      or routes.is_near(x, y, 2)
      or placed.any(((sign, corner)) => sign.keeps_blank(corner, x, y))
  }))
}

test "texture is wherever a fingertip fits clear of walls, doorways and margins, and nowhere else" (
  seed: u32,
) {
  plan = sample(seed)
  page = emboss(plan)
  (walls, routes) = (plan.walls(), plan.route_dots())
  (placed, open) = (page.placed_signs(), plan.open_floor(page))
  for y in 0..plan.height {
    for x in 0..plan.width {
      is_in_sign =
        placed.any(((sign, corner)) => sign.picture.get(y - corner.y)?.get(x - corner.x) == '#')
      if walls.has(x, y) or routes.has(x, y) or is_in_sign { continue }
      expect page.raised.has(x, y)
        == (open.has(x, y)
          and plan.room_at(x, y) is some(room)
          and page.texture_of(room) is some(texture)
          and is_in_texture(texture, x % 4, y % 4))
    }
  }
}

// Returns each room's open floor, by its line.
fn Sample.open_floors(self, page: Outcome) -> Map<Int, List<Spot>> {
  open = @open_floor(page)
  var floors = Map.of(@rooms, room => (room.line, List<Spot>()))
  for y in 0..@height {
    for x in 0..@width {
      if open.has(x, y) and @room_at(x, y) is some(room) { floors[room].push(Spot { x, y }) }
    }
  }

  floors
}

// Few rooms are within a dot or two of the limit, so each seed draws several plans.
fn crowded_samples(seed: u32) -> List<Sample> {
  several_seeds(seed, 5).map(each => samples.crowded_sample(each))
    + [sample(seed), samples.explained_sample(seed)]
}

test "a room in the key has three raised dots of its texture, and any other has none" (seed: u32) {
  for plan in crowded_samples(seed) {
    page = emboss(plan)
    for room, floor in plan.open_floors(page) {
      raised = floor.filter(spot => page.raised.has_spot(spot))
      if page.texture_of(room) is some(texture) and texture != :smooth {
        expect raised.count(spot => is_in_texture(texture, spot.x % 4, spot.y % 4)) >= 3
      } else {
        expect raised == []
      }
    }
  }
}

test "a room is only left blank, or shares a texture, for want of one that shows three dots" (
  seed: u32,
) {
  for plan in crowded_samples(seed) {
    page = emboss(plan)
    (floors, pairs) = (plan.open_floors(page), plan.touching())
    for at, room in plan.rooms {
      problems = page.problems_of(room.line)
      if room.texture == "smooth" or problems.has(:small_room) { continue }

      usable = Texture.all.filter(texture => {
        (room.texture == "" or room.texture == texture.name)
          and floors[room.line].count(spot => is_in_texture(texture, spot.x % 4, spot.y % 4)) >= 3
      })

      expect problems.has(:no_space_for_texture) == usable.is_empty()
      expect (page.texture_of(room.line) is none) == usable.is_empty()

      var taken = List<Texture>()
      for other_at, other in plan.rooms {
        if pairs.has((min(room.line, other.line), max(room.line, other.line))) {
          taken.push(page.drawn.textures[other_at])
        }
      }

      if taken.has(page.drawn.textures[at]) { expect usable.all(texture => taken.has(texture)) }
    }
  }
}

// Returns the lines of each two rooms that are reported for having the same texture.
fn Outcome.conflicts(self) -> List<(Int, Int)> {
  @drawn.findings.filter_map(finding => {
    :same_texture(other, _) = finding.problem else return none
    (other.line, finding.source.line)
  })
}

test "legend lines add no conflict and blank no room, and only those for rooms change the page" (
  seed: u32,
) {
  for plan in several_seeds(seed, 5).map(each => samples.explained_sample(each)) {
    (page, bare) = (emboss(plan), emboss(plan.without("legend")))
    expect emboss(plan.without("legend room")).drawn == bare.drawn
    expect page.conflicts().all(pair => bare.conflicts().has(pair))
    expect page.drawn.key.map(listed => listed.room) == bare.drawn.key.map(listed => listed.room)
    for (a, b) in plan.touching() {
      if page.texture_of(a) is some(texture) and page.texture_of(b) == texture {
        expect page.conflicts().has((a, b))
      }
    }
  }
}
