// Checks the rules in NOTES.md on whole pages. It draws the random plans of samples.tests, and
// judges the embosser's output a dot at a time.
import ./drawing { Drawing }
import ./embosser
import ./parser
import ./report { Problem }
import ./samples { Dots, Sample, sample }
import ./textures { Texture }

data Outcome { drawn: Drawing, raised: Dots }

fn emboss(plan: Sample) -> Outcome {
  drawn = drawing.draw(parser.parse(plan.lines.join("\n")))
  packed = embosser.pack(drawn.dots)
  sheet = embosser.load(packed)
  expect (sheet.width, sheet.height) == (plan.width, plan.height)
  rows = List.filled_by(plan.height, y => sheet.emboss_row(y))
  Outcome { raised: plan.dots_where((x, y) => rows[y][x] == '#'), drawn }
}

fn Outcome.problems_of(self, line: Int) -> List<Problem> {
  @drawn.findings.filter(each => each.source.line == line).map(each => each.problem)
}

fn Outcome.texture_of(self, line: Int) -> Texture? {
  @drawn.key.first_where(entry => entry.room.line == line)?.texture
}

// Where dots 1 to 8 are in a cell.
const cell_layout = [(0, 0), (0, 1), (0, 2), (1, 0), (1, 1), (1, 2), (0, 3), (1, 3)]

test "a label has exactly its own dots, with none beside them, or is reported" (seed: u32) {
  plan = sample(seed)
  page = emboss(plan)
  for label in plan.labels {
    placed = page.drawn.placements.first_where(placement => placement.source.line == label.line)
    expect (placed is none) == not page.problems_of(label.line).is_empty()
    box = placed?.box else continue

    var expected = Set<(Int, Int)>()
    for at, cell in label.cells {
      for bit, (x, y) in cell_layout {
        if (cell >> bit) & 1 == 1 { expected.add((box.left + 3 * at + x, box.top + y)) }
      }
    }

    expect expected.all(((x, y)) => page.raised.has(x, y))
    for y in box.top - 2..box.top + 5 + Int(label.cells.any(cell => cell > 63)) {
      for x in box.left - 2..box.left + 3 * label.cells.size + 1 {
        expect page.raised.has(x, y) == expected.has((x, y))
      }
    }
  }
}

test "nothing but a route is raised within two dots of one" (seed: u32) {
  plan = sample(seed)
  page = emboss(plan)
  routes = plan.route_dots()
  for y in 0..plan.height {
    for x in 0..plan.width {
      if routes.is_near(x, y, 2) { expect page.raised.has(x, y) == routes.has(x, y) }
    }
  }
}

test "a finger can slide from a route's first point to each of the others" (seed: u32) {
  plan = sample(seed)
  page = emboss(plan)
  for route in plan.routes {
    start = route.points[0]
    var reached = Set<(Int, Int)>(), waiting: List<(Int, Int)> = [(start.x, start.y)]
    while waiting.pop() is some((x, y)) {
      if page.raised.has(x, y) and not reached.has((x, y)) {
        reached.add((x, y))
        waiting.extend([(x - 1, y), (x + 1, y), (x, y - 1), (x, y + 1)])
      }
    }

    expect route.points.all(point => reached.has((point.x, point.y)))
  }
}

test "rooms under one fingertip have different textures, or the pair is reported" (seed: u32) {
  plan = sample(seed)
  page = emboss(plan)
  owners = List.filled_by(plan.height, y => List.filled_by(plan.width, x => plan.room_at(x, y)))
  var pairs = Set<(Int, Int)>()
  for y, row in owners {
    for x, owner in row {
      a = owner else continue
      for near in owners[max(y - 4, 0)..min(y + 5, plan.height)] {
        for other in near[max(x - 4, 0)..min(x + 5, plan.width)] {
          if other is some(b) and a < b { pairs.add((a, b)) }
        }
      }
    }
  }

  for (a, b) in pairs {
    (some(first), some(second)) = (page.texture_of(a), page.texture_of(b)) else continue
    expect (first == second) == page.problems_of(b)
      .any(problem => { problem is :same_texture(other, _) and other.line == a })
  }

  for finding in page.drawn.findings {
    if finding.problem is :same_texture(other, _) {
      expect pairs.has((other.line, finding.source.line))
    }
  }
}

table is_in_texture(texture: Texture, x: Int, y: Int) -> Bool {
  :dots     | 1      | 1      => true
  :rows     | 0..=2  | 2      => true
  :columns  | 2      | 0..=2  => true
  :stipple  | 0 or 2 | 0 or 2 => true
  :diagonal | _      | _      => x + y == 3
  _         | _      | _      => false
}

// Whether every dot of the fingertip around this one passes the test.
fn fits(x: Int, y: Int, is_open: fn(Int, Int) -> Bool) -> Bool {
  [-2, -1, 0, 1, 2].all(down => [-2, -1, 0, 1, 2].all(across => is_open(x + across, y + down)))
}

test "a room has a whole fingertip of the texture in the key, or is reported" (seed: u32) {
  plan = sample(seed)
  page = emboss(plan)
  walls = plan.walls()
  var with_floor = Set<Int>(), with_texture = Set<Int>()
  for y in 0..plan.height {
    for x in 0..plan.width {
      if walls.is_near(x, y, 2) { continue }
      room = plan.room_at(x, y) else continue
      with_floor.add(room)
      if with_texture.has(room) { continue }
      texture = page.texture_of(room) else continue
      if fits(x, y, (a, b) => page.raised.has(a, b) == is_in_texture(texture, a % 4, b % 4)) {
        with_texture.add(room)
      }
    }
  }

  for room in plan.rooms {
    problems = page.problems_of(room.line)
    expect problems.has(:small_room) == not with_floor.has(room.line)
    is_reported = problems.has(:small_room) or problems.has(:no_space_for_texture)
    texture = page.texture_of(room.line)
    expect (texture is none) == is_reported
    if texture is some(known) {
      expect if room.texture == "" { known != :smooth } else { known.name == room.texture }
    }

    // A smooth room has no texture to find space for.
    felt = if room.texture == "smooth" { with_floor } else { with_texture }
    expect felt.has(room.line) != is_reported
  }
}

test "every wall is whole, or a route is reported for cutting one" (seed: u32) {
  plan = sample(seed)
  page = emboss(plan)
  if page.drawn.findings.any(finding => finding.problem is :cuts_wall(_)) { return }
  walls = plan.walls()
  for y in 0..plan.height {
    for x in 0..plan.width {
      if walls.has(x, y) { expect page.raised.has(x, y) }
    }
  }
}
