// Checks the rules in NOTES.md on whole pages. It writes random plans as text, and judges the
// embosser's output a dot at a time, with its own arithmetic.
import random
import ./drawing { Drawing }
import ./embosser
import ./parser
import ./report
import ./textures

data Spot { x: Int, y: Int }
data Box { left: Int, top: Int, right: Int, bottom: Int }
data Label { line: Int, cells: List<u8> }

// Every position is in dots. The text has them in tenths of a dot, a little off center.
data Sample { text: Text, rooms: List<Box>, routes: List<List<Spot>>, labels: List<Label> }

// The page is wider than one word of the grid.
const width = 72
const height = 50
const first_room_line = 3

fn any_spot(edit rng: random.Rng) -> Spot {
  Spot { x: rng.below(width - 1), y: rng.below(height - 1) }
}

fn written(spot: Spot) -> Text { "{max(spot.x * 10 - 3, 0)},{max(spot.y * 10 - 5, 0)}" }

fn sample(seed: u32) -> Sample {
  var rng = random.new(seed)
  var lines: List<Text> = ["page {width} {height}", "extent {width * 10 - 20} {height * 10 - 20}"]
  var rooms = List<Box>(), routes = List<List<Spot>>(), labels = List<Label>()
  for _ in 0..rng.below(8) {
    (a, b) = (any_spot(edit rng), any_spot(edit rng))
    corners = [a, Spot { x: b.x, y: a.y }, b, Spot { x: a.x, y: b.y }]
    texture = ["", "", "rows", "stipple"][rng.below(4)]
    lines.push("room r {texture} {corners.map(corner => written(corner)).join(" ")}")
    rooms.push(Box {
      left: min(a.x, b.x),
      top: min(a.y, b.y),
      right: max(a.x, b.x),
      bottom: max(a.y, b.y),
    })
  }

  for _ in 0..rng.below(6) {
    cells = List.filled_by(1 + rng.below(4), _ => u8(1 + rng.below([63, 63, 255][rng.below(3)])))
    var braille = ""
    for cell in cells {
      braille.push_char(Char.of(0x2800 + u32(cell)) else panic("it's braille"))
    }

    lines.push("label {written(any_spot(edit rng))} {braille}")
    labels.push(Label { line: lines.size, cells })
  }

  for _ in 0..rng.below(3) {
    points = List.filled_by(2 + rng.below(3), _ => any_spot(edit rng))
    lines.push("route r {points.map(point => written(point)).join(" ")}")
    routes.push(points)
  }

  for _ in 0..rng.below(4) {
    lines.push("symbol ballot_box {written(any_spot(edit rng))}")
  }

  Sample { text: lines.join("\n"), rooms, routes, labels }
}

data Outcome { drawn: Drawing, rows: List<List<u8>> }

fn emboss(plan: Sample) -> Outcome {
  drawn = drawing.draw(parser.parse(plan.text))
  packed = embosser.pack(drawn.dots)
  sheet = embosser.load(packed)
  Outcome { rows: List.filled_by(height, y => sheet.emboss_row(y)), drawn }
}

fn Outcome.is_raised(self, x: Int, y: Int) -> Bool {
  0 <= x < width and 0 <= y < height and @rows[y][x] == '#'
}

// Where dots 1 to 8 are in a cell.
const cell_layout = [(0, 0), (0, 1), (0, 2), (1, 0), (1, 1), (1, 2), (0, 3), (1, 3)]

test "a label has exactly its own dots, with none beside them, or is reported" (seed: u32) {
  plan = sample(seed)
  page = emboss(plan)
  for label in plan.labels {
    placed = page.drawn.placements.first_where(placement => placement.source.line == label.line)
    expect (placed is none) == page.drawn.findings.any(finding => finding.source.line == label.line)
    box = placed?.box else continue

    var expected = Set<(Int, Int)>()
    for at, cell in label.cells {
      for bit, (x, y) in cell_layout {
        if (cell >> bit) & 1 == 1 { expected.add((box.left + 3 * at + x, box.top + y)) }
      }
    }

    expect expected.all(((x, y)) => page.is_raised(x, y))
    for y in box.top - 2..box.top + 5 + Int(label.cells.any(cell => cell > 63)) {
      for x in box.left - 2..box.left + 3 * label.cells.size + 1 {
        expect page.is_raised(x, y) == expected.has((x, y))
      }
    }
  }
}

// Returns the dots of each route, as a square of four dots is moved along it.
fn route_dots(plan: Sample) -> Set<(Int, Int)> {
  var dots = Set<(Int, Int)>()
  for points in plan.routes {
    for at in 1..points.size {
      (a, b) = (points[at - 1], points[at])
      steps = max(max((b.x - a.x).abs(), (b.y - a.y).abs()), 1)
      for step in 0..=steps {
        x = (2 * (a.x * (steps - step) + b.x * step) + steps) / (2 * steps)
        y = (2 * (a.y * (steps - step) + b.y * step) + steps) / (2 * steps)
        dots.extend([(x, y), (x + 1, y), (x, y + 1), (x + 1, y + 1)])
      }
    }
  }

  dots
}

test "nothing but a route is raised within two dots of one" (seed: u32) {
  plan = sample(seed)
  page = emboss(plan)
  route = route_dots(plan)
  for (x, y) in route {
    for near_y in y - 2..=y + 2 {
      for near_x in x - 2..=x + 2 {
        expect page.is_raised(near_x, near_y) == route.has((near_x, near_y))
      }
    }
  }
}

test "a finger can slide from a route's first point to each of the others" (seed: u32) {
  plan = sample(seed)
  page = emboss(plan)
  for points in plan.routes {
    var reached = Set<(Int, Int)>(), waiting: List<(Int, Int)> = [(points[0].x, points[0].y)]
    while waiting.pop() is some((x, y)) {
      if page.is_raised(x, y) and not reached.has((x, y)) {
        reached.add((x, y))
        waiting.extend([(x - 1, y), (x + 1, y), (x, y - 1), (x, y + 1)])
      }
    }

    expect points.all(point => reached.has((point.x, point.y)))
  }
}

fn Sample.room_at(self, x: Int, y: Int) -> Int? {
  around = List
    .filled_by(@rooms.size, at => at)
    .filter(
      at => @rooms[at].left <= x < @rooms[at].right and @rooms[at].top <= y < @rooms[at].bottom
    )
  try around.min_by(at => {
    ((@rooms[at].right - @rooms[at].left) * (@rooms[at].bottom - @rooms[at].top), -at)
  })
}

fn Sample.is_wall(self, x: Int, y: Int) -> Bool {
  @rooms.any(room => {
    room.left <= x <= room.right
      and room.top <= y <= room.bottom
      and (x == room.left or x == room.right or y == room.top or y == room.bottom)
  })
}

fn Outcome.texture_of(self, room: Int) -> textures.Texture? {
  @drawn.key.first_where(entry => entry.room.line == first_room_line + room)?.texture
}

fn Outcome.problems_of(self, room: Int) -> List<report.Problem> {
  @drawn.findings
    .filter(each => each.source.line == first_room_line + room)
    .map(each => each.problem)
}

test "rooms under one fingertip have different textures, or the pair is reported" (seed: u32) {
  plan = sample(seed)
  page = emboss(plan)
  owners = List.filled_by(height, y => List.filled_by(width, x => plan.room_at(x, y)))
  var pairs = Set<(Int, Int)>()
  for y, row in owners {
    for x, owner in row {
      a = owner else continue
      for near in owners[max(y - 4, 0)..min(y + 5, height)] {
        for other in near[max(x - 4, 0)..min(x + 5, width)] {
          if other is some(b) and a < b { pairs.add((a, b)) }
        }
      }
    }
  }

  for (a, b) in pairs {
    (some(first), some(second)) = (page.texture_of(a), page.texture_of(b)) else continue
    expect (first == second) == page.problems_of(b).any(problem => {
      problem is :same_texture(other, _) and other.line == first_room_line + a
    })
  }
}

table is_in_texture(texture: textures.Texture, x: Int, y: Int) -> Bool {
  :dots     | 1      | 1      => true
  :rows     | 0..=2  | 2      => true
  :columns  | 2      | 0..=2  => true
  :stipple  | 0 or 2 | 0 or 2 => true
  :diagonal | _      | _      => x + y == 3
  _         | _      | _      => false
}

// Whether every dot of the fingertip around this one passes the test.
fn fits(x: Int, y: Int, is_open: fn(Int, Int) -> Bool) -> Bool {
  [-2, -1, 0, 1, 2].all(down => [-2, -1, 0, 1, 2].all(across => is_open(x + across, y + down)))
}

test "a room has a whole fingertip of the texture in the key, or is reported" (seed: u32) {
  plan = sample(seed)
  page = emboss(plan)
  for at, room in plan.rooms {
    var has_floor = false, has_texture = false
    texture = page.texture_of(at)
    for y in room.top..room.bottom {
      for x in room.left..room.right {
        if has_floor and (has_texture or texture is none) { break }
        if plan.room_at(x, y) != at or not fits(x, y, (a, b) => not plan.is_wall(a, b)) { continue }
        has_floor = true
        has_texture = texture is some(known)
          and fits(x, y, (a, b) => page.is_raised(a, b) == is_in_texture(known, a % 4, b % 4))
      }
    }

    problems = page.problems_of(at)
    expect problems.has(:small_room) == not has_floor
    expect has_texture != (problems.has(:small_room) or problems.has(:no_space_for_texture))
  }
}

test "every wall is whole, or a route is reported for cutting one" (seed: u32) {
  plan = sample(seed)
  page = emboss(plan)
  if page.drawn.findings.any(finding => finding.problem is :cuts_wall(_)) { return }
  for y in 0..height {
    for x in 0..width {
      if plan.is_wall(x, y) { expect page.is_raised(x, y) }
    }
  }
}
