// Random plans for tests of whole pages. Each is written as text, and also worked out in
// dots by plain arithmetic that shares nothing with the program's.
import random
import ./helpers { several_seeds }
import ./plain_doors { Door }

pub data Spot { x: Int, y: Int }

// Every position in these is in dots, except that `written` is in the plan's units. `line` is where
// the feature is in the plan's text.
pub data Room { line: Int, texture: Text, corners: List<Spot>, written: List<Spot> }
pub data Route { line: Int, points: List<Spot> }

// A symbol or a label. Its picture has # for each raised dot.
pub data Sign {
  line: Int,
  title: Text,
  is_symbol: Bool,
  middle: Spot,
  written: Spot,
  picture: List<Text>,
}

// A legend line. Its subject is a title, such as "room a", or else "route".
pub data Explanation { line: Int, subject: Text, words: List<List<u8>> }

pub data Sample {
  width: Int,
  height: Int,
  dots_per_unit: F64,
  lines: List<Text>,
  rooms: List<Room> = [],
  doors: List<Door> = [],
  routes: List<Route> = [],
  signs: List<Sign> = [],
  legend: List<Explanation> = [],
}

// Divides, and rounds a half up.
pub fn rounded(dividend: Int, divisor: Int) -> Int {
  (2 * dividend + divisor).floor_div(2 * divisor)
}

// Returns the point that's so many parts of the way from a to b.
fn part_way(a: Spot, b: Spot, parts: Int, whole: Int) -> Spot {
  Spot {
    x: rounded(a.x * (whole - parts) + b.x * parts, whole),
    y: rounded(a.y * (whole - parts) + b.y * parts, whole),
  }
}

pub fn distance(a: Spot, b: Spot) -> Int { max((b.x - a.x).abs(), (b.y - a.y).abs()) }

// Returns the dots of the straight lines from each point to the next.
pub fn path_through(points: [Spot]) -> List<Spot> {
  var path: List<Spot> = [points[0]]
  for at in 1..points.size {
    steps = distance(points[at - 1], points[at])
    for step in 1..=steps { path.push(part_way(points[at - 1], points[at], step, steps)) }
  }

  path
}

// Returns every spot that open ones lead to from the start, along rows and columns.
pub fn flood(start: Spot, is_open: fn(Spot) -> Bool) -> Set<Spot> {
  var reached = Set<Spot>(), waiting: List<Spot> = [start]
  while waiting.pop() is some(spot) {
    if reached.has(spot) or not is_open(spot) { continue }
    reached.add(spot)
    for (x, y) in [(-1, 0), (1, 0), (0, -1), (0, 1)] {
      waiting.push(Spot { x: spot.x + x, y: spot.y + y })
    }
  }

  reached
}

// Its own points are in the plan's units, and so many `dots` stand for so many `units`.
data Writer {
  rng: random.Rng,
  plan: Sample,
  extent: Spot,
  dots: Int,
  units: Int,
  shapes: List<List<Spot>> = [],
  room_name: Text = "r",
  focus: Spot? = none,
}

// Most are near the edge of a byte or of one of the grid's words.
const page_sizes = [(72, 50), (64, 40), (65, 44), (63, 41), (40, 64), (129, 24), (33, 33), (9, 12)]

fn Writer.new(seed: u32) -> Writer {
  var rng = random.new(seed)
  (width, height) = page_sizes[rng.below(page_sizes.size)]

  // A unit is from three dots to a millionth of one, and the extent may not fill the page.
  tenths = [3, 10, 100, 250, 10_000_000][rng.below(5)]
  extent = Spot {
    x: (width - 2) * tenths / 10 + rng.below(2) * rng.below(tenths),
    y: (height - 2) * tenths / 10 + rng.below(2) * rng.below(tenths),
  }

  is_wide = extent.x * (height - 2) > extent.y * (width - 2)
  (dots, units) = if is_wide { (width - 2, extent.x) } else { (height - 2, extent.y) }
  lines: List<Text> = ["page {width} {height}", "extent {extent.x} {extent.y}"]
  plan = Sample { width, height, dots_per_unit: F64(dots) / F64(units), lines }
  Writer { rng, plan, extent, dots, units }
}

fn Writer.in_dots(self, point: Spot) -> Spot {
  Spot { x: rounded(point.x * @dots, @units), y: rounded(point.y * @dots, @units) }
}

// Writes a line, and returns its number.
fn Writer.write(edit self, start: Str, points: [Spot], end: Str = "") -> Int {
  @plan.lines.push("{start} {points.map(point => "{point.x},{point.y}").join(" ")} {end}")
  @plan.lines.size
}

fn Writer.any_point(edit self) -> Spot {
  if @focus is some(point) { return @point_near(point, 20) }
  Spot { x: @rng.below(@extent.x + 1), y: @rng.below(@extent.y + 1) }
}

// Returns a point that's up to so many dots from this one.
fn Writer.point_near(edit self, point: Spot, dots: Int) -> Spot {
  reach = dots * @units / @dots
  Spot {
    x: (point.x + @rng.below(2 * reach + 1) - reach).clamp(0, @extent.x),
    y: (point.y + @rng.below(2 * reach + 1) - reach).clamp(0, @extent.y),
  }
}

// Returns a box, an L, a triangle, or four corners in any order. Half of them start at another
// room's corner or close to it.
fn Writer.any_shape(edit self) -> List<Spot> {
  a = if @shapes.is_empty() or @rng.below(2) == 0 {
    @any_point()
  } else {
    other = copy @shapes[@rng.below(@shapes.size)]
    @point_near(other[@rng.below(other.size)], @rng.below(4))
  }

  b = @any_point()
  (across, down) = (Spot { x: b.x, y: a.y }, Spot { x: a.x, y: b.y })
  inner = part_way(a, b, 1 + @rng.below(4), 5)
  match @rng.below(7) {
    0 => [a, across, Spot { x: b.x, y: inner.y }, inner, Spot { x: inner.x, y: b.y }, down]
    1 => [a, b, @any_point()]
    2 => [a, @point_near(across, 4), b, @point_near(down, 4)]
    3 => [a, b, @any_point(), @any_point()]
    else => [a, across, b, down]
  }
}

// Returns a room of four walls, which may be slanted. Its outline has partitions that are up to
// three dots thick, and end at the opposite wall, a few dots from it or anywhere on the way.
fn Writer.partitioned_shape(edit self) -> List<Spot> {
  (slant, error) = ([0, 3, 20][@rng.below(3)], @rng.below(3))
  corners = [(0, 0), (@extent.x, 0), (@extent.x, @extent.y), (0, @extent.y)].map(
    ((x, y)) => @point_near(Spot { x, y }, slant)
  )
  var shape = List<Spot>()
  for at, from in corners {
    (to, far_to, far_from) = (corners[(at + 1) % 4], corners[(at + 2) % 4], corners[(at + 3) % 4])
    length = max(distance(@in_dots(from), @in_dots(to)), 1)
    shape.push(from)

    var step = @rng.below(3 * length)
    while step + 3 <= length {
      faces = [step, step + @rng.below(4)]
      feet = faces.map(face => part_way(from, to, face, length))
      ends = faces.map(face => part_way(far_from, far_to, face, length))
      depth = max(distance(@in_dots(feet[0]), @in_dots(ends[0])), 1)
      reach = max(depth - @rng.below([6, 6, depth][@rng.below(3)]), 0)
      tips = [0, 1].map(face => @point_near(part_way(feet[face], ends[face], reach, depth), error))
      shape.extend([feet[0], tips[0], tips[1], feet[1]])
      step += 3 + @rng.below(length)
    }
  }

  shape
}

// Returns a box that's from 7 to 18 dots each way, unless the extent cuts it short. It starts at
// another room's corner.
fn Writer.small_shape(edit self) -> List<Spot> {
  other = copy @shapes[@rng.below(@shapes.size)]
  a = other[@rng.below(other.size)]
  sides = [0, 1].map(_ => (7 + @rng.below(12)) * [-1, 1][@rng.below(2)] * @units / @dots)
  b = @point_near(Spot { x: a.x + sides[0], y: a.y + sides[1] }, 0)
  [a, Spot { x: b.x, y: a.y }, b, Spot { x: a.x, y: b.y }]
}

const usual_textures: List<Text> = ["", "", "", "rows", "stipple", "smooth"]

fn Writer.add_room(edit self, shape: List<Spot>, textures: [Text] = usual_textures) {
  texture = textures[@rng.below(textures.size)]
  line = @write("room {@room_name} {texture}", shape)
  room = Room { line, texture, corners: shape.map(corner => @in_dots(corner)), written: shape }
  @plan.rooms.push(room)
  @shapes.push(shape)
}

fn Writer.any_wall(edit self) -> (Spot, Spot) {
  shape = copy @shapes[@rng.below(@shapes.size)]
  at = @rng.below(shape.size)
  (shape[at], shape[(at + 1) % shape.size])
}

// Most doors lie along a wall, and the rest are near one or just anywhere. Some have a route or two
// close by.
fn Writer.add_door(edit self) {
  (a, b) = if @rng.below(8) == 0 { (@any_point(), @any_point()) } else { @any_wall() }
  quarters = 4 * max(distance(@in_dots(a), @in_dots(b)), 1)
  start = @rng.below(quarters)
  end = min(start + 1 + @rng.below([10, 40][@rng.below(2)]), quarters)
  error = [0, 0, 0, 0, 1, 2][@rng.below(6)]
  from = @point_near(part_way(a, b, start, quarters), error)
  to = @point_near(part_way(a, b, end, quarters), error)
  if from == to { return }

  line = @write("door", if @rng.below(2) == 0 { [from, to] } else { [to, from] })
  is_across = (to.x - from.x).abs() >= (to.y - from.y).abs()
  posts = [from, to].sorted_by(post => if is_across { post.x } else { post.y })
  (first, last) = (@in_dots(posts[0]), @in_dots(posts[1]))
  (x, y) = (posts[1].x - posts[0].x, posts[1].y - posts[0].y)
  (run, rise) = if is_across { (x, y) } else { (y, x) }
  steps = if is_across { last.x - first.x } else { last.y - first.y }
  @plan.doors.push(Door { line, post: first, steps, is_across, run, rise })

  middle = part_way(from, to, 1, 2)
  if @rng.below(2) == 0 {
    @add_route_by(@point_near(middle, @rng.below(3)))
    if @rng.below(4) == 0 { @add_route_by(@point_near(middle, 8)) }
  }
}

// Adds a short route that goes straight through this point, or ends there.
fn Writer.add_route_by(edit self, point: Spot) {
  start = @point_near(point, 9)
  beyond = @point_near(part_way(start, point, 2, 1), 0)
  @add_route([start, if @rng.below(3) == 0 { point } else { beyond }])
}

// Some wander about the page, and others turn within a few dots.
fn Writer.add_any_route(edit self) {
  reach = [4, 9, 99][@rng.below(3)]
  var points: List<Spot> = [@any_point()]
  for at in 0..1 + @rng.below(3) { points.push(@point_near(points[at], reach)) }
  @add_route(points)
}

fn Writer.add_route(edit self, points: [Spot]) {
  line = @write("route r", points)
  route = Route { line, points: points.map(point => @in_dots(point)) }
  @plan.routes.push(route)
}

// Where dots 1 to 8 are in a cell.
const cell_layout = [(0, 0), (0, 1), (0, 2), (1, 0), (1, 1), (1, 2), (0, 3), (1, 3)]

pub fn braille_picture(cells: [u8]) -> List<Text> {
  List.filled_by(if cells.any(cell => cell > 63) { 4 } else { 3 }, y => {
    cells
      .map(cell => {
        var row = ""
        for bit, place in cell_layout {
          if place.1 == y {
            row.push(if (cell >> bit) & 1 == 1 { '#' } else { '.' })
          }
        }

        row
      })
      .join(".")
  })
}

// A label has one or two words. Some have cells of eight dots, or start with a blank cell.
fn Writer.add_label(edit self) {
  var cells = List<u8>(), braille = ""
  if @rng.below(8) == 0 {
    cells.push(0)
    braille.add(braille_text([0]))
  }

  for word in 0..1 + @rng.below(3) / 2 {
    if word > 0 {
      cells.push(0)
      braille.add([" ", "   ", "\t"][@rng.below(3)])
    }

    added = List.filled_by(1 + @rng.below(4), _ => u8(1 + @rng.below([63, 63, 255][@rng.below(3)])))
    cells.extend(added)
    braille.add(braille_text(added))
  }

  @add_sign("label", braille, braille_picture(cells))
}

// These are kept apart from symbols.stet on purpose. Readers learn the shapes, and staff have
// written keys for them, so none should change by accident.
const symbols: List<(Text, List<Text>)> = [
  ("entrance", ["..#..", "..#..", ".###.", ".###.", "#####"]),
  ("exit", ["#...#", ".#.#.", "..#..", ".#.#.", "#...#"]),
  ("desk", ["#####", "..#..", "..#..", "..#..", "..#.."]),
  ("booth", ["#####", "#...#", "#...#", "#...#", "#####"]),
  ("ballot_box", ["#####", "#####", "#####", "#####", "#####"]),
  ("stairs", ["....#", "....#", "..###", "..###", "#####"]),
  ("elevator", ["..#..", ".#.#.", "#...#", ".#.#.", "..#.."]),
  ("toilet", ["#...#", "#...#", "#.#.#", "#.#.#", ".#.#."]),
  ("help", ["..#..", "..#..", "#####", "..#..", "..#.."]),
]

fn Writer.add_symbol(edit self) {
  (name, picture) = symbols[@rng.below(symbols.size)]
  @add_sign("symbol {name}", "", picture)
}

// Some are within a dot of a wall.
fn Writer.add_sign(edit self, start: Str, braille: Str, picture: List<Text>) {
  point = if @shapes.is_empty() or @rng.below(3) > 0 {
    @any_point()
  } else {
    (a, b) = @any_wall()
    @point_near(part_way(a, b, @rng.below(100), 100), 1)
  }

  line = @write(start, [point], braille)
  title = "{start} {braille}".words().list().join(" ")
  sign = Sign {
    line,
    title,
    is_symbol: braille == "",
    middle: @in_dots(point),
    written: point,
    picture,
  }

  @plan.signs.push(sign)
}

pub fn sample(seed: u32) -> Sample {
  var writer = Writer(seed)
  for _ in 0..writer.rng.below(8) { writer.add_room(writer.any_shape()) }
  for _ in 0..min(writer.rng.below(6), 3 * writer.shapes.size) { writer.add_door() }
  for _ in 0..writer.rng.below(6) { writer.add_label() }
  for _ in 0..writer.rng.below(3) { writer.add_any_route() }
  for _ in 0..writer.rng.below(4) { writer.add_symbol() }
  writer.plan
}

pub fn several_samples(seed: u32) -> List<Sample> {
  several_seeds(seed, 30).map(each => sample(each))
}

// Returns the plan without the lines that start so.
pub fn Sample.without(self, start: Str) -> Sample {
  Sample { ..self, lines: @lines.filter(line => not line.starts_with(start)) }
}

// Returns a plan with few rooms, so that its top right corner is often free, and with labels and
// symbols near that corner. It has no corner line.
pub fn cornered_sample(seed: u32) -> Sample {
  var writer = Writer(seed)
  for _ in 0..writer.rng.below(3) { writer.add_room(writer.any_shape()) }
  for _ in 0..min(writer.rng.below(3), writer.shapes.size) { writer.add_door() }
  for _ in 0..writer.rng.below(2) { writer.add_any_route() }
  writer.focus = Spot { x: writer.extent.x, y: 0 }
  for _ in 0..writer.rng.below(2) { writer.add_any_route() }
  for _ in 0..writer.rng.below(3) { writer.add_label() }
  for _ in 0..writer.rng.below(3) { writer.add_symbol() }
  writer.plan
}

// Returns a plan whose first room has partitions, which other rooms, doors and routes may cross.
pub fn partitioned_sample(seed: u32) -> Sample {
  var writer = Writer(seed)
  writer.add_room(writer.partitioned_shape())
  for _ in 0..writer.rng.below(2) { writer.add_room(writer.any_shape()) }
  for _ in 0..writer.rng.below(3) { writer.add_door() }
  writer.plan
}

// Returns a room with partitions, and so many labels and symbols that some have to move a long way.
pub fn furnished_sample(seed: u32) -> Sample {
  var writer = Writer(seed)
  writer.add_room(writer.partitioned_shape())
  for _ in 0..writer.rng.below(4) { writer.add_door() }
  for _ in 0..writer.rng.below(8) { writer.add_label() }
  for _ in 0..writer.rng.below(12) { writer.add_symbol() }
  writer.plan
}

// Returns a plan that's crowded with small rooms, half of which ask for a texture.
pub fn crowded_sample(seed: u32) -> Sample {
  var textures: List<Text> = ["dots", "dots", "rows", "columns", "stipple", "diagonal", "smooth"]
  textures.grow_by(textures.size, "")

  var writer = Writer(seed)
  writer.add_room(writer.any_shape(), textures)
  for _ in 0..writer.rng.below(14) { writer.add_room(writer.small_shape(), textures) }
  for _ in 0..writer.rng.below(3) { writer.add_door() }
  for _ in 0..writer.rng.below(3) { writer.add_label() }
  for _ in 0..writer.rng.below(3) { writer.add_symbol() }
  writer.plan
}

fn braille_text(cells: [u8]) -> Text {
  var text = ""
  for cell in cells {
    text.push_char(Char.of(0x2800 + u32(cell)) else panic("it's braille"))
  }

  text
}

// Its first cell has a raised dot, and the others may be blank.
fn Writer.any_word(edit self, size: Size) -> List<u8> {
  List.filled_by(
    size,
    at => u8(
      if at == 0 { 1 + @rng.below(63) } else { @rng.below([1, 64, 64, 256][@rng.below(4)]) }
    ),
  )
}

fn Writer.explain(edit self, subject: Str) {
  longest = [3, 5, 9, 18][@rng.below(4)]
  words =
    List.filled_by(1 + @rng.below([2, 9][@rng.below(2)]), _ => @any_word(1 + @rng.below(longest)))
  line = @write("legend {subject}", [], words.map(word => braille_text(word)).join(" "))
  @plan.legend.push(Explanation { line, subject, words })
}

// Returns a plan whose rooms have several names. Its legend has lines for most of what's in it, and
// for some things that aren't.
pub fn explained_sample(seed: u32) -> Sample {
  names = ["a", "b", "c", "d", "e", "f"]
  var writer = Writer(seed)
  for at in 0..1 + writer.rng.below(14) {
    writer.room_name = names[writer.rng.below(names.size)]
    shape = if at == 0 or writer.rng.below(3) == 0 {
      writer.any_shape()
    } else {
      writer.small_shape()
    }

    writer.add_room(shape, usual_textures + ["", "", "", "dots"])
  }

  for _ in 0..writer.rng.below(3) { writer.add_any_route() }
  for _ in 0..writer.rng.below(6) { writer.add_symbol() }

  var subjects = names.map(name => "room {name}") + symbols.map(((name, _)) => "symbol {name}")
  subjects.push("route")
  for _ in 0..writer.rng.below(4) {
    word = writer.any_word(1 + writer.rng.below(6))
    for _ in 0..writer.rng.below(3) {
      writer.add_sign("label", braille_text(word), braille_picture(word))
    }

    subjects.push_unique("label {braille_text(word)}")
  }

  writer.rng.shuffle(edit subjects)
  for subject in subjects {
    if writer.rng.below(3) > 0 { writer.explain(subject) }
  }

  writer.plan
}

// A plain set of the dots on a page.
pub type Dots { rows: List<List<Bool>> }

pub fn Sample.dots_where(self, is_in: fn(Int, Int) -> Bool) -> Dots {
  Dots { rows: List.filled_by(@height, y => List.filled_by(@width, x => is_in(x, y))) }
}

pub fn Sample.dots_at(self, spots: [Spot]) -> Dots {
  var rows = List.filled(@height, List.filled(@width, false))
  for spot in spots { rows[spot.y][spot.x] = true }
  Dots { rows }
}

pub fn Dots.has(self, x: Int, y: Int) -> Bool {
  0 <= y < @rows.size and 0 <= x < @rows[y].size and @rows[y][x]
}

pub fn Dots.has_spot(self, spot: Spot) -> Bool { @has(spot.x, spot.y) }

// Whether there's one that's at most `reach` columns and rows away.
pub fn Dots.is_near(self, x: Int, y: Int, reach: Int) -> Bool {
  for near_y in max(y - reach, 0)..min(y + reach + 1, @rows.size) {
    for near_x in max(x - reach, 0)..min(x + reach + 1, @rows[near_y].size) {
      if @rows[near_y][near_x] { return true }
    }
  }

  false
}

// Returns the dots that a fingertip covers from somewhere that it touches no obstacle.
pub fn Sample.within_reach(self, obstacles: Dots) -> Dots {
  spots = @dots_where((x, y) => not obstacles.is_near(x, y, 2))
  @dots_where((x, y) => spots.is_near(x, y, 2))
}

// Returns where the top left dot of its picture is, after a move.
pub fn Sign.top_left(self, x: Int, y: Int) -> Spot {
  Spot { x: @middle.x + x - @picture[0].size / 2, y: @middle.y + y - @picture.size / 2 }
}

// Whether any dot of a sign that's at this corner passes the test.
pub fn Sign.any_dot(self, corner: Spot, is_wanted: fn(Int, Int) -> Bool) -> Bool {
  for y in 0..@picture.size {
    for x in 0..@picture[0].size {
      if is_wanted(corner.x + x, corner.y + y) { return true }
    }
  }

  false
}

// Whether a dot is within two of a sign that's at this corner, or within four to its left or right.
pub fn Sign.keeps_blank(self, corner: Spot, x: Int, y: Int) -> Bool {
  -4 <= x - corner.x < @picture[0].size + 4 and -2 <= y - corner.y < @picture.size + 2
}

pub fn Room.outline(self) -> List<Spot> { path_through(@corners + [@corners[0]]) }

pub fn Sample.walls(self) -> Dots { @dots_at(@rooms.flat_map(room => room.outline())) }

// A square of four dots is moved along a route.
pub fn square_at(spot: Spot) -> List<Spot> {
  [(0, 0), (1, 0), (0, 1), (1, 1)].map(((x, y)) => Spot { x: spot.x + x, y: spot.y + y })
}

pub fn Route.ink(self) -> List<Spot> { path_through(@points).flat_map(spot => square_at(spot)) }

pub fn Sample.route_dots(self) -> Dots { @dots_at(@routes.flat_map(route => route.ink())) }

// A dot is inside if an odd number of walls pass through it or to its left.
pub fn surrounds(corners: [Spot], x: Int, y: Int) -> Bool {
  var is_inside = false
  for at, a in corners {
    b = corners[(at + 1) % corners.size]
    if (a.y <= y) == (b.y <= y) { continue }
    if ((b.x - a.x) * (y - a.y) - (x - a.x) * (b.y - a.y)).sign() != (b.y - a.y).sign() {
      is_inside = not is_inside
    }
  }

  is_inside
}

fn Room.size(self) -> Int {
  var total = 0
  for at, a in @corners {
    b = @corners[(at + 1) % @corners.size]
    total += (b.x - a.x) * (a.y + b.y)
  }

  total.abs()
}

// Returns the line of the smallest of these rooms, or of the later of two that are the same size.
fn Sample.top_room(self, is_wanted: fn(Room) -> Bool) -> Int? {
  var best: Room? = none
  for room in @rooms {
    if is_wanted(room) and not (best is some(other) and other.size() < room.size()) { best = room }
  }

  best?.line
}

pub fn Sample.room_at(self, x: Int, y: Int) -> Int? {
  @top_room(room => surrounds(room.corners, x, y))
}

// Returns the room that staff put it in, before anything was rounded.
pub fn Sample.room_of(self, sign: Sign) -> Int? {
  @top_room(room => surrounds(room.written, sign.written.x, sign.written.y))
}

pub fn Sample.is_rounded_past_a_wall(self, sign: Sign) -> Bool {
  @rooms.any(room => {
    surrounds(room.written, sign.written.x, sign.written.y)
        != surrounds(room.corners, sign.middle.x, sign.middle.y)
      or room.has_wall_rounded_past(sign)
  })
}

// Returns the two ends of each wall.
pub fn walls_of(corners: [Spot]) -> List<(Spot, Spot)> {
  List.filled_by(corners.size, at => (corners[at], corners[(at + 1) % corners.size]))
}

// Returns twice the area of a triangle, which is negative if its corners go the other way round.
fn area(a: Spot, b: Spot, c: Spot) -> Int {
  a.x * (b.y - c.y) + b.x * (c.y - a.y) + c.x * (a.y - b.y)
}

// Whether a sign is beside one of its walls in the plan, and on the other side of it in dots.
fn Room.has_wall_rounded_past(self, sign: Sign) -> Bool {
  drawn = walls_of(@corners)
  for at, (a, b) in walls_of(@written) {
    is_beside = if (b.x - a.x).abs() >= (b.y - a.y).abs() {
      min(a.x, b.x) <= sign.written.x <= max(a.x, b.x)
    } else {
      min(a.y, b.y) <= sign.written.y <= max(a.y, b.y)
    }

    (before, after) = (area(a, b, sign.written), area(drawn[at].0, drawn[at].1, sign.middle))
    if is_beside and before.sign() * after.sign() < 0 { return true }
  }

  false
}

// Whether the straight line between two dots, which aren't on a wall, has a point on one.
pub fn Sample.has_wall_between(self, from: Spot, to: Spot) -> Bool {
  @rooms.any(room => walls_of(room.corners).any(((a, b)) => {
    // The lines meet so many parts of the way along each.
    (along_move, along_wall) = (area(a, b, from), area(from, a, to))
    whole = area(a, b, from) - area(a, b, to)
    if whole == 0 {
      along_move == 0
        and area(from, a, to) == 0
        and distance(from, a) + distance(a, to) == distance(from, to)
    } else {
      [along_move, along_wall].all(parts => min(whole, 0) <= parts <= max(whole, 0))
    }
  }))
}
