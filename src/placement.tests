// Checks labels and symbols on whole pages, first in examples and then in random plans.
import ./testing/helpers {
  box, draw_text, drawn, picture_of, problems_in, report_of, several_seeds,
}
import ./testing/outcomes { emboss }
import ./testing/samples { Dots, Sample, Spot, sample, several_samples }

test "a label keeps its dots at any scale, with no texture in or around it" {
  unit = each(1, 1000)
  drawing = draw_text("""
    page 22 12
    extent {20 * unit} {10 * unit}
    room a stipple {box(0, 0, 20 * unit, 10 * unit)}
    label {5 * unit},{5 * unit} ⠊⠝
    """)
  expect report_of(drawing) == "room a: stipple\n0 problems\n"
  expect picture_of(drawing.dots) == """
    #####################.
    #...................#.
    #...........#.#.#.#.#.
    #...................#.
    #...#.##....#.#.#.#.#.
    #..#...#............#.
    #.....#.....#.#.#.#.#.
    #...................#.
    #...........#.#.#.#.#.
    #...................#.
    #####################.
    ......................
    """
}

test "a label steps aside for a route, another label or the page's edge" {
  drawing = drawn(32, 32, "route a 0,20 30,20\nlabel 9,20 ⠁\nlabel 0,0 ⠃\nlabel 6,1 ⠉")
  expect report_of(drawing) == """
    label ⠁: moved 4 up
    label ⠃: moved 1 right and 1 down
    label ⠉: moved 1 right
    0 problems

    """
}

test "a label that doesn't fit in its own room is left off whole" {
  room = "room a smooth {box(10, 10, 19, 18)}"
  bare = drawn(32, 32, room)
  too_long = drawn(32, 32, "{room}\nlabel 14,14 ⠿⠿")
  on_wall = drawn(32, 32, "{room}\nlabel 10,14 ⠿")
  expect too_long.dots == bare.dots and on_wall.dots == bare.dots
  expect problems_in(too_long) == [("label ⠿⠿", :no_clear_space(5, 3))]
  expect problems_in(on_wall) == [("label ⠿", :point_on_wall)]
  expect problems_in(drawn(32, 32, "{room}\nlabel 14,14 ⠿")) == []
}

test "a symbol stands clear of its route's end, and has its place before a label" {
  drawing = drawn(20, 7, "label 15,3 ⠃\nroute a 0,2 5,2\nsymbol desk 9,2")
  expect report_of(drawing) == "symbol desk: moved 2 right\nlabel ⠃: moved 4 right\n0 problems\n"
  expect picture_of(drawing.dots) == """
    .........#####......
    ...........#........
    #######....#......#.
    #######....#......#.
    ...........#........
    ....................
    ....................
    """
}

test "a symbol isn't drawn in the next room because a slanted wall was rounded past its point" {
  // The wall is at 197.3 in the symbol's row. The larger unit is about as large as a plan allows.
  unit = each(1, 10_000_000)
  (top, bottom, right, down) = (143 * unit, 261 * unit, 400 * unit, 200 * unit)
  drawing = draw_text("""
    page 42 22
    extent {right} {down}
    room a 0,0 {top},0 {bottom},{down} 0,{down}
    room b {top},0 {right},0 {right},{down} {bottom},{down}
    symbol exit {196 * unit},{92 * unit}
    """)
  expect problems_in(drawing) == [("symbol exit", :point_on_wall)]
}

test "a symbol stays on its own side of a partition, or is left off" {
  drawing = drawn(62, 22, """
    room hall dots 0,0 20,0 20,14 20,0 45,0 45,14 45,0 60,0 60,20 0,20
    route r 14,3 14,12
    route s 39,3 39,8
    symbol desk 19,6
    symbol booth 44,6
    """)
  expect report_of(drawing) == """
    room hall: dots
    symbol booth: moved 4 left and 8 down
    line 6: symbol desk is left off: there's no clear space nearby for its 5 by 5 dots
    1 problem

    """
}

test "a symbol doesn't move through a door, or between the dots of a slanted partition" {
  // Routes leave it no place on its own side.
  features = each(
    "room a 0,0 20,0 20,30 20,0 40,0 40,40 0,40\ndoor 20,8 20,22\nroute r 14,3 14,30",
    "room a 0,0 5,0 35,30 5,0 40,0 40,40 0,40\nroute r 8,9 30,31\nroute s 6,17 22,33",
  )
  expect problems_in(drawn(42, 42, "{features}\nsymbol desk 19,15")).last()
    == ("symbol desk", :no_clear_space(5, 5))
}

test "a symbol isn't drawn beyond a slanted partition that was rounded past its point" {
  // The partition is at 197.3 in the symbol's row.
  unit = each(1, 10_000_000)
  (top, bottom, right, down) = (143 * unit, 261 * unit, 400 * unit, 400 * unit)
  drawing = draw_text("""
    page 42 42
    extent {right} {down}
    room a 0,0 {top},0 {bottom},{down / 2} {top},0 {right},0 {right},{down} 0,{down}
    symbol exit {196 * unit},{92 * unit}
    """)
  expect problems_in(drawing) == [("symbol exit", :point_on_wall)]
}

test "a symbol that's rounded past a partition is left off, while one beside it moves" {
  drawing = draw_text("""
    page 42 42
    extent 400 400
    room hall dots 0,0 143,0 261,200 143,0 400,0 400,400 0,400
    symbol exit 196,92
    symbol desk 175,92
    """)
  expect report_of(drawing) == """
    room hall: dots
    symbol desk: moved 4 left and 3 down
    line 4: symbol exit is left off: at this scale its point is on a wall, and not in a room
    1 problem

    """
}

test "a label or symbol has exactly its own dots, with none beside them, or is reported" (
  seed: u32,
) {
  plan = sample(seed)
  page = emboss(plan)
  for sign in plan.signs {
    expect (page.move_of(sign) is none) == not page.problems_of(sign.line).is_empty()
    move = page.move_of(sign) else continue
    corner = sign.top_left(move.x, move.y)
    for y in -2..sign.picture.size + 2 {
      for x in -2..sign.picture[0].size + 2 {
        is_own = sign.picture.get(y) is some(row) and row.get(x) == '#'
        expect page.raised.has(corner.x + x, corner.y + y) == is_own
      }
    }
  }
}

test "a label or symbol that's on the page is in the room that the plan put it in" (seed: u32) {
  // A wall is seldom rounded past a point, so each seed draws several plans.
  for plan in several_samples(seed) {
    page = emboss(plan)
    for sign in plan.signs {
      move = page.move_of(sign) else continue
      expect plan.room_at(sign.middle.x + move.x, sign.middle.y + move.y) == plan.room_of(sign)
    }
  }
}

// Returns how many dots a place is to one side of the line from a to b. It's negative on the other.
fn aside(place: (F64, F64), a: (F64, F64), b: (F64, F64)) -> F64 {
  (x, y) = (b.0 - a.0, b.1 - a.1)
  (x * (place.1 - a.1) - y * (place.0 - a.0)) / (x * x + y * y).sqrt()
}

// Returns where a point of the plan would be on the page, if it weren't rounded.
fn Sample.unrounded(self, point: Spot) -> (F64, F64) {
  (F64(point.x) * @dots_per_unit, F64(point.y) * @dots_per_unit)
}

test "no wall of the plan is between a label or symbol and the point that it stands for" (
  seed: u32,
) {
  for plan in several_seeds(seed, 30).map(each => samples.furnished_sample(each)) {
    page = emboss(plan)
    for sign in plan.signs {
      move = page.move_of(sign) else continue
      from = plan.unrounded(sign.written)
      to = (F64(sign.middle.x + move.x), F64(sign.middle.y + move.y))
      for (start, end) in plan.rooms.flat_map(room => samples.walls_of(room.written)) {
        (a, b) = (plan.unrounded(start), plan.unrounded(end))
        is_crossed = aside(from, a, b) * aside(to, a, b) < -0.000001

        // Rounding moves the point, and the end of a wall, by up to half a dot each way.
        ends = [aside(a, from, to), aside(b, from, to)]
        expect not (is_crossed and ends.any(side => side < -1.5) and ends.any(side => side > 1.5))
      }
    }
  }
}

// `taken` has the dots that are too close to a wall, a route or an earlier sign.
fn Sample.allowed_moves(self, sign: samples.Sign, taken: Dots) -> List<Spot> {
  room = @room_at(sign.middle.x, sign.middle.y)
  List.filled_by(17 * 17, at => Spot { x: at % 17 - 8, y: at / 17 - 8 }).filter(move => {
    to = Spot { x: sign.middle.x + move.x, y: sign.middle.y + move.y }
    not sign.any_dot(sign.top_left(move.x, move.y), (x, y) => {
      not (0 <= x < @width and 0 <= y < @height) or taken.has(x, y)
    })
      and @room_at(to.x, to.y) == room
      and not @has_wall_between(sign.middle, to)
  })
}

fn length_squared(move: Spot) -> Int { move.x * move.x + move.y * move.y }

test "a label or symbol takes the nearest clear place on its side of the walls, if there is one" (
  seed: u32,
) {
  plan = if each(false, true) { samples.furnished_sample(seed) } else { sample(seed) }
  page = emboss(plan)
  (walls, routes) = (plan.walls(), plan.route_dots())
  var taken = plan.dots_where((x, y) => walls.is_near(x, y, 2) or routes.is_near(x, y, 2))
  for sign in plan.signs.sorted_by(sign => (not sign.is_symbol, sign.line)) {
    allowed = plan.allowed_moves(sign, taken)
    if walls.has(sign.middle.x, sign.middle.y) or plan.is_rounded_past_a_wall(sign) {
      expect page.problems_of(sign.line) == [:point_on_wall]
    } else if page.move_of(sign) is some(move) {
      expect allowed.has(move)
      expect allowed.all(other => length_squared(move) <= length_squared(other))
      corner = sign.top_left(move.x, move.y)
      taken = plan.dots_where((x, y) => taken.has(x, y) or sign.keeps_blank(corner, x, y))
    } else {
      expect allowed == []
      expect page.problems_of(sign.line)
        == [:no_clear_space(sign.picture[0].size, sign.picture.size)]
    }
  }
}
