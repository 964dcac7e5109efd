// Checks the page's corner mark, first in examples and then in random plans. legend.tests checks it
// on the legend's sheets.
import ./testing/helpers {
  box, corner_picture, draw_text, drawn, picture_of, problems_in, range, report_of, several_seeds,
  with_corner,
}
import ./testing/outcomes { Outcome, emboss }
import ./testing/samples { Dots, Sample, sample }

// Checks that a corner line adds just the mark, or else just the problem.
fn expect_corner(width: Int, height: Int, features: Str, has_room: Bool) {
  (bare, marked) = (drawn(width, height, features), drawn(width, height, "{features}\ncorner"))
  expect marked.key == bare.key and marked.placements == bare.placements
  if has_room {
    expect picture_of(marked.dots) == with_corner(picture_of(bare.dots))
    expect problems_in(marked) == problems_in(bare)
  } else {
    expect marked.dots == bare.dots
    expect problems_in(marked) == problems_in(bare) + [("corner mark", :corner_left_off)]
  }
}

test "the corner mark needs a page of five dots by five" {
  (width, height) = (each(3, 4, 5, 6, 64, 66), each(3, 4, 5, 6))
  expect_corner(width, height, "", has_room: min(width, height) >= 5)
}

test "the corner mark needs two dots between its square and a room's outline" {
  (right, top) = (each(20..29), each(0..10))
  expect_corner(30, 30, "room a {box(0, top, right, 28)}", has_room: right <= 22 or top >= 7)
}

test "a door in the outline doesn't make room for the corner mark" {
  expect_corner(30, 30, "room a {box(0, 6, 28, 28)}\ndoor 20,6 28,6", has_room: false)
  expect_corner(30, 30, "room a {box(0, 6, 24, 28)}\ndoor 20,6 28,6", has_room: false)
}

test "the corner mark is left off just if it would have a dot in a route's margin" {
  // The route's nearest dot is at x + 1, y, and the mark's edge runs from 25,0 down to 29,4.
  (x, y) = (each(19..29), each(0..10))
  is_near = [0, 1, 2, 3, 4].any(step => 25 + step - (x + 1) <= 2 and y - step <= 2)
  expect_corner(30, 30, "route a {x},{y} {x},20", has_room: not is_near)
}

test "the corner mark is left off if a label has to be within two dots of its square" {
  // The label is as wide as the page, and the route keeps it from moving down.
  expect_corner(20, 10, "label 10,2 ⠿⠿⠿⠿⠿⠿⠿\nroute a 0,7 9,7", has_room: false)
}

test "labels and symbols step aside for the corner mark, and only as far as they have to" {
  drawing = drawn(24, 14, "corner\nlabel 17,1 ⠿⠿\nsymbol desk 21,5\nlabel 2,1 ⠇")
  expect report_of(drawing) == "symbol desk: moved 4 down\nlabel ⠿⠿: moved 3 left\n0 problems\n"
  expect picture_of(drawing.dots) == """
    .#..........##.##..#####
    .#..........##.##...####
    .#..........##.##....###
    ......................##
    .......................#
    ........................
    ........................
    ...................#####
    .....................#..
    .....................#..
    .....................#..
    .....................#..
    ........................
    ........................
    """

  expect_corner(24, 14, "label 14,1 ⠿⠿\nsymbol desk 21,9", has_room: true)
}

test "a label and a symbol outside the building step aside for the corner mark" {
  drawing = draw_text("""
    page 34 22
    extent 32 20
    corner
    room hall rows 0,8 18,8 18,20 0,20
    label 26,2 ⠺⠑⠎⠞
    symbol entrance 31,8
    """)
  expect report_of(drawing) == """
    room hall: rows
    symbol entrance: moved 1 down
    label ⠺⠑⠎⠞: moved 5 left
    0 problems

    """
}

test "no label moves for a corner mark that's left off" {
  expect_corner(24, 14, "label 17,1 ⠿⠿\nroute a 22,6 22,12", has_room: false)

  // The first label could step aside, but that would take the only place for the second.
  expect_corner(24, 5, "label 21,1 ⠿\nlabel 6,1 ⠿⠿⠿⠿⠿", has_room: false)
}

test "the corner mark never changes which label is left off" {
  // If the first label stepped aside, the second would be left off in place of the third.
  drawing = draw_text("""
    page 21 6
    extent 19 4
    corner
    label 16,1 ⠁⠁
    label 8,1 ⠃⠃⠃
    label 9,1 ⠉
    """)
  expect report_of(drawing) == """
    label ⠃⠃⠃: moved 2 left
    line 3: corner mark is left off: there's no room for it
    line 6: label ⠉ is left off: there's no clear space nearby for its 2 by 3 dots
    2 problems

    """
}

test "a label that's left off anyway doesn't keep others from stepping aside for the corner mark" {
  drawing = drawn(24, 14, "corner\nlabel 17,1 ⠿⠿\nlabel 9,9 {"⠿".repeat(9)}")
  expect problems_in(drawing) == [("label {"⠿".repeat(9)}", :no_clear_space(26, 3))]
  expect picture_of(drawing.dots) == with_corner(picture_of(drawn(24, 14, "label 14,1 ⠿⠿").dots))
}

test "the wider extent that README.md suggests makes room for the corner mark" {
  feature = each("room a {box(0, 0, 1000, 500)}", "route a 1000,0 1000,500")
  page = "page 100 100\nextent"
  expect problems_in(draw_text("{page} 1000 500\n{feature}\ncorner"))
    == [("corner mark", :corner_left_off)]
  expect problems_in(draw_text("{page} 1080 500\n{feature}\ncorner")) == []
}

// Whether a dot is in the corner mark's square, or within two dots of it.
fn Sample.is_by_corner(self, x: Int, y: Int) -> Bool { x >= @width - 7 and y < 7 }

fn Sample.corner_dots(self) -> Dots {
  @dots_where((x, y) => corner_picture.get(y)?.get(x - (@width - 5)) == '#')
}

// Returns the raised dots of the symbols and labels that are on the page.
fn Sample.sign_dots(self, page: Outcome) -> Dots {
  placed = page.placed_signs()
  @dots_where((x, y) => {
    placed.any(((sign, corner)) => sign.picture.get(y - corner.y)?.get(x - corner.x) == '#')
  })
}

fn Sample.has_sign_by_corner(self, page: Outcome) -> Bool {
  page.placed_signs().any(((sign, at)) => sign.any_dot(at, (x, y) => @is_by_corner(x, y)))
}

// Whether a wall or a route is in the corner mark's way.
fn Sample.is_corner_taken(self) -> Bool {
  (walls, routes, triangle) = (@walls(), @route_dots(), @corner_dots())
  range(0, 6).any(y => {
    range(@width - 7, @width - 1).any(x => {
      walls.has(x, y) or (routes.has(x, y) and triangle.is_near(x, y, 2))
    })
  })
}

test "a corner line adds the whole mark and costs the page nothing, or only adds its problem" (
  seed: u32,
) {
  for plan in several_seeds(seed, 10).map(each => samples.cornered_sample(each)) + [sample(seed)] {
    (bare, page) = (emboss(plan), emboss(Sample { ..plan, lines: plan.lines + ["corner"] }))
    line = plan.lines.size + 1
    expect page.drawn.findings.filter(each => each.source.line != line) == bare.drawn.findings
    expect page.drawn.key == bare.drawn.key
    if not page.problems_of(line).is_empty() {
      expect page.problems_of(line) == [:corner_left_off]
      expect plan.is_corner_taken() or plan.has_sign_by_corner(bare)
      expect page.drawn.dots == bare.drawn.dots and page.drawn.placements == bare.drawn.placements
      continue
    }

    expect not plan.is_corner_taken() and not plan.has_sign_by_corner(page)
    if not plan.has_sign_by_corner(bare) { expect page.drawn.placements == bare.drawn.placements }

    (triangle, before, after) = (plan.corner_dots(), plan.sign_dots(bare), plan.sign_dots(page))
    for y in 0..plan.height {
      for x in 0..plan.width {
        is_kept = bare.raised.has(x, y) and not before.has(x, y)
        expect page.raised.has(x, y) == (is_kept or after.has(x, y) or triangle.has(x, y))
        if triangle.is_near(x, y, 2) { expect page.raised.has(x, y) == triangle.has(x, y) }
      }
    }
  }
}
