// Checks the reports of rooms that are too small, partly too narrow or cut apart, first in examples
// and then in random plans.
import ./testing/helpers { Shift, box, draw_text, drawn, problems_in, report_of, several_seeds }
import ./testing/outcomes { Outcome, emboss }
import ./testing/samples { Sample, Spot, flood, sample, square_at }

test "a room is too small if it has no floor of five dots by five" {
  (width, height) = each((6, 6), (5, 20), (20, 5), (0, 0), (20, 0))
  problems = problems_in(drawn(30, 30, "room a {box(1, 1, 1 + width, 1 + height)}"))
  expect problems.has(("room a", :small_room)) == (min(width, height) < 6)
}

test "a room that's covered by others is reported" {
  problems = problems_in(drawn(30, 30, "room a {box(0, 0, 20, 20)}\nroom b {box(0, 0, 20, 18)}"))
  expect problems == [("room a", :small_room)]
}

test "a narrow arm of a large room is reported, and a sharp corner isn't" {
  expect problems_in(drawn(32, 32, "room a 0,0 30,0 30,3 10,3 10,10 0,10"))
    == [("room a", :narrow_part(40))]
  expect problems_in(drawn(32, 32, "room a 0,0 30,0 30,6 10,6 10,10 0,10")) == []
  expect problems_in(drawn(32, 32, "room a 0,0 30,0 0,30")) == []
}

test "a corridor whose walls run together is reported" {
  halls = "0,0 10,0 10,5 40,5 40,0 50,0 50,12 40,12 40,6 10,6 10,12 0,12"
  expect report_of(drawn(52, 14, "room a {halls}")) == """
    room a: dots
    line 3: room a is partly too narrow to feel: its walls run together, near column 20, row 6
    line 3: room a is cut apart: a finger can't get through to its part near column 44, row 4
    2 problems

    """
}

test "an arm's walls have to run together for ten dots, with at most one dot between them" {
  (length, width) = (each(9, 10), each(0..=3))
  arm = "10,5 {10 + length},5 {10 + length},{5 + width} 10,{5 + width}"
  problems = problems_in(drawn(32, 16, "room a 0,0 10,0 {arm} 10,14 0,14"))
  expect problems.is_empty() == (length == 9 or width == 3)
}

test "an arm is followed where rounding moves it two columns to the right or left in one row" {
  (corners, place) = each(
    ("0,0 8,0 8,6 20,18 20,19 7,8 0,8", "column 20, row 19"),
    ("24,0 16,0 16,5 6,17 16,8 24,8", "column 16, row 8"),
  )
  expect report_of(drawn(26, 26, "room hall smooth {corners}")) == """
    room hall: smooth
    line 3: room hall is partly too narrow to feel: its walls run together, near {place}
    1 problem

    """
}

test "a partition whose faces run together isn't taken for an arm" {
  right = 15 + each(0..=2)
  expect problems_in(drawn(32, 32, "room a 0,0 15,0 15,20 {right},20 {right},0 30,0 30,30 0,30"))
    == []
}

type ArmWidth = Int where 0 <= it <= 20
type ArmLength = Int where 100 <= it <= 300
type Percent = Int where -100 <= it <= 100

test "a long arm is reported at any slant if it's up to two dots wide, and not if it's wide" (
  narrow: ArmWidth,
  length: ArmLength,
  slant: Percent,
  shift: Shift,
) {
  // It's at ten units to a dot. The arm leaves a hall's right wall, and may lead to a second hall.
  (width, is_turned, has_second_hall) = (each(narrow, 130), each(false, true), each(false, true))
  (start, end, top) = (100 + shift, 100 + shift + length, 400 + shift)
  far = top + length * slant / 100
  second_hall: List<(Int, Int)> = if has_second_hall {
    [(end, 0), (600, 0), (600, 950), (end, 950)]
  } else {
    []
  }

  corners = [(0, 0), (start, 0), (start, top), (end, far)]
    + second_hall
    + [(end, far + width), (start, top + width), (start, 950), (0, 950)]
  written = corners.map(((x, y)) => if is_turned { "{y},{x}" } else { "{x},{y}" }).join(" ")
  drawing = draw_text("page 97 97\nextent 950 950\nroom a {written}")
  expect report_of(drawing).contains("room a is partly too narrow to feel") == (width == narrow)

  is_cut_apart = width == narrow and has_second_hall
  expect report_of(drawing).contains("room a is cut apart") == is_cut_apart
  expect drawing.findings.size == Int(width == narrow) + Int(is_cut_apart)
}

test "a hall is reported if its archway closes up" {
  drawing = draw_text("""
    page 42 22
    extent 2000 1000
    room hall smooth 0,0 900,0 900,480 930,480 930,0 2000,0 2000,1000 930,1000 930,570 900,570 900,1000 0,1000
    """)
  expect report_of(drawing) == """
    room hall: smooth
    line 3: room hall is cut apart: a finger can't get through to its part near column 23, row 4
    1 problem

    """
}

test "a room isn't cut apart by an opening of two dots, a recess, a sharp corner or another room" {
  drawing = drawn(52, 30, """
    room hall smooth 0,0 10,0 10,4 12,4 12,0 24,0 24,4 27,4 27,6 24,6 24,12 12,12 12,7 10,7 10,12 0,12
    room foyer smooth 0,17 18,17 0,28
    room gym rows 32,0 50,0 50,28 32,28
    room stage columns 32,10 50,10 50,18 32,18
    """)
  expect report_of(drawing) == """
    room hall: smooth
    room foyer: smooth
    room gym: rows
    room stage: columns
    0 problems

    """
}

test "a room that's cut in three is reported once, after its narrow part" {
  top = "0,2 10,2 10,6 22,6 22,2 32,2 32,5 34,5 34,0 46,0"
  bottom = "46,12 34,12 34,7 32,7 32,12 22,12 22,7 10,7 10,12 0,12"
  expect report_of(drawn(48, 14, "room hall smooth {top} {bottom}")) == """
    room hall: smooth
    line 3: room hall is partly too narrow to feel: its walls run together, near column 20, row 7
    line 3: room hall is cut apart: a finger can't get through to its part near column 4, row 6
    2 problems

    """
}

test "a room of few corners is cut apart if its walls cross, as in a bow tie or a star" {
  corners = each("0,0 120,120 120,0 0,120", "60,0 96,114 0,42 120,42 24,114")
  expect report_of(drawn(122, 122, "room a {corners}")).contains("room a is cut apart")
}

test "a room that's too small isn't also called cut apart" {
  hall = "room hall smooth 0,0 10,0 10,10 10,0 20,0 20,10 0,10"
  halves = "room a rows {box(0, 0, 10, 10)}\nroom b columns {box(10, 0, 20, 10)}"
  expect problems_in(drawn(22, 12, hall)) == [("room hall", :cut_apart(grid.Dot { x: 13, y: 3 }))]
  expect problems_in(drawn(22, 12, "{hall}\n{halves}")) == [("room hall", :small_room)]
}

test "a finger starts from the first place where it fits, even if another part's floor is higher" {
  top = "0,4 10,4 10,9 12,9 12,4 15,4 15,0 19,0 19,4 24,4"
  expect problems_in(drawn(26, 18, "room hall {top} 24,16 12,16 12,10 10,10 10,16 0,16"))
    == [("room hall", :cut_apart(grid.Dot { x: 15, y: 7 }))]
}

test "a room is partly too narrow if 25 dots of its floor are out of reach" (seed: u32) {
  plan = sample(seed)
  page = emboss(plan)
  walls = plan.walls()
  reached = plan.within_reach(walls)
  var hidden = Map<Int, Int>()
  for y in 0..plan.height {
    for x in 0..plan.width {
      if walls.has(x, y) or reached.has(x, y) { continue }
      if plan.room_at(x, y) is some(room) { hidden.increment(room) }
    }
  }

  for room in plan.rooms {
    problems = page.problems_of(room.line)
    count = hidden.get(room.line) else 0
    is_narrow = count >= 25 and not problems.has(:small_room)
    expect problems.filter(problem => problem is :narrow_part(_))
      == if is_narrow { [:narrow_part(count)] } else { [] }
  }
}

// Returns the middle of each place where a fingertip fits in the room's own outline, in reading
// order, that a square of two dots can't slide to from the first.
fn Sample.shut_off_places(self, room: samples.Room) -> List<Spot> {
  walls = @dots_at(room.outline())
  places = List
    .filled_by(@width * @height, at => Spot { x: at % @width, y: at / @width })
    .filter(spot => {
      not walls.is_near(spot.x, spot.y, 2) and samples.surrounds(room.corners, spot.x, spot.y)
    })

  first = places.first() else return []
  reached = flood(first, spot => not square_at(spot).any(dot => walls.has_spot(dot)))
  places.filter(spot => not reached.has(spot))
}

// Returns what the report says is wrong with this line of the plan.
fn Outcome.complaints_of(self, line: Int) -> List<Text> {
  text = report.write([], [], @drawn.findings)
  text.lines().filter_map(each => each.strip_prefix("line {line}: ").map(rest => "{rest}"))
}

test "a room is cut apart just if its own walls shut a finger out of a place where it fits" (
  seed: u32,
) {
  // Few openings are within a dot of the limit, so each seed draws several plans.
  plans = several_seeds(seed, 10).map(each => samples.partitioned_sample(each))
  for plan in plans + [sample(seed)] {
    page = emboss(plan)
    for room in plan.rooms {
      said = page.complaints_of(room.line).filter(text => text.contains("is cut apart"))
      is_too_small = page.problems_of(room.line).has(:small_room)
      if plan.shut_off_places(room).first() is some(spot) and not is_too_small {
        place = "near column {spot.x + 1}, row {spot.y + 1}"
        expect said == ["room r is cut apart: a finger can't get through to its part {place}"]
      } else {
        expect said == []
      }
    }
  }
}
