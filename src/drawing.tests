import ./drawing
import ./testing/helpers { box, draw_text, drawn, picture_of, problems_in, report_of }

test "a door is reported if it's too narrow, or isn't in a wall" {
  room = "room a {box(0, 0, 9, 9)}"
  expect problems_in(drawn(12, 12, "{room}\ndoor 2,0 4,0")) == [("door at 2,0", :narrow_door)]
  expect problems_in(drawn(12, 12, "{room}\ndoor 2,1 6,1")) == [("door at 2,1", :door_off_wall)]
  expect problems_in(drawn(12, 12, "{room}\ndoor 5,5 10,5")) == [("door at 5,5", :door_off_wall)]
}

test "a route that takes a wall away is reported, unless that only widens its door" {
  room = "room a smooth {box(0, 0, 30, 20)}\ndoor 15,20 16,20"
  expect problems_in(drawn(32, 32, "{room}\nroute in 6,29 24,11")) == []
  expect problems_in(drawn(32, 32, "{room}\nroute in 24,29 6,11")) == []
  expect problems_in(drawn(32, 32, "{room}\nroute in 15,29 15,3 3,3")) == []
  expect problems_in(drawn(32, 32, "{room}\nroute in 15,29 15,3 2,3"))
    == [("route in", :cuts_wall(grid.Dot { x: 2, y: 3 }))]
  expect problems_in(drawn(32, 32, "{room}\nroute in 20,29 20,9"))
    == [("door at 15,20", :narrow_door), ("route in", :cuts_wall(grid.Dot { x: 20, y: 22 }))]
}

test "a route that misses a door is reported, even if another goes through it" {
  plan = "room a smooth {box(0, 0, 30, 10)}\ndoor 8,10 16,10\nroute in 10,16 10,4"
  expect problems_in(drawn(32, 18, "{plan}\nroute out 16,4 16,16")) == []
  expect problems_in(drawn(32, 18, "{plan}\nroute out 18,4 18,16"))
    == [("route out", :cuts_wall(grid.Dot { x: 18, y: 7 }))]
}

test "a route that leaves by a door beside a partition can't enter the next room through its wall" {
  drawing = draw_text("""
    page 42 32
    extent 1000 750
    room a dots 0,0 500,0 500,375 0,375
    room b rows 500,0 1000,0 1000,375 500,375
    room hall columns 0,375 1000,375 1000,750 0,750
    door 375,375 500,375
    route r 400,100 400,550 575,550 575,100
    """)
  expect report_of(drawing) == """
    room a: dots
    room b: rows
    room hall: columns
    line 7: route r clears away a wall where there's no door, near column 24, row 18
    1 problem

    """
}

// Two rooms with a partition at 20, and a hall along both. The first has a door to it.
fn two_rooms_and_a_hall(right: Int) -> Text {
  """
    room a dots {box(0, 0, 20, 15)}
    room b rows {box(20, 0, right, 15)}
    room hall columns {box(0, 15, right, 30)}
    door 14,15 19,15
    """
}

test "a route that sidesteps may widen its door as far as a partition, and no further" {
  expect problems_in(drawn(42, 32, "{two_rooms_and_a_hall(40)}\nroute r 22,26 22,17 16,17 16,5"))
    == [("route r", :cuts_wall(grid.Dot { x: 22, y: 17 }))]

  drawing = drawn(52, 32, """
    {two_rooms_and_a_hall(50)}
    door 30,15 35,15
    route r 17,26 17,17 16,17 16,5
    route s 38,26 38,17 32,17 32,5
    """)
  expect report_of(drawing) == "room a: dots\nroom b: rows\nroom hall: columns\n0 problems\n"
}

test "a partition at a sharp angle stops a route's widening, and a bend in the wall doesn't" {
  // The route's margin takes the wall as far as 22.
  features = "door 14,15 19,15\nroute r 19,26 19,17 16,17 16,5"
  expect problems_in(drawn(42, 32, """
    room a dots 0,0 40,0 40,5 20,15 0,15
    room b rows 20,15 40,5 40,15
    {features}
    """))
      .last()
    is some(("route r", :cuts_wall(_)))
  expect problems_in(drawn(42, 32, "room a dots 0,0 40,0 40,5 20,15 0,15\n{features}")) == []
}

test "a narrow door is reported if its route stops short of the wall" {
  (post, end) = (each(150, 160), each(70, 90))
  drawing = draw_text("""
    page 32 18
    extent 300 160
    room a smooth 0,0 300,0 300,106 0,112
    door 140,104 {post},103
    route in 140,30 140,{end}
    """)
  expect problems_in(drawing).has(("door at 140,104", :narrow_door)) == (end == 70)
}

test "a narrow door is blocked by a wall that's near another door, unless a route takes it away" {
  x = each(14, 19)
  drawing = drawn(32, 26, """
    room a smooth {box(0, 0, 30, 10)}
    room b rows {box(0, 14, 30, 24)}
    door 12,10 13,10
    door 14,14 22,14
    route a 12,3 12,9
    route b {x},20 {x},14
    """)
  expect problems_in(drawing).has(("door at 12,10", :blocked_door)) == (x == 19)
}

test "a route widens both faces of a thick wall" {
  drawing = draw_text("""
    page 26 24
    extent 24 22
    room hall smooth 0,0 24,0 24,10 0,10
    room lobby stipple 0,12 24,12 24,22 0,22
    door 13,12 16,12
    route in 14,18 14,4
    """)
  expect report_of(drawing) == "room hall: smooth\nroom lobby: stipple\n0 problems\n"
  expect picture_of(drawing.dots) == """
    #########################.
    #.......................#.
    #.......................#.
    #.......................#.
    #.............##........#.
    #.............##........#.
    #.............##........#.
    #.............##........#.
    #.............##........#.
    #.............##........#.
    ############..##..#######.
    ..............##..........
    ############..##..#######.
    #.............##........#.
    #.#.#.#.#.#...##..#.#.#.#.
    #.............##........#.
    #.#.#.#.#.#...##..#.#.#.#.
    #.............##........#.
    #.#.#.#.#.#...##..#.#.#.#.
    #.............##........#.
    #.#.#.#.#.#.......#.#.#.#.
    #.......................#.
    #########################.
    ..........................
    """
}

test "a door in a wall that's too thick is blocked, until the other face has one too" {
  plan = "room hall smooth {box(0, 0, 10, 11)}\nroom lobby stipple {box(13, 0, 23, 11)}"
  expect report_of(drawn(25, 13, "{plan}\ndoor 10,3 10,8")) == """
    room hall: smooth
    room lobby: stipple
    line 5: door at 10,3 is blocked: a wall stands right behind it
    1 problem

    """
  expect report_of(drawn(25, 13, "{plan}\ndoor 10,3 10,8\ndoor 13,3 13,8"))
    == "room hall: smooth\nroom lobby: stipple\n0 problems\n"
}

test "a door is judged before a route clears the wall behind it, however narrow it is" {
  (gap, width) = (each(3, 4, 5), each(1, 2, 5))
  door = "door 10,9 10,{9 + width}"
  plan = "room a smooth {box(0, 0, 10, 20)}\nroom b rows {box(10 + gap, 0, 30, 20)}\n{door}"
  route = "route in 4,9 22,9"
  problems = problems_in(drawn(32, 32, "{plan}\n{route}"))
  expect problems.has(("door at 10,9", :blocked_door)) == (gap <= 4)
  expect problems.last() is some(("route in", :cuts_wall(_)))

  second = "door {10 + gap},9 {10 + gap},{9 + width}"
  expect problems_in(drawn(32, 32, "{plan}\n{second}\n{route}")) == []
}

test "a door that's too small or off its wall isn't also called blocked" {
  rooms = "room a smooth {box(0, 0, 10, 20)}\nroom b rows {box(13, 0, 30, 20)}"
  expect problems_in(drawn(32, 32, "{rooms}\ndoor 10,3 10,5")) == [("door at 10,3", :narrow_door)]

  between = drawn(32, 32, "{rooms}\ndoor 11,3 11,8")
  expect problems_in(between) == [("door at 11,3", :door_off_wall)]
  expect between.dots == drawn(32, 32, rooms).dots
}

// Draws two rooms at ten units to a dot, with a door in the first one's right wall. That goes from
// `top` to `bottom`, and the second room's wall is `gap` further right.
fn thick_wall(top: Int, bottom: Int, gap: Int, door: Str) -> Drawing {
  draw_text("""
    page 42 22
    extent 400 200
    room a smooth 0,0 {top},0 {bottom},200 0,200
    room b rows {top + gap},0 400,0 400,200 {bottom + gap},200
    door {door}
    """)
}

test "a slanted door is blocked by a wall that's four dots from its opening, and five from its line" {
  expect problems_in(thick_wall(125, 147, 40, "134,86 139,129"))
    == [("door at 134,86", :blocked_door)]
}

test "a door at the end of a thick, slanted wall is blocked, until the other face has one too" {
  rooms = "room a dots 14,2 26,14 14,26 2,14\nroom b rows 28,16 40,28 28,40 16,28"
  (post, rest, second) = each(("16,28", "20,24", "14,26 18,22"), ("28,16", "24,20", "26,14 22,18"))
  expect report_of(drawn(42, 42, "{rooms}\ndoor {post} {rest}")) == """
    room a: dots
    room b: rows
    line 5: door at {post} is blocked: a wall stands right behind it
    1 problem

    """
  expect report_of(drawn(42, 42, "{rooms}\ndoor {post} {rest}\ndoor {second}"))
    == "room a: dots\nroom b: rows\n0 problems\n"
}

test "a slanted door is too small if the wall beside it leaves only a gap of one dot" {
  drawing = draw_text("""
    page 64 40
    extent 69 41
    room a 19,17 8,15 12,25 20,23
    room b 28,30 53,9 0,24 56,25
    door 11,23 10,19
    """)
  expect problems_in(drawing).last() == ("door at 11,23", :narrow_door)
}

test "a door is too small if it only makes holes of one dot in its wall's other face" {
  // The faces are drawn two dots apart in some rows and three in others. One door is upright.
  (top, bottom, gap, door) =
    each((268, 169, 18, "234,69 200,138"), (157, 155, 29, "156,81 156,115"))
  expect problems_in(thick_wall(top, bottom, gap, door)) is [(_, :narrow_door)]
}

test "a narrow door that's in no wall is reported, even if a route goes through it" {
  plan = "room a {box(0, 0, 30, 14)}\ndoor 14,7 15,7\nroute in 14,3 14,10"
  expect problems_in(drawn(32, 16, plan)) == [("door at 14,7", :door_off_wall)]
}

test "a route through the middle of a door at 45 degrees isn't reported, whichever way it leans" {
  lean = each(-80, 80)
  drawing = draw_text("""
    page 42 42
    extent 400 400
    room a {box(0, 0, 400, 197)}
    door 191,197 201,197
    route in {196 + lean},117 {196 - lean},277
    """)
  expect problems_in(drawing) == []
}

test "each door of a plan is judged by itself, and has at most one problem" {
  drawing = draw_text("""
    page 42 32
    extent 40 30
    room hall smooth 0,0 20,0 20,30 0,30
    room a rows 21,0 40,0 40,15 21,15
    room b rows 21,15 40,15 40,30 21,30
    door 20,13 20,17
    door 0,5 0,7
    door 5,3 10,3
    door 20,22 20,26
    """)
  expect report_of(drawing) == """
    room hall: smooth
    room a: rows
    room b: rows
    line 5: room b touches room a (line 4), and both have the texture rows
    line 6: door at 20,13 is too small to feel: its opening is under 2 dots
    line 7: door at 0,5 is too small to feel: its opening is under 2 dots
    line 8: door at 5,3 doesn't lie along a wall
    4 problems

    """
}

test "a route may widen its door round a bend, unless another room makes that a partition" {
  drawing = draw_text("""
    page 42 62
    extent 40 60
    room a dots 0,0 40,0 40,3 20,15 0,15
    room b rows 20,15 40,3 40,15
    room c dots 0,30 40,30 40,33 20,45 0,45
    door 14,15 19,15
    door 14,45 19,45
    route r 19,24 19,16 16,16 16,5
    route s 19,54 19,46 16,46 16,35
    """)
  expect report_of(drawing) == """
    room a: dots
    room b: rows
    room c: dots
    line 8: route r clears away a wall where there's no door, near column 20, row 18
    1 problem

    """
}
