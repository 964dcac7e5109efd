import ./testing/helpers { box, draw_text, drawn, problems_in, report_of }

test "a door is reported if it's too narrow, or isn't in a wall" {
  room = "room a {box(0, 0, 9, 9)}"
  expect problems_in(drawn(12, 12, "{room}\ndoor 2,0 4,0")) == [("door at 2,0", :narrow_door)]
  expect problems_in(drawn(12, 12, "{room}\ndoor 2,1 6,1")) == [("door at 2,1", :door_off_wall)]
  expect problems_in(drawn(12, 12, "{room}\ndoor 5,5 10,5")) == [("door at 5,5", :door_off_wall)]
}

test "a narrow door is reported if its route stops short of the wall" {
  (post, end) = (each(150, 160), each(70, 90))
  drawing = draw_text("""
    page 32 18
    extent 300 160
    room a smooth 0,0 300,0 300,106 0,112
    door 140,104 {post},103
    route in 140,30 140,{end}
    """)
  expect problems_in(drawing).has(("door at 140,104", :narrow_door)) == (end == 70)
}

test "a narrow door is blocked by a wall that's near another door, unless a route takes it away" {
  x = each(14, 19)
  drawing = drawn(32, 26, """
    room a smooth {box(0, 0, 30, 10)}
    room b rows {box(0, 14, 30, 24)}
    door 12,10 13,10
    door 14,14 22,14
    route a 12,3 12,9
    route b {x},20 {x},14
    """)
  expect problems_in(drawing).has(("door at 12,10", :blocked_door)) == (x == 19)
}

test "a door in a wall that's too thick is blocked, until the other face has one too" {
  plan = "room hall smooth {box(0, 0, 10, 11)}\nroom lobby stipple {box(13, 0, 23, 11)}"
  expect report_of(drawn(25, 13, "{plan}\ndoor 10,3 10,8")) == """
    room hall: smooth
    room lobby: stipple
    line 5: door at 10,3 is blocked: a wall stands right behind it
    1 problem

    """
  expect report_of(drawn(25, 13, "{plan}\ndoor 10,3 10,8\ndoor 13,3 13,8"))
    == "room hall: smooth\nroom lobby: stipple\n0 problems\n"
}

test "a door is judged before a route clears the wall behind it, however narrow it is" {
  (gap, width) = (each(3, 4, 5), each(1, 2, 5))
  door = "door 10,9 10,{9 + width}"
  plan = "room a smooth {box(0, 0, 10, 20)}\nroom b rows {box(10 + gap, 0, 30, 20)}\n{door}"
  route = "route in 4,9 22,9"
  problems = problems_in(drawn(32, 32, "{plan}\n{route}"))
  expect problems.has(("door at 10,9", :blocked_door)) == (gap <= 4)
  expect problems.last() is some(("route in", :cuts_wall(_)))

  second = "door {10 + gap},9 {10 + gap},{9 + width}"
  expect problems_in(drawn(32, 32, "{plan}\n{second}\n{route}")) == []
}

test "a door that's too small or off its wall isn't also called blocked" {
  rooms = "room a smooth {box(0, 0, 10, 20)}\nroom b rows {box(13, 0, 30, 20)}"
  expect problems_in(drawn(32, 32, "{rooms}\ndoor 10,3 10,5")) == [("door at 10,3", :narrow_door)]

  between = drawn(32, 32, "{rooms}\ndoor 11,3 11,8")
  expect problems_in(between) == [("door at 11,3", :door_off_wall)]
  expect between.dots == drawn(32, 32, rooms).dots
}

// Draws two rooms at ten units to a dot, with a door in the first one's right wall. That goes from
// `top` to `bottom`, and the second room's wall is `gap` further right.
fn thick_wall(top: Int, bottom: Int, gap: Int, door: Str) -> Drawing {
  draw_text("""
    page 42 22
    extent 400 200
    room a smooth 0,0 {top},0 {bottom},200 0,200
    room b rows {top + gap},0 400,0 400,200 {bottom + gap},200
    door {door}
    """)
}

test "a slanted door is blocked by a wall that's four dots from its opening, and five from its line" {
  expect problems_in(thick_wall(125, 147, 40, "134,86 139,129"))
    == [("door at 134,86", :blocked_door)]
}

test "a door at the end of a thick, slanted wall is blocked, until the other face has one too" {
  rooms = "room a dots 14,2 26,14 14,26 2,14\nroom b rows 28,16 40,28 28,40 16,28"
  (post, rest, second) = each(("16,28", "20,24", "14,26 18,22"), ("28,16", "24,20", "26,14 22,18"))
  expect report_of(drawn(42, 42, "{rooms}\ndoor {post} {rest}")) == """
    room a: dots
    room b: rows
    line 5: door at {post} is blocked: a wall stands right behind it
    1 problem

    """
  expect report_of(drawn(42, 42, "{rooms}\ndoor {post} {rest}\ndoor {second}"))
    == "room a: dots\nroom b: rows\n0 problems\n"
}

test "a slanted door is too small if the wall beside it leaves only a gap of one dot" {
  drawing = draw_text("""
    page 64 40
    extent 69 41
    room a 19,17 8,15 12,25 20,23
    room b 28,30 53,9 0,24 56,25
    door 11,23 10,19
    """)
  expect problems_in(drawing).last() == ("door at 11,23", :narrow_door)
}

test "a door is too small if it only makes holes of one dot in its wall's other face" {
  // The faces are drawn two dots apart in some rows and three in others. One door is upright.
  (top, bottom, gap, door) =
    each((268, 169, 18, "234,69 200,138"), (157, 155, 29, "156,81 156,115"))
  expect problems_in(thick_wall(top, bottom, gap, door)) is [(_, :narrow_door)]
}

test "a narrow door that's in no wall is reported, even if a route goes through it" {
  plan = "room a {box(0, 0, 30, 14)}\ndoor 14,7 15,7\nroute in 14,3 14,10"
  expect problems_in(drawn(32, 16, plan)) == [("door at 14,7", :door_off_wall)]
}

test "each door of a plan is judged by itself, and has at most one problem" {
  drawing = draw_text("""
    page 42 32
    extent 40 30
    room hall smooth 0,0 20,0 20,30 0,30
    room a rows 21,0 40,0 40,15 21,15
    room b rows 21,15 40,15 40,30 21,30
    door 20,13 20,17
    door 0,5 0,7
    door 5,3 10,3
    door 20,22 20,26
    """)
  expect report_of(drawing) == """
    room hall: smooth
    room a: rows
    room b: rows
    line 5: room b touches room a (line 4), and both have the texture rows
    line 6: door at 20,13 is too small to feel: its opening is under 2 dots
    line 7: door at 0,5 is too small to feel: its opening is under 2 dots
    line 8: door at 5,3 doesn't lie along a wall
    4 problems

    """
}
