// These tests run the real main on a simulated machine.
import server/scenarios { CommandResult, read_file, run_command, write_file }

fn with_tool(scene: fn()) { scenarios.run(main, autostart: false, scene) }

fn refusal(message: Str) -> CommandResult {
  CommandResult { exit_code: 2, stderr: "fingertips: {message}\n" }
}

test "emboss shows a page, and refuses a damaged one" with scenarios {
  with_tool(() => {
    page: List<u8> = ['D', 'O', 'T', 'S', 0, 3, 0, 2, 0xA0, 0x40]
    write_file("page", page)
    expect run_command("emboss page") == CommandResult { stdout: "#.#\n.#.\n" }

    write_file("short", page[..9])
    expect run_command("emboss short") == refusal("short: the page is cut short")
    expect run_command("emboss -", input: "hello") == refusal("-: this isn't a page of dots")
    expect run_command("emboss missing") == refusal(`"missing": no such file or folder`)
  })
}

const triangle = "page 5 5\nextent 30 30\nroom a 0,0 30,0 0,30"

test "draw writes a page that the embosser takes, even if it has problems" with scenarios {
  with_tool(() => {
    write_file("plan", triangle)
    expect run_command("draw plan -o page") == CommandResult {
      exit_code: 1,
      stdout: "line 3: room a is too small to feel: a fingertip doesn't fit between its walls\n1 problem\n",
    }

    expect run_command("emboss page").stdout == "####.\n#.#..\n##...\n#....\n.....\n"
  })
}

test "a draw that fails leaves the files as they were" with scenarios {
  with_tool(() => {
    write_file("plan", triangle)
    write_file("page", "old")
    expect run_command("draw - -o page", input: "{triangle} 31,0")
      == refusal("-: line 3: 31,0 is outside the extent")
    expect run_command("draw plan -o plan") == refusal("the page would overwrite its plan")
    expect run_command("draw plan -o ./plan") == refusal("the page would overwrite its plan")
    expect run_command("draw plan -o missing/page").exit_code == 3
    expect read_file("plan") == triangle and read_file("page") == "old"
  })
}

test "draw exits with 0 if it finds no problem" with scenarios {
  with_tool(() => {
    expect run_command("draw - -o page", input: "page 20 20\nextent 9 9\nroom a 0,0 9,0 9,9 0,9")
      == CommandResult { stdout: "room a: dots\n0 problems\n" }
  })
}

test "the report words each kind of problem, in the order of the plan's lines" with scenarios {
  with_tool(() => {
    write_file(
      "plan",
      """
        page 62 42
        extent 60 40
        label 60,0 ⠁⠃
        label 4,4 ⠿⠿⠿
        symbol help 10,20
        route twin 13,36 30,36
        route main 10,33 30,33
        route stub 20,20 20,22
        door 12,20 14,20
        door 40,5 45,5
        door 30,12 30,18
        room cell 0,0 7,0 7,7 0,7
        room hall rows 10,10 30,10 30,20 10,20
        room wing rows 33,10 45,10 45,17 60,17 60,20 33,20
        room nook 50,30 53,30 53,33
        """,
    )
    expect run_command("draw plan -o page") == CommandResult {
      exit_code: 1,
      stdout: """
        room hall: rows
        room wing: rows
        label ⠁⠃: moved 1 left and 1 down
        line 4: label ⠿⠿⠿ is left off: there's no clear space nearby for its 8 by 3 dots
        line 5: symbol help is left off: at this scale its point is on a wall, and not in a room
        line 7: route main is too close to itself or another route to follow, near column 11, row 34
        line 8: route stub is too small to feel: it fits under one fingertip
        line 8: route stub clears away a wall where there's no door, near column 21, row 21
        line 9: door at 12,20 is too small to feel: its opening is under 2 dots
        line 10: door at 40,5 doesn't lie along a wall
        line 11: door at 30,12 is blocked: a wall stands right behind it
        line 12: room cell has too little open floor to feel a texture, so it's left blank
        line 14: room wing touches room hall (line 13), and both have the texture rows
        line 14: room wing is partly too narrow to feel: a fingertip can't reach 30 dots of its floor
        line 15: room nook is too small to feel: a fingertip doesn't fit between its walls
        12 problems

        """,
    }
  })
}

const readme: [u8] = embed "../README.md"
const hall: [u8] = embed "../examples/hall.plan"

test "README.md shows its first plan, and that plan's report and page, as they are" with scenarios {
  with_tool(() => {
    write_file("examples/hall.plan", hall)
    var session = ""
    for command in ["draw examples/hall.plan -o hall.dots", "emboss hall.dots"] {
      ran = run_command(command)
      expect ran.exit_code == 0
      session.add("$ out/fingertips {command}\n{ran.stdout}")
    }

    unindented = readme.replace("\n    ", "\n")
    expect unindented.contains(hall) and unindented.contains("{session}\n")
  })
}

const school: [u8] = embed "../examples/school.plan"

test "the school example has one room that's too small" with scenarios {
  with_tool(() => {
    write_file("school.plan", school)
    drawn = run_command("draw school.plan -o school.dots")
    expect drawn.exit_code == 1
    expect drawn.stdout == """
      room gym: rows
      room stage: columns
      room office: dots
      room lobby: stipple
      room toilets: diagonal
      line 12: room cupboard is too small to feel: a fingertip doesn't fit between its walls
      1 problem

      """
  })
}

test "the school example's legend has no problem" with scenarios {
  with_tool(() => {
    write_file("school.plan", school)
    expect run_command("legend school.plan -o legend.dots")
      == CommandResult { stdout: "2 sheets\n0 problems\n" }
  })
}

test "the school example has the corner mark on its page and on both sheets" with scenarios {
  with_tool(() => {
    write_file("school.plan", school)
    for command in ["draw school.plan", "legend school.plan", "legend school.plan --sheet 2"] {
      _ = run_command("{command} -o page")
      rows = run_command("emboss page").stdout.lines().map(row => "{row.last_bytes(5)}")
      expect rows[..5].join(" ") == "##### .#### ..### ...## ....#"
    }
  })
}

const polling_place = """
  page 52 38
  extent 50 36
  room hall rows 0,0 30,0 30,36 0,36
  room wc dots 30,0 50,0 50,18 30,18
  room wc diagonal 30,18 50,18 50,36 30,36
  route voting 6,6 6,28
  symbol booth 20,10
  label 40,12 ⠺⠉
  legend room hall ⠧⠕⠞⠊⠝⠛ ⠗⠕⠕⠍
  legend route ⠺⠁⠽ ⠞⠕ ⠞⠓⠑ ⠃⠕⠕⠞⠓⠎
  legend symbol booth ⠃⠕⠕⠞⠓
  legend room wc ⠞⠕⠊⠇⠑⠞⠎
  legend label ⠺⠉ ⡞⠕⠊⠇⠑⠞
  """

test "legend writes the first sheet, or the one that's asked for" with scenarios {
  with_tool(() => {
    write_file("vote.plan", polling_place)
    written = CommandResult { stdout: "2 sheets\n0 problems\n" }
    expect run_command("legend vote.plan -o one.dots") == written
    expect run_command("emboss one.dots").stdout == """
      ################....#..#...#..#.##.##....#..#..#..##
      #..............#....#...#.##.#...#.##....##..#..#...
      #..............#....##.#..#.....#........#..#..#..#.
      #..............#....................................
      #.###.###.###..#....................................
      #..............#....................................
      #..............#....................................
      #..............#....................................
      #.###.###.###..#....................................
      #..............#....................................
      #..............#....................................
      ################....................................
      ....................................................
      ....................................................
      ....................................................
      ################.....#.#..##.....#.#......#.#..#....
      ################....##.....#....##..#....##.##..#...
      .....................#....##....#..#.....#..........
      ....................................................
      ....................................................
      ....................................................
      ....................#..#..#...#.#...#...............
      ....................#...#..#.##.##.#................
      .......................#..#..#.....#................
      ....................................................
      ....................................................
      ....................................................
      ....................................................
      #####...............#..#..#...#.#...................
      #...#...............#...#..#.##.##..................
      #...#..................#..#..#......................
      #...#...............................................
      #####...............................................
      ....................................................
      ....................................................
      ....................................................
      ....................................................
      ....................................................

      """
    expect run_command("legend vote.plan -o two.dots --sheet 2") == written
    expect run_command("emboss two.dots").stdout == """
      ################.....#.#...#.#..#...#..#............
      #..............#....##..#.#..#...#.##.#.............
      #..............#....#..#.....#.....#..#.............
      #..#...#...#...#....................................
      #..............#....................................
      #..............#....................................
      #..............#....................................
      #..#...#...#...#....................................
      #..............#....................................
      #..............#....................................
      #..............#....................................
      ################....................................
      ....................................................
      ....................................................
      ....................................................
      ################.....#.#...#.#..#...#..#............
      #..............#....##..#.#..#...#.##.#.............
      #....#...#...#.#....#..#.....#.....#..#.............
      #...#...#...#..#....................................
      #..#...#...#...#....................................
      #.#...#...#....#....................................
      #....#...#...#.#....................................
      #...#...#...#..#....................................
      #..#...#...#...#....................................
      #.#...#...#....#....................................
      #..............#....................................
      ################....................................
      ....................................................
      ....................................................
      ....................................................
      .#.##................#.#...#.#..#...#...............
      ##..................##..#.#..#...#.##...............
      .#..................#..#.....#.....#................
      ....................#...............................
      ....................................................
      ....................................................
      ....................................................
      ....................................................

      """
  })
}

test "a legend that fails leaves the files as they were" with scenarios {
  with_tool(() => {
    write_file("plan", polling_place)
    write_file("page", "old")
    for number in [3, 0, -1, Int.min_value()] {
      expect run_command("legend plan -o page --sheet {number}")
        == refusal("there's no sheet {number}: the legend has 2")
    }

    twice = "page 40 20\nextent 38 18\nlegend symbol desk ⠙⠑⠎⠅\nsymbol desk 10,10\nlegend symbol desk ⠞⠁⠃⠇⠑\n"
    expect run_command("legend - -o page", input: twice)
      == refusal("-: line 5: legend symbol desk is already on line 3")
    expect run_command("legend plan -o plan") == refusal("the page would overwrite its plan")
    expect run_command("legend plan -o missing/page").exit_code == 3
    expect read_file("plan") == polling_place and read_file("page") == "old"
  })
}

test "a legend with no entries has one blank sheet, and none of the page's problems"
    with scenarios {
  with_tool(() => {
    expect run_command("legend - -o page", input: triangle)
      == CommandResult { stdout: "1 sheet\n0 problems\n" }
    expect run_command("emboss page").stdout == ".....\n".repeat(5)
    expect run_command("legend - -o page", input: "{triangle}\nlegend room a ⠁") == CommandResult {
      exit_code: 1,
      stdout: "1 sheet\nline 4: legend room a is left off: the page doesn't show it\n1 problem\n",
    }
  })
}

test "the legend's report words each kind of problem, in the order of the lines" with scenarios {
  with_tool(() => {
    input = """
      page 62 42
      extent 60 40
      room gym rows 0,0 24,0 24,40 0,40
      room lobby smooth 24,0 44,0 44,40 24,40
      room store rows 44,0 60,0 60,30 44,30
      room cupboard 56,36 60,36 60,40 56,40
      symbol desk 24,6
      symbol desk 12,8
      symbol desk 12,30
      symbol exit 44,10
      symbol booth 34,8
      route in 34,20 34,34
      legend room gym ⠧⠕⠞⠊⠝⠛ ⠗⠕⠕⠍
      legend room cupboard ⠉⠥⠏⠃⠕⠁⠗⠙
      legend symbol exit ⠑⠭⠊⠞
      legend symbol booth ⠁⠉⠉⠑⠎⠎⠊⠃⠇⠑⠃⠕⠕⠞⠓
      legend label ⠺⠉ ⠞⠕⠊⠇⠑⠞⠎
      legend room lobby ⠇⠕⠃⠃⠽
      """
    expect run_command("legend - -o key.dots", input) == CommandResult {
      exit_code: 1,
      stdout: """
        1 sheet
        line 8: symbol desk isn't in the legend
        line 12: route in isn't in the legend
        line 13: legend room gym shares rows with room store (line 5)
        line 14: legend room cupboard is left off: the page doesn't show it
        line 15: legend symbol exit is left off: the page doesn't show it
        line 16: legend symbol booth is left off: it doesn't fit on a sheet
        line 17: legend label ⠺⠉ is left off: the page doesn't show it
        7 problems

        """,
    }
  })
}

test "draw keeps the legend's textures from rooms of other names" with scenarios {
  with_tool(() => {
    input = """
      page 122 22
      extent 120 20
      room store 0,0 20,0 20,20 0,20
      room lobby dots 20,0 40,0 40,20 20,20
      room gym rows 40,0 60,0 60,20 40,20
      room stage columns 60,0 80,0 80,20 60,20
      room office stipple 80,0 100,0 100,20 80,20
      room kitchen 100,0 120,0 120,20 100,20
      legend room gym ⠛⠽⠍
      legend room lobby ⠇⠕⠃⠃⠽
      legend room stage ⠎⠞⠁⠛⠑
      legend room office ⠕⠋⠋⠊⠉⠑
      """
    expect run_command("draw - -o row.dots", input) == CommandResult {
      stdout: """
        room store: diagonal
        room lobby: dots
        room gym: rows
        room stage: columns
        room office: stipple
        room kitchen: diagonal
        0 problems

        """,
    }

    expect run_command("legend - -o key.dots", input)
      == CommandResult { stdout: "4 sheets\n0 problems\n" }
  })
}

test "draw puts the corner mark on the page, and says nothing about it" with scenarios {
  with_tool(() => {
    input = """
      page 24 14
      extent 22 12
      corner  # for the voter
      room hall rows 0,0 16,0 16,12 0,12
      """
    expect run_command("draw - -o a.dots", input)
      == CommandResult { stdout: "room hall: rows\n0 problems\n" }
    expect run_command("emboss a.dots").stdout == """
      #################..#####
      #...............#...####
      #.#.###.###.###.#....###
      #...............#.....##
      #...............#......#
      #...............#.......
      #.#.###.###.###.#.......
      #...............#.......
      #...............#.......
      #...............#.......
      #.#.###.###.###.#.......
      #...............#.......
      #################.......
      ........................

      """

    expect run_command("draw - -o e.dots", input: "page 30 30\nextent 28 28\ncorner\ncorner\n")
      == refusal("-: line 4: corner is already on line 3")
  })
}

const hall_in_the_corner = """
  page 44 16
  extent 42 14
  room store 2,10 5,10 5,13 2,13
  corner
  room hall columns 10,6 42,6 42,14 10,14
  route in 3,2 5,2
  legend route ⠺⠁⠽
  legend room hall ⠓⠁⠇⠇
  legend symbol desk ⠙
  """

test "draw reports a corner mark that's left off, in the order of the lines" with scenarios {
  with_tool(() => {
    expect run_command("draw - -o b.dots", input: hall_in_the_corner) == CommandResult {
      exit_code: 1,
      stdout: """
        room hall: columns
        line 3: room store is too small to feel: a fingertip doesn't fit between its walls
        line 4: corner mark is left off: there's no room for it
        line 6: route in is too small to feel: it fits under one fingertip
        3 problems

        """,
    }

    expect run_command("emboss b.dots").stdout == """
      ............................................
      ............................................
      ...####.....................................
      ...####.....................................
      ............................................
      ............................................
      ..........#################################.
      ..........#...............................#.
      ..........#...#...#...#...#...#...#...#...#.
      ..........#...#...#...#...#...#...#...#...#.
      ..####....#...#...#...#...#...#...#...#...#.
      ..#..#....#...............................#.
      ..#..#....#...#...#...#...#...#...#...#...#.
      ..####....#...............................#.
      ..........#################################.
      ............................................

      """
  })
}

test "legend reports on the corner mark of its own sheets, and not on the page's" with scenarios {
  with_tool(() => {
    expect run_command("legend - -o c.dots --sheet 2", input: hall_in_the_corner) == CommandResult {
      exit_code: 1,
      stdout: """
        2 sheets
        line 9: legend symbol desk is left off: the page doesn't show it
        1 problem

        """,
    }

    expect run_command("emboss c.dots").stdout == """
      ################....#..#..#..#.........#####
      #..............#....##....#..#..........####
      #...#...#...#..#..........#..#...........###
      #...#...#...#..#..........................##
      #...#...#...#..#...........................#
      #..............#............................
      #...#...#...#..#............................
      #...#...#...#..#............................
      #...#...#...#..#............................
      #..............#............................
      #..............#............................
      ################............................
      ............................................
      ............................................
      ............................................
      ............................................

      """

    expect run_command("legend - -o d.dots", input: "page 30 4\nextent 28 2\ncorner\n")
      == CommandResult {
        exit_code: 1,
        stdout: "1 sheet\nline 3: corner mark is left off: there's no room for it\n1 problem\n",
      }
  })
}
