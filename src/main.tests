// These tests run the real main on a simulated machine.
import server/scenarios { CommandResult, read_file, run_command, write_file }

fn with_tool(scene: fn()) { scenarios.run(main, autostart: false, scene) }

fn refusal(message: Str) -> CommandResult {
  CommandResult { exit_code: 2, stderr: "fingertips: {message}\n" }
}

test "emboss shows a page, and refuses a damaged one" with scenarios {
  with_tool(() => {
    page: List<u8> = ['D', 'O', 'T', 'S', 0, 3, 0, 2, 0xA0, 0x40]
    write_file("page", page)
    expect run_command("emboss page") == CommandResult { stdout: "#.#\n.#.\n" }

    write_file("short", page[..9])
    expect run_command("emboss short") == refusal("short: the page is cut short")
    expect run_command("emboss -", input: "hello") == refusal("-: this isn't a page of dots")
    expect run_command("emboss missing") == refusal(`"missing": no such file or folder`)
  })
}

const triangle = "page 5 5\nextent 30 30\nroom a 0,0 30,0 0,30"

test "draw writes a page that the embosser takes, even if it has problems" with scenarios {
  with_tool(() => {
    write_file("plan", triangle)
    expect run_command("draw plan -o page") == CommandResult {
      exit_code: 1,
      stdout: "line 3: room a is too small to feel: a fingertip doesn't fit between its walls\n1 problem\n",
    }

    expect run_command("emboss page").stdout == "####.\n#.#..\n##...\n#....\n.....\n"
  })
}

test "a draw that fails leaves the files as they were" with scenarios {
  with_tool(() => {
    write_file("plan", triangle)
    write_file("page", "old")
    expect run_command("draw - -o page", input: "{triangle} 31,0")
      == refusal("-: line 3: 31,0 is outside the extent")
    expect run_command("draw plan -o plan") == refusal("the page would overwrite its plan")
    expect run_command("draw plan -o missing/page").exit_code == 3
    expect read_file("plan") == triangle and read_file("page") == "old"
  })
}

test "draw exits with 0 if it finds no problem" with scenarios {
  with_tool(() => {
    expect run_command("draw - -o page", input: "page 20 20\nextent 9 9\nroom a 0,0 9,0 9,9 0,9")
      == CommandResult { stdout: "room a: dots\n0 problems\n" }
  })
}

const school: [u8] = embed "../examples/school.plan"

test "the school example has one room that's too small" with scenarios {
  with_tool(() => {
    write_file("school.plan", school)
    expect run_command("draw school.plan -o school.dots").stdout == """
      room gym: rows
      room stage: columns
      room office: dots
      room lobby: stipple
      room toilets: diagonal
      line 12: room cupboard is too small to feel: a fingertip doesn't fit between its walls
      1 problem

      """
  })
}
