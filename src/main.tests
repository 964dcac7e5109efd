// These tests run the real main on a simulated machine.
import server/scenarios { CommandResult, run_command, write_file }

fn with_tool(scene: fn()) { scenarios.run(main, autostart: false, scene) }

fn refusal(message: Str) -> CommandResult {
  CommandResult { exit_code: 2, stderr: "fingertips: {message}\n" }
}

test "emboss shows a page, and refuses a damaged one" with scenarios {
  with_tool(() => {
    page: List<u8> = ['D', 'O', 'T', 'S', 0, 3, 0, 2, 0xA0, 0x40]
    write_file("page", page)
    expect run_command("emboss page") == CommandResult { stdout: "#.#\n.#.\n" }

    write_file("short", page[..9])
    expect run_command("emboss short") == refusal("short: the page is cut short")
    expect run_command("emboss -", input: "hello") == refusal("-: this isn't a page of dots")
    expect run_command("emboss missing") == refusal(`"missing": no such file or folder`)
  })
}
