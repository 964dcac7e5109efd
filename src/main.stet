// The command line. Only this module reads or writes anything.
import cli
import io
import system
import unix { Stderr }
import ./drawing
import ./embosser
import ./grid { Grid }
import ./legend
import ./parser
import ./plan { Plan }
import ./report

// Draws floor plans as raised dots, for an embosser.
data Options { command: Command }

type Command =
  | draw(plan: cli.FileOrDash, Output)         // write a plan's packed rows, and list its problems
  | legend(plan: cli.FileOrDash, SheetOutput)  // write a sheet of the legend, and list its problems
  | emboss(page: cli.FileOrDash)               // show a page as the simulated embosser raises it

data Output {
  out: cli.FileOrDash,  // where to write the page, or - for standard output
}

data SheetOutput {
  out: cli.FileOrDash,  // where to write the sheet, or - for standard output
  sheet: Int = 1,       // which sheet to write
}

Options is cli.Cli { command as "COMMAND" }
Output is cli.Cli { out as "-o --out PAGE" }
SheetOutput is cli.Cli { out as "-o --out PAGE", sheet as "--sheet N" }

type Failure = bad_input(Text) | write_failed(Text)

fn read_input(file: cli.FileOrDash) -> List<u8> {
  io.reader_or_stdin(file.path()).read_all() catch e { fail Failure.bad_input("{e}") }
}

fn draw(file: cli.FileOrDash, out: cli.FileOrDash) -> u8 {
  drawn = drawing.draw(read_plan(file, out))
  write_page(drawn.dots, report.write(drawn.key, drawn.placements, drawn.findings), out)
  if drawn.findings.is_empty() { 0 } else { 1 }
}

fn write_legend(file: cli.FileOrDash, out: cli.FileOrDash, number: Int) -> u8 {
  parsed = read_plan(file, out)
  composed = legend.compose(parsed, drawing.draw(parsed))
  count = composed.sheets.size
  if not (1 <= number <= count) {
    fail Failure.bad_input("there's no sheet {number}: the legend has {count}")
  }

  dots = legend.draw_sheet(composed.sheets[number - 1], parsed)
  write_page(dots, report.write_for_legend(count, composed.findings), out)
  if composed.findings.is_empty() { 0 } else { 1 }
}

fn read_plan(file: cli.FileOrDash, out: cli.FileOrDash) -> Plan {
  claim if succeeds { result.has_routes_within_extent() }

  parsed = parser.parse(read_input(file)) catch parser.Mistake(mistake) {
    fail Failure.bad_input("{file.text()}: line {mistake.line}: {mistake.message}")
  }

  if would_overwrite(file, out) { fail Failure.bad_input("the page would overwrite its plan") }
  parsed
}

// Writes a page, and then prints the text of its report.
fn write_page(dots: Grid, text: Str, out: cli.FileOrDash) {
  // This is asked first, since saving the page gives its name to a new file.
  is_page_printed = is_stdout(out)
  io.save_or_print(out.path(), add => add(embosser.pack(dots))) catch e {
    fail Failure.write_failed("the page wasn't written: {e}")
  }

  // An embosser would take a report that followed the rows as more of the page.
  if is_page_printed {
    if Stderr.write(text) is :failed(_) { fail Failure.write_failed("the report is incomplete") }
  } else {
    io.write_stdout(text) catch e { fail Failure.write_failed("the report is incomplete: {e}") }
  }
}

fn would_overwrite(file: cli.FileOrDash, out: cli.FileOrDash) -> Bool {
  {
    // A terminal or a socket may be both standard input and standard output, and holds no plan.
    if out.path() is none and io.stat("/dev/stdout")?.kind != :file { return false }
    io.is_same_file(file.path() else "/dev/stdin", out.path() else "/dev/stdout")
  } catch e {
    fail Failure.write_failed("{e}")
  }
}

fn is_stdout(out: cli.FileOrDash) -> Bool {
  page = out.path() else return true

  // `io.save_or_print` prints for these names even on a system that has no such files.
  if out.text() is "/dev/stdout" | "/dev/fd/1" { return true }
  io.is_same_file(page, "/dev/stdout") catch e { fail Failure.write_failed("{e}") }
}

fn emboss(page: cli.FileOrDash) -> u8 {
  input = read_input(page)
  sheet = embosser.load(input) catch damage {
    fail Failure.bad_input("{page.text()}: {damage.message}")
  }

  io.with_stdout(add => for y in 0..sheet.height { add(sheet.emboss_row(y)) }) catch e {
    fail Failure.write_failed("the output is incomplete: {e}")
  }

  0
}

fn run(command: Command) -> u8 {
  match command {
    :draw(plan, output) => draw(plan, output.out)
    :legend(plan, output) => write_legend(plan, output.out, output.sheet)
    :emboss(page) => emboss(page)
  }
}

fn report_error(exit_code: u8, message: Str) -> u8 {
  io.report(exit_code, "fingertips: {system.unquoted_line(message)}")
}

fn main() -> u8 {
  options = cli.read<Options>("fingertips") catch e { return cli.report(e) }
  run(options.command) catch failure {
    match failure {
      :bad_input(message) => report_error(2, message)
      :write_failed(message) => report_error(3, message)
    }
  }
}
