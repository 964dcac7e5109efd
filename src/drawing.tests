import ./helpers { picture_of }
import ./parser

// Draws features at one dot to a unit.
fn drawn(width: Int, height: Int, features: Str) -> Drawing {
  draw(parser.parse("page {width} {height}\nextent {width - 2} {height - 2}\n{features}"))
}

test "two rooms share one wall" {
  drawing = drawn(10, 6, "room a 0,0 3,0 5,4 0,4\nroom b 3,0 8,0 8,4 5,4")
  expect picture_of(drawing.dots) == """
    #########.
    #...#...#.
    #...#...#.
    #....#..#.
    #########.
    ..........
    """
}

fn Drawing.problems(self) -> List<(Text, report.Problem)> {
  @findings.map(finding => (finding.source.title, finding.problem))
}

fn box(left: Int, top: Int, right: Int, bottom: Int) -> Text {
  "{left},{top} {right},{top} {right},{bottom} {left},{bottom}"
}

test "a room is too small if it has no floor of five dots by five" {
  (width, height) = each((6, 6), (5, 20), (20, 5), (0, 0), (20, 0))
  problems = drawn(30, 30, "room a {box(1, 1, 1 + width, 1 + height)}").problems()
  expect problems.has(("room a", :small_room)) == (min(width, height) < 6)
}

test "a room that's covered by others is reported" {
  problems = drawn(30, 30, "room a {box(0, 0, 20, 20)}\nroom b {box(0, 0, 20, 18)}").problems()
  expect problems == [("room a", :small_room)]
}
