import ./helpers { picture_of }
import ./parser

// Draws features at one dot to a unit.
fn drawn(width: Int, height: Int, features: Str) -> Drawing {
  draw(parser.parse("page {width} {height}\nextent {width - 2} {height - 2}\n{features}"))
}

test "two rooms share one wall" {
  drawing = drawn(10, 6, "room a 0,0 3,0 5,4 0,4\nroom b 3,0 8,0 8,4 5,4")
  expect picture_of(drawing.dots) == """
    #########.
    #...#...#.
    #...#...#.
    #....#..#.
    #########.
    ..........
    """
}
