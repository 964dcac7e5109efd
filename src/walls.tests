// Checks the rooms' outlines. doors/openings.tests checks that walls are whole in random plans.
import ./testing/helpers { drawn, picture_of }

test "two rooms share one wall" {
  drawing = drawn(10, 6, "room a 0,0 3,0 5,4 0,4\nroom b 3,0 8,0 8,4 5,4")
  expect picture_of(drawing.dots) == """
    #########.
    #...#...#.
    #...#...#.
    #....#..#.
    #########.
    ..........
    """
}
