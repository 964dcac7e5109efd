import ./grid { Dot, Grid }
import ./testing/helpers { picture_of }

fn picture(words: [Str]) -> Text {
  figure = to_stamp(read(words) else panic("the test's words are braille"))
  var dots = Grid(figure.width(), figure.height)
  figure.press(Dot { x: 0, y: 0 }, edit dots)
  picture_of(dots)
}

test "the words \"vote in\", from a chart of the alphabet" {
  expect picture(["⠧⠕⠞⠑", "⠊⠝"]) == """
    #..#...#.#......#.##
    #...#.##..#....#...#
    ##.#..#...........#.
    """
}

test "dots 7 and 8 add a fourth row" {
  expect picture(["⡁⢈⣿"]) == "#...#.##\n......##\n......##\n#...#.##"
}

test "only Unicode's braille patterns are cells" {
  expect read(["\u{2800}\u{28FF}"]) == [0, 0xFF]
  expect read(["⠁", each("a", "\u{27FF}", "\u{2900}")]) is none
}
