import ./testing/helpers { picture_of }

// Returns words of so many cells each, with all six dots raised.
fn words_of(sizes: [Int]) -> List<Word> { sizes.map(size => Word(List.filled(size, u8(63)))) }

fn fitted(sample: Sample, sizes: [Int], width: Int, height: Int) -> Entry? {
  lay_out(sample, words_of(sizes), Page { width, height })
}

fn picture(sample: Sample, sizes: [Int], width: Int, top: Int) -> Text {
  entry = fitted(sample, sizes, width, 99) else panic("the test's entry fits")
  var dots = Grid(width, top + entry.height())
  entry.press(top, edit dots)
  picture_of(dots).lines()[top..].join("\n")
}

test "a room's sample is a box, whose texture is the same in any row of the sheet" {
  expect picture(:box(:diagonal), [1], 22, top: each(0..4)) == """
    ################....##
    #..............#....##
    #....#...#...#.#....##
    #...#...#...#..#......
    #..#...#...#...#......
    #.#...#...#....#......
    #....#...#...#.#......
    #...#...#...#..#......
    #..#...#...#...#......
    #.#...#...#....#......
    #..............#......
    ################......
    """
}

test "a meaning has as many words to a line as fit" {
  expect picture(:bar, [1, 2, 2, 2], 31, top: 0) == """
    ################....##....##.##
    ################....##....##.##
    ....................##....##.##
    ...............................
    ...............................
    ...............................
    ....................##.##......
    ....................##.##......
    ....................##.##......
    ...............................
    ...............................
    ...............................
    ....................##.##......
    ....................##.##......
    ....................##.##......
    ...............................
    """
  expect fitted(:bar, [1, 2], 30, 99)?.height() == 10
}

test "an entry doesn't fit if a word is too wide" {
  width = each(3, 20, 27, 28)
  expect (fitted(:bar, [1, 3], width, 99) is none) == (width < 28)
}

test "an entry doesn't fit if either part is higher than the sheet" {
  height = each(3..18)
  expect (fitted(:bar, [1], 22, height) is none) == (height < 4)
  expect (fitted(:box(:rows), [1, 1], 22, height) is none) == (height < 12)
  expect (fitted(:box(:rows), [1, 1, 1], 22, height) is none) == (height < 16)
}

test "a label's sample has at most five cells" {
  cells = each(5, 6)
  label = braille.to_stamp(List.filled(cells, u8(1)))
  expect (fitted(:sign(label), [1], 99, 99) is none) == (cells == 6)
}
