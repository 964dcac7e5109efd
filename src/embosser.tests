import ./grid { Dot }
import ./testing/helpers { grid_of, picture_of }

fn embossed(input: [u8]) -> List<u8> {
  sheet = load(input)
  List.filled_by(sheet.height, y => sheet.emboss_row(y)).flatten()
}

fn sample() -> List<u8> { pack(grid_of("#........#\n.##.....#.")) }

test "the format, worked by hand" {
  expect sample() == ['D', 'O', 'T', 'S', 0, 10, 0, 2, 0x80, 0x40, 0x60, 0x80]
  expect embossed(sample()) == "#........#\n.##.....#.\n".bytes
}

test "the embosser raises exactly the dots that were drawn" (raised: List<(u8, u8)>) {
  width = each(1, 7, 8, 9, 63, 64, 65, 128, 130)
  var dots = Grid(width, 3)
  for (x, y) in raised { dots.raise(Dot { x: Int(x) % width, y: y % 3 }) }
  expect embossed(pack(dots)) == "{picture_of(dots)}\n".bytes
}

test "a page that's cut short anywhere is refused" {
  page = sample()
  for size in 0..4 { expect load(page[..size]) fails :not_a_page }
  for size in 4..page.size { expect load(page[..size]) fails :cut_short }
}

test "other damage is refused" {
  expect load(sample() + [0]) fails :trailing_bytes
  expect load(['D', 'O', 'T', 'S', 0, 0, 0, 1]) fails :not_a_page
  expect load(['D', 'O', 'T', 'S', 0, 1, 0, 0]) fails :not_a_page
  expect load(['D', 'O', 'T', 'S', 0, 7, 0, 2, 0, 1]) fails :off_the_edge
  expect load(['D', 'O', 'T', 'S', 0, 8, 0, 2, 0, 1]) succeeds
}
