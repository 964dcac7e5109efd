// The symbols that a plan can use. Each fills one fingertip.
import ./stamp { Stamp }

const side = 5

// A picture has its rows from top to bottom.
pub table Symbol | picture: Str {
  entrance       | "..#.. ..#.. .###. .###. #####"
  exit           | "#...# .#.#. ..#.. .#.#. #...#"
  desk           | "##### ..#.. ..#.. ..#.. ..#.."
  booth          | "##### #...# #...# #...# #####"
  ballot_box     | "##### ##### ##### ##### #####"
  stairs         | "....# ....# ..### ..### #####"
  elevator       | "..#.. .#.#. #...# .#.#. ..#.."
  toilet         | "#...# #...# #.#.# #.#.# .#.#."
  help           | "..#.. ..#.. ##### ..#.. ..#.."
}

pub fn Symbol.to_stamp(self) -> Stamp {
  var columns = List.filled(side, u8(0))
  for y, row in @picture.words().list() {
    for x, byte in row.bytes {
      if byte == '#' { columns[x] |= u8(1) << y }
    }
  }

  Stamp { columns, height: side }
}

test "each symbol is five dots by five, and differs from the others in at least six" {
  (a, b) = (each(Symbol.all), each(Symbol.all))
  expect a.picture.words().map(row => row.size) == List.filled(side, side)
  (first, second) = (a.to_stamp().columns, b.to_stamp().columns)
  if a != b {
    expect List.filled_by(side, x => (first[x] ^ second[x]).count_ones()).sum() >= 6
  }
}
