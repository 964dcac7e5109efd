// Braille cells. As in Unicode, a cell is a byte in which bit n - 1 is dot n:
//
//   1 4
//   2 5
//   3 6
//   7 8
import ./stamp { Stamp }

const first_pattern = 0x2800

// Returns the cells of words that are written in Unicode's braille patterns, with a blank cell
// between each two. Returns none if there's any other character.
pub fn read(words: [Str]) -> List<u8>? {
  var cells = List<u8>()
  for at, word in words {
    if at > 0 { cells.push(0) }
    for char in word.chars { cells.push(try u8.of(Int(char) - first_pattern)) }
  }

  cells
}

spec fn has_dot(cell: u8, number: Int) -> Bool { has_bit(cell, number - 1) }

// Returns how many dots wide a row of so many cells is.
pub fn width(cells: Int) -> Int { 3 * cells - 1 }

// Each cell takes two columns, and a blank one parts it from the next. The fourth row is only there
// if some cell uses it.
pub fn to_stamp(cells: [u8]) -> Stamp {
  require not cells.is_empty()
  claim result.width() == 3 * cells.size - 1
  claim every at in 0..cells.size {
    every y in 0..result.height {
      result.is_raised(3 * at, y) == has_dot(cells[at], [1, 2, 3, 7][y])
        and result.is_raised(3 * at + 1, y) == has_dot(cells[at], [4, 5, 6, 8][y])
        and (at == 0 or not result.is_raised(3 * at - 1, y))
    }
  }

  claim result.height
    == if any cell in cells { has_dot(cell, 7) or has_dot(cell, 8) } { 4 } else { 3 }

  Stamp {
    columns: List.filled_by(width(cells.size), x => column(cells[x / 3], x % 3)),
    height: if cells.any(cell => cell >= 0b0100_0000) { 4 } else { 3 },
  }
}

fn column(cell: u8, x: Int) -> u8 {
  match x {
    0 => (cell & 0b111) | ((cell >> 3) & 0b1000)
    1 => ((cell >> 3) & 0b111) | ((cell >> 4) & 0b1000)
    else => 0
  }
}
