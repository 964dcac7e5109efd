// The simulated embosser, and the format of the pages that it takes:
//
//   4 bytes   "DOTS"
//   2 bytes   the width in dots, high byte first
//   2 bytes   the height in dots
//   the rest  the rows from top to bottom. Each has eight dots to a byte, with the leftmost in the
//             highest bit, and is padded with zeros to a whole byte. A 1 is a raised dot.
import ./grid { Grid, Side, is_packed_dot, packed_row_size }

const signature = "DOTS"
const header_size = 8

pub table Damage | message: Str {
  not_a_page     | "this isn't a page of dots"
  cut_short      | "the page is cut short"
  trailing_bytes | "there's more data after the last row"
  off_the_edge   | "a row has dots beyond the page's edge"
}

// The format, as README.md gives it.
pub spec fn is_page(bytes: [u8], width: Int, height: Int) -> Bool {
  width >= 1
    and height >= 1
    and bytes.size == 8 + (width + 7) / 8 * height
    and bytes.size >= 8
    and bytes[..4] == "DOTS".bytes
    and 256 * Int(bytes[4]) + bytes[5] == width
    and 256 * Int(bytes[6]) + bytes[7] == height
    and every y in 0..height {
      every x in width..(width + 7) / 8 * 8 { not page_has(bytes, width, x, y) }
    }
}

pub spec fn page_has(bytes: [u8], width: Int, x: Int, y: Int) -> Bool {
  is_packed_dot(bytes, 8 + y * ((width + 7) / 8), x)
}

pub fn pack(dots: Grid) -> List<u8> {
  claim is_page(result, dots.width, dots.height)
  claim every y in 0..dots.height {
    every x in 0..dots.width { page_has(result, dots.width, x, y) == dots.has(x, y) }
  }

  var output = copy signature.bytes
  output.put_be16(u16(dots.width))
  output.put_be16(u16(dots.height))
  spec header = output
  for y in 0..dots.height {
    invariant output.size == 8 + y * packed_row_size(dots.width) and output.starts_with(header)
    invariant every row in 0..y {
      every x in 0..8 * packed_row_size(dots.width) {
        page_has(output, dots.width, x, row) == dots.has(x, row)
      }
    }

    dots.pack_row(y, edit output)
  }

  output
}

// A page that the embosser has accepted.
pub type Sheet { pub readonly width: Side, pub readonly height: Side, rows: [u8] }
  where rows.size == packed_row_size(width) * height

// Checks the whole page first, so that a damaged one doesn't waste paper.
pub fn load(input: [u8]) -> Sheet fails Damage {
  claim never panics
  claim succeeds
    == (input.size >= 8
      and is_page(input, 256 * Int(input[4]) + input[5], 256 * Int(input[6]) + input[7]))
  claim if succeeds {
    is_page(input, result.width, result.height) and result.rows == input[8..]
  }

  if not input.starts_with(signature) { fail :not_a_page }
  if input.size < header_size { fail :cut_short }
  width = Side.of(input.load_be16(4)) else fail :not_a_page
  height = Side.of(input.load_be16(6)) else fail :not_a_page

  rows = input[header_size..]
  row_size = packed_row_size(width)
  if rows.size < row_size * height { fail :cut_short }
  if rows.size > row_size * height { fail :trailing_bytes }

  padding = u8(0x7F) >> ((width - 1) % 8)
  for y in 0..height {
    last = rows[(y + 1) * row_size - 1]
    prove (last & padding != 0) == any k in (width - 1) % 8 + 1..8 { has_bit(last, 7 - k) }
    prove every k in 0..8 {
      has_bit(last, 7 - k) == page_has(input, width, 8 * (row_size - 1) + k, y)
    }

    if last & padding != 0 { fail :off_the_edge }
  }

  Sheet { width, height, rows }
}

// The characters for each byte's eight dots, with the leftmost in the lowest byte of the word.
const characters: List<u64> = List.filled_by(256, byte => characters_for(byte))

fn characters_for(byte: Int) -> u64 {
  List.filled_by(8, i => if (byte >> (7 - i)) & 1 == 1 { u8('#') } else { u8('.') }).load_le64(0)
}

inline fn add_characters(byte: u8, edit line: List<u8>) {
  claim line.size == old line.size + 8 and line.starts_with(old line)
  claim every k in 0..8 {
    line[old line.size + k] == if has_bit(byte, 7 - k) { '#' } else { '.' }
  }

  line.put_le64(characters[byte])
}

// Returns a line of text, with # for each raised dot and . for each flat one.
pub fn Sheet.emboss_row(self, y: Int) -> List<u8> {
  require 0 <= y < @height
  claim result.size == @width + 1 and result[@width] == '\n'
  claim every x in 0..@width {
    result[x] == if is_packed_dot(@rows, y * packed_row_size(@width), x) { '#' } else { '.' }
  }

  var line = List<u8>()
  row = @rows.chunk(y, packed_row_size(@width))
  for at, byte in row {
    invariant line.size == 8 * at and every x in 0..8 * at {
      line[x] == if has_bit(row[x / 8], 7 - x % 8) { '#' } else { '.' }
    }

    add_characters(byte, edit line)
  }

  line.truncate(@width)
  line.push('\n')
  line
}

// The embosser accepts every page that's drawn, and raises exactly its dots.
pub proof fn raises_what_was_drawn(dots: Grid, y: Int) {
  require 0 <= y < dots.height
  claim load(pack(dots)).width == dots.width and load(pack(dots)).height == dots.height
  claim every x in 0..dots.width {
    load(pack(dots)).emboss_row(y)[x] == if dots.has(x, y) { '#' } else { '.' }
  }
}
