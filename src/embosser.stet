// The simulated embosser, and the format of the pages that it takes:
//
//   4 bytes   "DOTS"
//   2 bytes   the width in dots, high byte first
//   2 bytes   the height in dots
//   the rest  the rows from top to bottom. Each has eight dots to a byte, with the leftmost in the
//             highest bit, and is padded with zeros to a whole byte. A 1 is a raised dot.
import ./grid { Grid, Side, packed_row_size }

const signature = "DOTS"
const header_size = 8

pub table Damage | message: Str {
  not_a_page     | "this isn't a page of dots"
  cut_short      | "the page is cut short"
  trailing_bytes | "there's more data after the last row"
  off_the_edge   | "a row has dots beyond the page's edge"
}

pub fn pack(dots: Grid) -> List<u8> {
  var output = copy signature.bytes
  output.put_be16(u16(dots.width))
  output.put_be16(u16(dots.height))
  for y in 0..dots.height { dots.pack_row(y, edit output) }
  output
}

// A page that the embosser has accepted.
pub type Sheet { pub readonly width: Side, pub readonly height: Side, rows: [u8] }
  where rows.size == packed_row_size(width) * height

// Checks the whole page first, so that a damaged one doesn't waste paper.
pub fn load(input: [u8]) -> Sheet fails Damage {
  claim never panics

  if not input.starts_with(signature) { fail :not_a_page }
  if input.size < header_size { fail :cut_short }
  width = Side.of(input.load_be16(4)) else fail :not_a_page
  height = Side.of(input.load_be16(6)) else fail :not_a_page

  rows = input[header_size..]
  row_size = packed_row_size(width)
  if rows.size < row_size * height { fail :cut_short }
  if rows.size > row_size * height { fail :trailing_bytes }

  padding = u8(0x7F) >> ((width - 1) % 8)
  for y in 0..height {
    if rows[(y + 1) * row_size - 1] & padding != 0 { fail :off_the_edge }
  }

  Sheet { width, height, rows }
}

// The marks for each byte's eight dots, with the leftmost in the lowest byte of the word.
const marks: List<u64> = List.filled_by(256, byte => marks_for(byte))

fn marks_for(byte: Int) -> u64 {
  List.filled_by(8, i => if (byte >> (7 - i)) & 1 == 1 { u8('#') } else { u8('.') }).load_le64(0)
}

// Returns a line of text, with # for each raised dot and . for each flat one.
pub fn Sheet.emboss_row(self, y: Int) -> List<u8> {
  require 0 <= y < @height

  var line = List<u8>()
  for byte in @rows.chunk(y, packed_row_size(@width)) { line.put_le64(marks[byte]) }
  line.truncate(@width)
  line.push('\n')
  line
}
