// One entry of the legend: a sample at the sheet's left edge, and its meaning in braille.
import ./braille
import ./grid { Dot, Grid, Rect }
import ./plan { Page, Word }
import ./stamp { Stamp }
import ./textures { Texture }
import ./touch

const sample_width = 16
const box_height = 12
const meaning_left = sample_width + touch.word_gap

// A line has four rows even if its cells have only six dots.
const line_height = 4
const line_pitch = line_height + touch.stamp_margin

pub type Sample = box(Texture) | bar | sign(Stamp)

pub data Entry { sample: Sample, lines: List<Stamp> }

// Whether it raises this dot, counting from its top left.
pub spec fn Entry.covers(self, x: Int, y: Int) -> Bool {
  @sample.covers(x, y) or lines_cover(@lines, x, y)
}

spec fn lines_cover(lines: [Stamp], x: Int, y: Int) -> Bool {
  0 <= y < 6 * lines.size and lines[y / 6].covers(x - 20, y % 6)
}

spec fn Sample.covers(self, x: Int, y: Int) -> Bool {
  match self {
    :box(texture) => box_covers(texture, x, y)
    :bar => 0 <= x < 16 and 0 <= y < 2
    :sign(stamp) => stamp.covers(x, y)
  }
}

spec fn box_covers(texture: Texture, x: Int, y: Int) -> Bool {
  if 2 <= x < 14 and 2 <= y < 10 { return has_bit(texture.pattern(y - 2), 63 - (x - 2)) }
  0 <= x < 16 and 0 <= y < 12 and (x == 0 or x == 15 or y == 0 or y == 11)
}

// Whether it's no larger than a sheet, and its sample and its lines of braille are clear of each
// other.
pub spec fn Entry.fits(self, width: Int, height: Int) -> Bool {
  16 <= width
    and @height() <= height
    and not (@sample is :sign(stamp) and stamp.width() > 16)
    and every line in @lines { 20 + line.width() <= width and line.height <= 4 }
}

// Returns none if it doesn't fit on a sheet of this size.
pub fn lay_out(sample: Sample, meaning: [Word], page: Page) -> Entry? {
  claim if result is some(entry) {
    entry.sample == sample and entry.fits(page.width, page.height)
  }

  if page.width < sample_width { return none }
  if sample is :sign(stamp) and stamp.width() > sample_width { return none }
  lines = try break_lines(meaning, page.width - meaning_left)
  entry = Entry { sample, lines: lines.map(cells => braille.to_stamp(cells)) }
  if entry.height() <= page.height { entry } else { none }
}

// Returns the cells of each line, or none if a word is wider than so many dots.
fn break_lines(words: [Word], width: Int) -> List<List<u8>>? {
  claim if result is some(lines) {
    every line in lines { 3 * line.size - 1 <= width }
  }

  var lines = List<List<u8>>()
  for word in words {
    if braille.width(word.size) > width { return none }
    if edit lines.last() is some(line) and braille.width(line.size + 1 + word.size) <= width {
      line.push(0)
      line.extend(word)
    } else {
      lines.push(word)
    }
  }

  lines
}

pub fn Entry.height(self) -> Int {
  claim if every line in @lines { line.height <= 4 } {
    every x: Int {
      every y: Int {
        if @covers(x, y) { 0 <= y < result }
      }
    }
  }

  max(@sample.height(), (@lines.size - 1) * line_pitch + line_height)
}

fn Sample.height(self) -> Int {
  match self {
    :box(_) => box_height
    :bar => touch.route_width
    :sign(stamp) => stamp.height
  }
}

// Whether its sample and its lines of braille are all outside the area, if it starts at this row.
pub fn Entry.avoids(self, top: Int, area: Rect) -> Bool {
  claim if result and not (@sample is :sign(stamp) and stamp.width() > 16) {
    every y in area.top..area.bottom {
      every x in area.left..area.right { not @covers(x, y - top) }
    }
  }

  if Rect.at(Dot { x: 0, y: top }, sample_width, @sample.height()).overlaps(area) { return false }
  for at, line in @lines {
    start = Dot { x: meaning_left, y: top + at * line_pitch }
    if Rect.at(start, line.width(), line.height).overlaps(area) { return false }
  }

  true
}

pub fn Entry.press(self, top: Int, edit dots: Grid) {
  proved require @fits(dots.width, dots.height - top) and top >= 0
  claim dots.matches(old dots) and every y in 0..dots.height {
    every x in 0..dots.width {
      dots.has(x, y) == ((old dots).has(x, y) or @covers(x, y - top))
    }
  }

  corner = Dot { x: 0, y: top }
  match @sample {
    :box(texture) => press_box(texture, top, edit dots)
    :bar => dots.fill(Rect.at(corner, sample_width, touch.route_width))
    :sign(stamp) => stamp.press(corner, edit dots)
  }

  for at, line in @lines {
    invariant dots.matches(old dots) and every y in 0..dots.height {
      every x in 0..dots.width {
        is_pressed = @sample.covers(x, y - top) or lines_cover(@lines[..at], x, y - top)
        dots.has(x, y) == ((old dots).has(x, y) or is_pressed)
      }
    }

    line.press(Dot { x: meaning_left, y: top + at * line_pitch }, edit dots)
  }
}

// The texture starts at its own corner, as it does at a page's, wherever the box is on the sheet.
fn press_box(texture: Texture, top: Int, edit dots: Grid) {
  claim dots.matches(old dots) and every y in 0..dots.height {
    every x in 0..dots.width {
      dots.has(x, y) == ((old dots).has(x, y) or box_covers(texture, x, y - top))
    }
  }

  for y in 0..box_height {
    invariant dots.matches(old dots) and every row in 0..dots.height {
      every x in 0..dots.width {
        dots.has(x, row)
          == ((old dots).has(x, row) or (row < top + y and box_covers(texture, x, row - top)))
      }
    }

    dots.fill(Rect.at(Dot { x: 0, y: top + y }, sample_width, 1), box_row(texture, y))
  }
}

// Returns a row of the box, with its leftmost dot in the highest bit.
fn box_row(texture: Texture, y: Int) -> u64 {
  require 0 <= y < box_height
  claim every x in 0..16 { has_bit(result, 63 - x) == box_covers(texture, x, y) }

  sides: u64 = 0x8001 << 48
  match y {
    0 | 11 => 0xFFFF << 48
    1 | 10 => sides
    else => sides | ((texture.pattern(y - 2) >> 2) & (0x3FFC << 48))
  }
}
