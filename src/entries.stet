// One entry of the legend: a sample at the sheet's left edge, and its meaning in braille.
import ./braille
import ./grid { Dot, Grid, Rect }
import ./plan { Page, Word }
import ./stamp { Stamp }
import ./textures { Texture }
import ./touch

const sample_width = 16
const box_height = 12
const meaning_left = sample_width + touch.word_gap

// A line has four rows even if its cells have only six dots.
const line_height = 4
const line_pitch = line_height + touch.stamp_margin

pub type Sample = box(Texture) | bar | mark(Stamp)

pub data Entry { sample: Sample, lines: List<Stamp> }

// Returns none if it doesn't fit on a sheet of this size.
pub fn lay_out(sample: Sample, meaning: [Word], page: Page) -> Entry? {
  if sample is :mark(stamp) and stamp.width() > sample_width { return none }
  lines = try break_lines(meaning, page.width - meaning_left)
  entry = Entry { sample, lines: lines.map(cells => braille.to_stamp(cells)) }
  if entry.height() <= page.height { entry } else { none }
}

// Returns the cells of each line, or none if a word is wider than so many dots.
fn break_lines(words: [Word], width: Int) -> List<List<u8>>? {
  var lines = List<List<u8>>()
  for word in words {
    if braille.width(word.size) > width { return none }
    if edit lines.last() is some(line) and braille.width(line.size + 1 + word.size) <= width {
      line.push(0)
      line.extend(word)
    } else {
      lines.push(word)
    }
  }

  lines
}

pub fn Entry.height(self) -> Int {
  max(@sample.height(), (@lines.size - 1) * line_pitch + line_height)
}

fn Sample.height(self) -> Int {
  match self {
    :box(_) => box_height
    :bar => touch.route_width
    :mark(stamp) => stamp.height
  }
}

pub fn Entry.press(self, top: Int, edit dots: Grid) {
  corner = Dot { x: 0, y: top }
  match @sample {
    :box(texture) => press_box(texture, corner, edit dots)
    :bar => dots.fill(Rect.at(corner, sample_width, touch.route_width))
    :mark(stamp) => stamp.press(corner, edit dots)
  }

  for at, line in @lines {
    line.press(Dot { x: meaning_left, y: top + at * line_pitch }, edit dots)
  }
}

// The texture starts at its own corner, as it does at a page's, wherever the box is on the sheet.
fn press_box(texture: Texture, corner: Dot, edit dots: Grid) {
  box = Rect.at(corner, sample_width, box_height)
  dots.fill(box)
  dots.clear(box.grown(-1))

  floor = box.grown(-1 - touch.wall_margin)
  for y in floor.top..floor.bottom {
    row = Rect { ..floor, top: y, bottom: y + 1 }
    dots.fill(row, texture.pattern(y - floor.top).rotate_right(floor.left))
  }
}
