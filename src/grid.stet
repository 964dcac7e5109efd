// A page of dots, one bit each, which is worked on 64 dots at a time.

// The embosser's header has 16 bits for each side of the page.
pub const max_side = 65_535

pub type Side = Int where 1 <= it <= max_side

// x counts from the left, and y from the top.
pub data Dot { x: Int, y: Int }

pub fn Dot.plus(self, move: Dot) -> Dot { Dot { x: @x + move.x, y: @y + move.y } }

// It includes its left and top edges, and not its right and bottom ones.
pub data Rect { left: Int, top: Int, right: Int, bottom: Int }

pub fn Rect.at(corner: Dot, width: Int, height: Int) -> Rect {
  Rect { left: corner.x, top: corner.y, right: corner.x + width, bottom: corner.y + height }
}

// Returns the smallest one that has all these dots.
pub fn Rect.around(dots: [Dot]) -> Rect {
  require not dots.is_empty()

  var rect = Rect.at(dots[0], 1, 1)
  for dot in dots {
    rect = Rect {
      left: min(rect.left, dot.x),
      top: min(rect.top, dot.y),
      right: max(rect.right, dot.x + 1),
      bottom: max(rect.bottom, dot.y + 1),
    }
  }

  rect
}

pub spec fn Rect.has(self, x: Int, y: Int) -> Bool { @left <= x < @right and @top <= y < @bottom }

pub fn Rect.overlaps(self, other: Rect) -> Bool {
  max(@left, other.left) < min(@right, other.right)
    and max(@top, other.top) < min(@bottom, other.bottom)
}

pub fn Rect.grown(self, by: Int) -> Rect {
  Rect { left: @left - by, top: @top - by, right: @right + by, bottom: @bottom + by }
}

pub fn Rect.widened(self, by: Int) -> Rect { Rect { ..self, left: @left - by, right: @right + by } }

// Each row starts a new word, with its leftmost dot in the highest bit. The bits that are left over
// at the end of a row are always 0.
pub type Grid { pub readonly width: Side, pub readonly height: Side, words: List<u64> }
  where words.size == words_per_row(width) * height

const all_dots = u64.max_value()

fn words_per_row(width: Side) -> Int { (width + 63) / 64 }

pub fn Grid.new(width: Side, height: Side) -> Grid {
  claim result.width == width and result.height == height
  claim every y in 0..height {
    every x in 0..width { not result.has(x, y) }
  }

  Grid { width, height, words: List.filled(words_per_row(width) * height, u64(0)) }
}

pub fn Grid.contains(self, rect: Rect) -> Bool {
  0 <= rect.left and rect.right <= @width and 0 <= rect.top and rect.bottom <= @height
}

pub fn Grid.is_raised(self, x: Int, y: Int) -> Bool {
  require 0 <= x < @width, 0 <= y < @height

  @words[y * words_per_row(@width) + x / 64] & (u64(1) << (63 - x % 64)) != 0
}

// Like `is_raised`, for any place on the page or off it.
pub spec fn Grid.has(self, x: Int, y: Int) -> Bool {
  0 <= x < @width and 0 <= y < @height and @is_raised(x, y)
}

// Whether a word has dot k, counting from its left.
spec fn has_dot(word: u64, k: Int) -> Bool { has_bit(word, 63 - k) }

pub fn Grid.raise(edit self, dot: Dot) {
  require 0 <= dot.x < @width, 0 <= dot.y < @height
  claim @matches(old self)
  claim every y in 0..@height {
    every x in 0..@width {
      @is_raised(x, y) == ((old self).is_raised(x, y) or Dot { x, y } == dot)
    }
  }

  @words[dot.y * words_per_row(@width) + dot.x / 64] |= u64(1) << (63 - dot.x % 64)
}

// Raises the dots of `rect` that are set in `pattern`, which repeats every 64 dots from the page's
// left edge. Like the others that take one, it ignores the part of `rect` that's off the page.
pub fn Grid.fill(edit self, rect: Rect, pattern: u64 = all_dots) {
  claim @matches(old self)
  claim every y in 0..@height {
    every x in 0..@width {
      @has(x, y) == ((old self).has(x, y) or (rect.has(x, y) and has_dot(pattern, x % 64)))
    }
  }

  @paint(rect, all_dots, pattern)
}

pub fn Grid.clear(edit self, rect: Rect) {
  claim @matches(old self)
  claim every y in 0..@height {
    every x in 0..@width { @has(x, y) == ((old self).has(x, y) and not rect.has(x, y)) }
  }

  @paint(rect, 0, 0)
}

// Within `rect`, flattens the dots that aren't in `kept`, and then raises those in `raised`.
inline fn Grid.paint(edit self, rect: Rect, kept: u64, raised: u64) {
  claim @matches(old self)
  claim every y in 0..@height {
    every x in 0..@width {
      was_raised = (old self).has(x, y)
      @has(x, y)
        == if rect.has(x, y) {
          (was_raised and has_dot(kept, x % 64)) or has_dot(raised, x % 64)
        } else {
          was_raised
        }
    }
  }

  span = Span.across(@width, rect) else return
  stride = words_per_row(@width)
  top = max(rect.top, 0)
  for y in top..min(rect.bottom, @height) {
    for column in span.first..span.last + 1 {
      invariant @matches(old self) and every r in 0..@height {
        every c in 0..stride {
          before = (old self).words[r * stride + c]
          is_done = top <= r and span.first <= c <= span.last and (r < y or (r == y and c < column))
          @words[r * stride + c]
            == if is_done { painted(before, span.mask(c), kept, raised) } else { before }
        }
      }

      at = y * stride + column
      @words[at] = painted(@words[at], span.mask(column), kept, raised)
    }
  }
}

fn painted(word: u64, mask: u64, kept: u64, raised: u64) -> u64 {
  claim every k in 0..64 {
    has_dot(result, k)
      == if has_dot(mask, k) {
        (has_dot(word, k) and has_dot(kept, k)) or has_dot(raised, k)
      } else {
        has_dot(word, k)
      }
  }

  (word & (kept | ~mask)) | (raised & mask)
}

pub fn Grid.is_blank(self, rect: Rect) -> Bool {
  claim if result {
    every y in 0..@height {
      every x in 0..@width { not (rect.has(x, y) and @has(x, y)) }
    }
  }

  span = Span.across(@width, rect) else return true
  for y in max(rect.top, 0)..min(rect.bottom, @height) {
    for column in span.first..span.last + 1 {
      if @words[y * words_per_row(@width) + column] & span.mask(column) != 0 { return false }
    }
  }

  true
}

pub fn Grid.count(self, rect: Rect) -> Int {
  span = Span.across(@width, rect) else return 0
  var total = 0
  for y in max(rect.top, 0)..min(rect.bottom, @height) {
    for column in span.first..span.last + 1 {
      total += (@words[y * words_per_row(@width) + column] & span.mask(column)).count_ones()
    }
  }

  total
}

// Returns the raised dots of a small rectangle, in reading order.
pub fn Grid.raised_in(self, rect: Rect) -> List<Dot> {
  var found = List<Dot>()
  for y in max(rect.top, 0)..min(rect.bottom, @height) {
    for x in max(rect.left, 0)..min(rect.right, @width) {
      if @is_raised(x, y) { found.push(Dot { x, y }) }
    }
  }

  found
}

// The words of a row that a rectangle reaches, and the dots that it covers in the first and last.
data Span { first: Size, last: Size, first_mask: u64, last_mask: u64 }

inline fn Span.across(width: Side, rect: Rect) -> Span? {
  claim (result is none) == (max(rect.left, 0) >= min(rect.right, width))
  claim if result is some(span) {
    span.last < words_per_row(width) and every x in 0..64 * words_per_row(width) {
      (span.first <= x / 64 <= span.last and has_dot(span.mask(x / 64), x % 64))
        == (rect.left <= x < min(rect.right, width))
    }
  }

  left = max(rect.left, 0)
  right = min(rect.right, width)
  if left >= right { return none }

  last = (right - 1) / 64
  Span {
    first: left / 64,
    last,
    first_mask: all_dots >> (left % 64),
    last_mask: leading_dots(right - last * 64),
  }
}

inline fn Span.mask(self, column: Int) -> u64 {
  from_left = if column == @first { @first_mask } else { all_dots }
  if column == @last { from_left & @last_mask } else { from_left }
}

// Returns a word whose leftmost `count` dots are raised.
fn leading_dots(count: Int) -> u64 {
  require 1 <= count <= 64

  all_dots <<% (64 - count)
}

// A packed row has eight dots to a byte, with the leftmost in the highest bit.
pub fn packed_row_size(width: Side) -> Int { (width + 7) / 8 }

pub fn Grid.pack_row(self, y: Int, edit output: List<u8>) {
  require 0 <= y < @height

  end = output.size + packed_row_size(@width)
  for word in @words.chunk(y, words_per_row(@width)) { output.put_be64(word) }
  output.truncate(end)
}

pub fn Grid.matches(self, other: Grid) -> Bool { @width == other.width and @height == other.height }

// Raises each dot that's raised in `other`.
pub fn Grid.add(edit self, other: Grid) {
  require @matches(other)
  claim @matches(old self)
  claim every y in 0..@height {
    every x in 0..@width {
      @is_raised(x, y) == ((old self).is_raised(x, y) or other.is_raised(x, y))
    }
  }

  add_words(edit @words, other.words)
}

// Flattens each dot that's raised in `other`.
pub fn Grid.subtract(edit self, other: Grid) {
  require @matches(other)
  claim @matches(old self)
  claim every y in 0..@height {
    every x in 0..@width {
      @is_raised(x, y) == ((old self).is_raised(x, y) and not other.is_raised(x, y))
    }
  }

  subtract_words(edit @words, other.words)
}

pub fn Grid.inverted(take self) -> Grid {
  for edit word in @words { word = ~word }
  @clear_padding()
  self
}

fn Grid.clear_padding(edit self) {
  stride = words_per_row(@width)
  mask = leading_dots(@width - (stride - 1) * 64)
  for y in 0..@height { @words[(y + 1) * stride - 1] &= mask }
}

// A dot may spread only as far as the next word.
pub type Reach = Int where 0 <= it < 64

// Returns the dots that are at most `reach` columns and `reach` rows from a raised one.
pub fn Grid.spread(self, reach: Reach) -> Grid {
  stride = words_per_row(@width)
  var wider = Grid(@width, @height), row = List.filled(stride, u64(0))

  // With a blank word at each end, every word of a row has two neighbors.
  var padded = List.filled(stride + 2, u64(0))
  for y in 0..@height {
    padded[1..stride + 1].copy_from(@words.chunk(y, stride))
    spread_row(padded, reach, edit row)
    for near in max(y - reach, 0)..min(y + reach + 1, @height) {
      add_words(edit wider.words[near * stride..(near + 1) * stride], row)
    }
  }

  wider.clear_padding()
  wider
}

simd fn spread_row(padded: [u64], reach: Reach, edit row: [u64]) {
  require padded.size == row.size + 2

  row.copy_from(padded[1..row.size + 1])
  for shift in 1..reach + 1 {
    for at in 0..row.size {
      moved_right = (padded[at + 1] >> shift) | (padded[at] <<% (64 - shift))
      moved_left = (padded[at + 1] <<% shift) | (padded[at + 2] >> (64 - shift))
      row[at] |= moved_right | moved_left
    }
  }
}

simd fn add_words(edit words: [u64], others: [u64]) {
  require words.size == others.size

  for at in 0..words.size { words[at] |= others[at] }
}

simd fn subtract_words(edit words: [u64], others: [u64]) {
  require words.size == others.size

  for at in 0..words.size { words[at] &= ~others[at] }
}
