// A page of dots, one bit each, which is worked on 64 dots at a time.

// The embosser's header has 16 bits for each side of the page.
pub const max_side = 65_535

pub type Side = Int where 1 <= it <= max_side

// x counts from the left, and y from the top.
pub data Dot { x: Int, y: Int }

pub fn Dot.plus(self, move: Dot) -> Dot { Dot { x: @x + move.x, y: @y + move.y } }

// It includes its left and top edges, and not its right and bottom ones.
pub data Rect { left: Int, top: Int, right: Int, bottom: Int }

pub fn Rect.at(corner: Dot, width: Int, height: Int) -> Rect {
  Rect { left: corner.x, top: corner.y, right: corner.x + width, bottom: corner.y + height }
}

// Returns the smallest one that has all these dots.
pub fn Rect.around(dots: [Dot]) -> Rect {
  require not dots.is_empty()

  var rect = Rect.at(dots[0], 1, 1)
  for dot in dots {
    rect = Rect {
      left: min(rect.left, dot.x),
      top: min(rect.top, dot.y),
      right: max(rect.right, dot.x + 1),
      bottom: max(rect.bottom, dot.y + 1),
    }
  }

  rect
}

pub spec fn Rect.has(self, x: Int, y: Int) -> Bool { @left <= x < @right and @top <= y < @bottom }

pub fn Rect.overlaps(self, other: Rect) -> Bool {
  max(@left, other.left) < min(@right, other.right)
    and max(@top, other.top) < min(@bottom, other.bottom)
}

pub fn Rect.grown(self, by: Int) -> Rect {
  Rect { left: @left - by, top: @top - by, right: @right + by, bottom: @bottom + by }
}

pub fn Rect.widened(self, by: Int) -> Rect { Rect { ..self, left: @left - by, right: @right + by } }

// Each row starts a new word, with its leftmost dot in the highest bit. The bits that are left over
// at the end of a row are always 0.
pub type Grid { pub readonly width: Side, pub readonly height: Side, words: List<u64> }
  where words.size == words_per_row(width) * height
  claim every y in 0..@height {
    @words[y * words_per_row(@width) + words_per_row(@width) - 1] & padding(@width) == 0
  }

const all_dots = u64.max_value()

fn words_per_row(width: Side) -> Int { (width + 63) / 64 }

// Returns the bits that are left over in the last word of a row.
fn padding(width: Side) -> u64 {
  claim every k in 0..64 {
    has_dot(result, k) == (64 * (words_per_row(width) - 1) + k >= width)
  }

  ~leading_dots(width - (words_per_row(width) - 1) * 64)
}

pub fn Grid.new(width: Side, height: Side) -> Grid {
  claim result.width == width and result.height == height
  claim every y in 0..height {
    every x in 0..width { not result.has(x, y) }
  }

  Grid { width, height, words: List.filled(words_per_row(width) * height, u64(0)) }
}

pub fn Grid.contains(self, rect: Rect) -> Bool {
  0 <= rect.left and rect.right <= @width and 0 <= rect.top and rect.bottom <= @height
}

pub fn Grid.is_raised(self, x: Int, y: Int) -> Bool {
  require 0 <= x < @width, 0 <= y < @height

  @words[y * words_per_row(@width) + x / 64] & (u64(1) << (63 - x % 64)) != 0
}

// Like `is_raised`, for any place on the page or off it.
pub spec fn Grid.has(self, x: Int, y: Int) -> Bool {
  0 <= x < @width and 0 <= y < @height and @is_raised(x, y)
}

// Whether a word has dot k, counting from its left.
spec fn has_dot(word: u64, k: Int) -> Bool { has_bit(word, 63 - k) }

proof fn padding_is_blank(dots: Grid, y: Int) {
  require 0 <= y < dots.height
  claim every x in 0..64 * words_per_row(dots.width) {
    has_dot(dots.words[y * words_per_row(dots.width) + x / 64], x % 64) == dots.has(x, y)
  }

  last = dots.words[y * words_per_row(dots.width) + words_per_row(dots.width) - 1]
  prove last & padding(dots.width) == 0
}

pub fn Grid.raise(edit self, dot: Dot) {
  require 0 <= dot.x < @width, 0 <= dot.y < @height
  claim @matches(old self)
  claim every y in 0..@height {
    every x in 0..@width {
      @is_raised(x, y) == ((old self).is_raised(x, y) or Dot { x, y } == dot)
    }
  }

  @words[dot.y * words_per_row(@width) + dot.x / 64] |= u64(1) << (63 - dot.x % 64)
}

// Raises the dots of `rect` that are set in `pattern`, which repeats every 64 dots from the page's
// left edge. Like the others that take one, it ignores the part of `rect` that's off the page.
pub fn Grid.fill(edit self, rect: Rect, pattern: u64 = all_dots) {
  claim @matches(old self)
  claim every y in 0..@height {
    every x in 0..@width {
      @has(x, y) == ((old self).has(x, y) or (rect.has(x, y) and has_dot(pattern, x % 64)))
    }
  }

  @paint(rect, all_dots, pattern)
}

pub fn Grid.clear(edit self, rect: Rect) {
  claim @matches(old self)
  claim every y in 0..@height {
    every x in 0..@width { @has(x, y) == ((old self).has(x, y) and not rect.has(x, y)) }
  }

  @paint(rect, 0, 0)
}

// Within `rect`, flattens the dots that aren't in `kept`, and then raises those in `raised`.
inline fn Grid.paint(edit self, rect: Rect, kept: u64, raised: u64) {
  claim @matches(old self)
  claim every y in 0..@height {
    every x in 0..@width {
      was_raised = (old self).has(x, y)
      @has(x, y)
        == if rect.has(x, y) {
          (was_raised and has_dot(kept, x % 64)) or has_dot(raised, x % 64)
        } else {
          was_raised
        }
    }
  }

  span = Span.across(@width, rect) else return
  stride = words_per_row(@width)
  top = max(rect.top, 0)
  for y in top..min(rect.bottom, @height) {
    for column in span.first..span.last + 1 {
      invariant @matches(old self) and every r in 0..@height {
        every c in 0..stride {
          before = (old self).words[r * stride + c]
          is_done = top <= r and span.first <= c <= span.last and (r < y or (r == y and c < column))
          @words[r * stride + c]
            == if is_done { painted(before, span.mask(c), kept, raised) } else { before }
        }
      }

      at = y * stride + column
      @words[at] = painted(@words[at], span.mask(column), kept, raised)
    }
  }
}

fn painted(word: u64, mask: u64, kept: u64, raised: u64) -> u64 {
  claim every spare: u64 {
    if word & spare == 0 and mask & spare == 0 { result & spare == 0 }
  }

  claim every k in 0..64 {
    has_dot(result, k)
      == if has_dot(mask, k) {
        (has_dot(word, k) and has_dot(kept, k)) or has_dot(raised, k)
      } else {
        has_dot(word, k)
      }
  }

  (word & (kept | ~mask)) | (raised & mask)
}

pub fn Grid.is_blank(self, rect: Rect) -> Bool {
  claim result == every y in 0..@height {
    every x in 0..@width { not (rect.has(x, y) and @has(x, y)) }
  }

  span = Span.across(@width, rect) else return true

  // Most rectangles are within one word's width, so the rows are the inner loop.
  for column in span.first..span.last + 1 {
    invariant every y in max(rect.top, 0)..min(rect.bottom, @height) {
      every done in span.first..column {
        @words[y * words_per_row(@width) + done] & span.mask(done) == 0
      }
    }

    mask = span.mask(column)
    for y in max(rect.top, 0)..min(rect.bottom, @height) {
      found = @words[y * words_per_row(@width) + column] & mask
      if found != 0 {
        spec k = Int(found.leading_zeros())
        prove 0 <= k < 64 and has_dot(found, k)
        prove rect.has(64 * column + k, y) and @has(64 * column + k, y)
        return false
      }
    }
  }

  true
}

// Counts the raised dots of `rect` that are set in `pattern`, which is laid as `fill` lays it.
pub fn Grid.count(self, rect: Rect, pattern: u64 = all_dots) -> Int {
  span = Span.across(@width, rect) else return 0
  var total = 0
  for y in max(rect.top, 0)..min(rect.bottom, @height) {
    for column in span.first..span.last + 1 {
      total += (@words[y * words_per_row(@width) + column]
        & span.mask(column)
        & pattern).count_ones()
    }
  }

  total
}

// Returns the raised dots of a small rectangle, in reading order.
pub fn Grid.raised_in(self, rect: Rect) -> List<Dot> {
  var found = List<Dot>()
  for y in max(rect.top, 0)..min(rect.bottom, @height) {
    for x in max(rect.left, 0)..min(rect.right, @width) {
      if @is_raised(x, y) { found.push(Dot { x, y }) }
    }
  }

  found
}

// The words of a row that a rectangle reaches, and the dots that it covers in the first and last.
data Span { first: Size, last: Size, first_mask: u64, last_mask: u64 }

inline fn Span.across(width: Side, rect: Rect) -> Span? {
  claim (result is none) == (max(rect.left, 0) >= min(rect.right, width))
  claim if result is some(span) {
    span.last < words_per_row(width) and every x in 0..64 * words_per_row(width) {
      (span.first <= x / 64 <= span.last and has_dot(span.mask(x / 64), x % 64))
        == (rect.left <= x < min(rect.right, width))
    }
  }

  claim if result is some(span) and span.last == words_per_row(width) - 1 {
    span.mask(span.last) & padding(width) == 0
  }

  left = max(rect.left, 0)
  right = min(rect.right, width)
  if left >= right { return none }

  last = (right - 1) / 64
  Span {
    first: left / 64,
    last,
    first_mask: all_dots >> (left % 64),
    last_mask: leading_dots(right - last * 64),
  }
}

inline fn Span.mask(self, column: Int) -> u64 {
  from_left = if column == @first { @first_mask } else { all_dots }
  if column == @last { from_left & @last_mask } else { from_left }
}

// Returns a word whose leftmost `count` dots are raised.
fn leading_dots(count: Int) -> u64 {
  require 1 <= count <= 64

  all_dots <<% (64 - count)
}

// A packed row has eight dots to a byte, with the leftmost in the highest bit.
pub fn packed_row_size(width: Side) -> Int { (width + 7) / 8 }

// Whether dot x is raised in the packed row that starts at this byte.
pub spec fn is_packed_dot(bytes: [u8], start: Int, x: Int) -> Bool {
  0 <= start + x / 8 < bytes.size and has_bit(bytes[start + x / 8], 7 - x % 8)
}

pub fn Grid.pack_row(self, y: Int, edit output: List<u8>) {
  require 0 <= y < @height
  claim output.size == old output.size + packed_row_size(@width) and output.starts_with(old output)
  claim every x in 0..8 * packed_row_size(@width) {
    is_packed_dot(output, old output.size, x) == @has(x, y)
  }

  end = output.size + packed_row_size(@width)
  row = @words.chunk(y, words_per_row(@width))
  for at, word in row {
    invariant output.size == old output.size + 8 * at and output.starts_with(old output)
    invariant every x in 0..64 * at { is_packed_dot(output, old output.size, x) == row_has(row, x) }

    pack_word(word, edit output)
  }

  proof padding_is_blank(self, y)
  output.truncate(end)
}

inline fn pack_word(word: u64, edit output: List<u8>) {
  claim output.size == old output.size + 8 and output.starts_with(old output)
  claim every k in 0..64 {
    is_packed_dot(output, old output.size, k) == has_dot(word, k)
  }

  output.put_be64(word)
}

pub fn Grid.matches(self, other: Grid) -> Bool { @width == other.width and @height == other.height }

// Whether it's the same size as `other`, and has all of its dots.
pub spec fn Grid.includes(self, other: Grid) -> Bool {
  @matches(other) and every y in 0..@height {
    every x in 0..@width {
      if other.has(x, y) { @has(x, y) }
    }
  }
}

// Raises each dot that's raised in `other`.
pub fn Grid.add(edit self, other: Grid) {
  require @matches(other)
  claim @matches(old self)
  claim every y in 0..@height {
    every x in 0..@width {
      @is_raised(x, y) == ((old self).is_raised(x, y) or other.is_raised(x, y))
    }
  }

  add_words(edit @words, other.words)
}

// Flattens each dot that's raised in `other`.
pub fn Grid.subtract(edit self, other: Grid) {
  require @matches(other)
  claim @matches(old self)
  claim every y in 0..@height {
    every x in 0..@width {
      @is_raised(x, y) == ((old self).is_raised(x, y) and not other.is_raised(x, y))
    }
  }

  subtract_words(edit @words, other.words)
}

pub fn Grid.inverted(take self) -> Grid {
  claim result.matches(old self)
  claim every y in 0..result.height {
    every x in 0..result.width { result.has(x, y) == not (old self).has(x, y) }
  }

  Grid { width, height, words } = take self
  var flipped = words
  for edit word in flipped { word = ~word }
  Grid.cropped(width, height, flipped)
}

// Makes a grid from words that may have dots beyond the end of a row.
fn Grid.cropped(width: Side, height: Side, take words: List<u64>) -> Grid {
  require words.size == words_per_row(width) * height
  claim result.width == width and result.height == height
  claim every y in 0..height {
    every x in 0..width {
      result.has(x, y) == has_dot((old words)[y * words_per_row(width) + x / 64], x % 64)
    }
  }

  stride = words_per_row(width)
  for y in 0..height { words[y * stride + stride - 1] &= ~padding(width) }

  Grid { width, height, words }
}

// A dot may spread only as far as the next word.
pub type Reach = Int where 0 <= it < 64

// Whether a raised dot is at most `reach` columns and `reach` rows from this place.
pub spec fn Grid.is_near(self, x: Int, y: Int, reach: Int) -> Bool {
  any row in y - reach..y + reach + 1 { @is_near_in_row(x, row, reach) }
}

pub spec fn Grid.is_near_in_row(self, x: Int, y: Int, reach: Int) -> Bool {
  any column in x - reach..x + reach + 1 { @has(column, y) }
}

pub proof fn raised_dot_is_near(dots: Grid, x: Int, y: Int, reach: Int) {
  require dots.has(x, y)
  claim every row in y - reach..y + reach + 1 {
    every column in x - reach..x + reach + 1 { dots.is_near(column, row, reach) }
  }
}

pub spec fn Grid.keeps_away_from(self, other: Grid, reach: Int) -> Bool {
  every y in 0..@height {
    every x in 0..@width { not (@has(x, y) and other.is_near(x, y, reach)) }
  }
}

// Returns the dots that are at most `reach` columns and `reach` rows from a raised one.
pub fn Grid.spread(self, reach: Reach) -> Grid {
  claim result.matches(self)
  claim every y in 0..@height {
    every x in 0..@width { result.has(x, y) == @is_near(x, y, reach) }
  }

  stride = words_per_row(@width)
  var wider = List.filled(@words.size, u64(0)), row = List.filled(stride, u64(0))

  // With a blank word at each end, every word of a row has two neighbors.
  var padded = List.filled(stride + 2, u64(0))
  for y in 0..@height {
    invariant padded[0] == 0 and padded[stride + 1] == 0
    invariant every r in 0..@height {
      every x in 0..@width {
        has_dot(wider[r * stride + x / 64], x % 64)
          == any from in r - reach..min(r + reach + 1, y) { @is_near_in_row(x, from, reach) }
      }
    }

    padded[1..stride + 1].copy_from(@words.chunk(y, stride))
    proof padding_is_blank(self, y)

    // Nothing spreads in from beyond either end of the row.
    prove every x in -64..64 * stride + 64 { row_has(padded, x + 64) == @has(x, y) }
    spread_row(padded, reach, edit row)
    prove every x in 0..@width { has_dot(row[x / 64], x % 64) == @is_near_in_row(x, y, reach) }
    add_to_rows(edit wider, @height, max(y - reach, 0), min(y + reach + 1, @height), row)
  }

  Grid.cropped(@width, @height, wider)
}

// Raises the dots of `row` in each of a page's rows from `top` up to `bottom`.
fn add_to_rows(edit words: [u64], height: Side, top: Size, bottom: Size, row: [u64]) {
  require words.size == row.size * height, bottom <= height
  claim every y in 0..height {
    every at in 0..row.size {
      before = (old words)[y * row.size + at]
      words[y * row.size + at] == if top <= y < bottom { before | row[at] } else { before }
    }
  }

  for y in top..bottom {
    invariant every r in 0..height {
      every at in 0..row.size {
        before = (old words)[r * row.size + at]
        words[r * row.size + at] == if top <= r < y { before | row[at] } else { before }
      }
    }

    add_words(edit words[y * row.size..(y + 1) * row.size], row)
  }
}

spec fn row_has(row: [u64], x: Int) -> Bool {
  0 <= x < 64 * row.size and has_dot(row[x / 64], x % 64)
}

spec fn is_spread(padded: [u64], reach: Int, at: Int, word: u64) -> Bool {
  every k in 0..64 {
    x = 64 * at + k
    has_dot(word, k) == any column in x - reach..x + reach + 1 { row_has(padded, column + 64) }
  }
}

simd fn spread_row(padded: [u64], reach: Reach, edit row: [u64]) {
  require padded.size == row.size + 2
  claim every at in 0..row.size { is_spread(padded, reach, at, row[at]) }

  row.copy_from(padded[1..row.size + 1])
  for shift in 1..reach + 1 {
    invariant every i in 0..row.size { is_spread(padded, shift - 1, i, row[i]) }

    for at in 0..row.size { row[at] |= shifted_both_ways(padded, at, shift) }
  }
}

// Returns the dots of a word that are just `shift` from a raised one.
inline fn shifted_both_ways(padded: [u64], at: Size, shift: Int) -> u64 {
  require at + 2 < padded.size, 1 <= shift < 64
  claim every k in 0..64 {
    x = 64 * at + k + 64
    has_dot(result, k) == (row_has(padded, x - shift) or row_has(padded, x + shift))
  }

  moved_right = (padded[at + 1] >> shift) | (padded[at] <<% (64 - shift))
  moved_left = (padded[at + 1] <<% shift) | (padded[at + 2] >> (64 - shift))
  prove every k in 0..64 {
    has_dot(moved_right, k)
      == if k >= shift {
        has_dot(padded[at + 1], k - shift)
      } else {
        has_dot(padded[at], k - shift + 64)
      }
  }

  prove every k in 0..64 {
    has_dot(moved_left, k)
      == if k + shift < 64 {
        has_dot(padded[at + 1], k + shift)
      } else {
        has_dot(padded[at + 2], k + shift - 64)
      }
  }

  moved_right | moved_left
}

simd fn add_words(edit words: [u64], others: [u64]) {
  require words.size == others.size
  claim every at in 0..words.size { words[at] == (old words)[at] | others[at] }

  for at in 0..words.size { words[at] |= others[at] }
}

simd fn subtract_words(edit words: [u64], others: [u64]) {
  require words.size == others.size

  for at in 0..words.size { words[at] &= ~others[at] }
}
