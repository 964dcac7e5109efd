// What the tests of several modules share.
import ../drawing { Drawing, draw }
import ../grid { Dot, Grid }
import ../parser
import ../plan { Plan }
import ../report
import ../textures { Options, Texture }

// Reads a plan at one dot to a unit. Its features are from line 3 on.
pub fn plan_of(width: Int, height: Int, features: Str) -> Plan {
  parser.parse("page {width} {height}\nextent {width - 2} {height - 2}\n{features}")
}

// Draws such a plan.
pub fn drawn(width: Int, height: Int, features: Str) -> Drawing {
  draw(plan_of(width, height, features))
}

// Draws a whole plan, at any scale.
pub fn draw_text(text: Str) -> Drawing { draw(parser.parse(text)) }

// Returns a rectangle's corners, as a plan has them.
pub fn box(left: Int, top: Int, right: Int, bottom: Int) -> Text {
  "{left},{top} {right},{top} {right},{bottom} {left},{bottom}"
}

pub fn problems_in(drawing: Drawing) -> List<(Text, report.Problem)> {
  drawing.findings.map(finding => (finding.source.title, finding.problem))
}

pub fn report_of(drawing: Drawing) -> Text {
  report.write(drawing.key, drawing.placements, drawing.findings)
}

// Makes a grid from rows of text, in which # is a raised dot.
pub fn grid_of(picture: Str) -> Grid {
  rows = picture.lines()
  var dots = Grid(rows[0].size, rows.size)
  for y, row in rows {
    for x, byte in row.bytes {
      if byte == '#' { dots.raise(Dot { x, y }) }
    }
  }

  dots
}

pub fn picture_of(dots: Grid) -> Text {
  List
    .filled_by(dots.height, y => {
      var row = ""
      for x in 0..dots.width {
        row.push(if dots.is_raised(x, y) { '#' } else { '.' })
      }

      row
    })
    .join("\n")
}

// Whether a dot of a tile of four by four is raised.
pub table is_in_texture(texture: Texture, x: Int, y: Int) -> Bool {
  :dots     | 1      | 1      => true
  :rows     | 0..=2  | 2      => true
  :columns  | 2      | 0..=2  => true
  :stipple  | 0 or 2 | 0 or 2 => true
  :diagonal | _      | _      => x + y == 3
  _         | _      | _      => false
}

pub fn several_seeds(seed: u32, count: Size) -> List<u32> {
  List.filled_by(count, at => seed +% u32(at) *% 0x9E37_79B9)
}

pub const corner_picture = ["#####", ".####", "..###", "...##", "....#"]

// Returns the picture with the corner mark's dots raised too.
pub fn with_corner(picture: Str) -> Text {
  rows = picture.lines()
  var dots = grid_of(picture)
  for y, row in corner_picture {
    for x, byte in row.bytes {
      if byte == '#' { dots.raise(Dot { x: rows[0].size - 5 + x, y }) }
    }
  }

  picture_of(dots)
}

pub const all_five: Options = [:dots, :rows, :columns, :stipple, :diagonal]
pub const all_but_dots: Options = [:rows, :columns, :stipple, :diagonal]

// Returns each two of so many rooms that touch, with the earlier first.
pub fn pairs_where(count: Int, touch: fn(Int, Int) -> Bool) -> List<(Int, Int)> {
  var pairs = List<(Int, Int)>()
  for a in 0..count {
    for b in a + 1..count {
      if touch(a, b) { pairs.push((a, b)) }
    }
  }

  pairs
}

// Returns the numbers from `first` to `last`, including both.
pub fn range(first: Int, last: Int) -> List<Int> {
  List.filled_by(max(last + 1 - first, 0), at => first + at)
}

// How far a feature is from a dot, at ten units to a dot.
pub type Shift = Int where 0 <= it <= 9
