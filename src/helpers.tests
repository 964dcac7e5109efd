// What the tests of several modules share.
import ./grid { Dot, Grid }

// Makes a grid from rows of text, in which # is a raised dot.
pub fn grid_of(picture: Str) -> Grid {
  rows = picture.lines()
  var dots = Grid(rows[0].size, rows.size)
  for y, row in rows {
    for x, mark in row.bytes {
      if mark == '#' { dots.raise(Dot { x, y }) }
    }
  }

  dots
}

pub fn picture_of(dots: Grid) -> Text {
  List
    .filled_by(dots.height, y => {
      var row = ""
      for x in 0..dots.width {
        row.push(if dots.is_raised(x, y) { '#' } else { '.' })
      }

      row
    })
    .join("\n")
}
