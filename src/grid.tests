import ./helpers { grid_of, picture_of }

// These reach across three words, and past each edge of the page.
type Width = Int where 1 <= it <= 140
type Column = Int where -3 <= it <= 143
type Row = Int where -2 <= it <= 7
data Area { left: Column, top: Row, right: Column, bottom: Row }
type Step = fill(Area, u64) | clear(Area) | look(Area)
type Steps = List<Step> where it.size <= 12

fn Area.rect(self) -> Rect {
  Rect { left: @left, top: @top, right: @right, bottom: @bottom }
}

fn Area.covers(self, x: Int, y: Int) -> Bool { @left <= x < @right and @top <= y < @bottom }

test "a grid agrees with a plain set of dots" (width: Width, steps: Steps) {
  var dots = Grid(width, 5), model = Set<(Int, Int)>()
  for step in steps {
    match step {
      :fill(area, pattern) => {
        dots.fill(area.rect(), pattern)
        for y in 0..5 {
          for x in 0..width {
            if area.covers(x, y) and pattern.rotate_left(x % 64) >> 63 == 1 { model.add((x, y)) }
          }
        }
      }
      :clear(area) => {
        dots.clear(area.rect())
        model.retain(((x, y)) => not area.covers(x, y))
      }
      :look(area) => expect dots.is_blank(area.rect()) != model.any(((x, y)) => area.covers(x, y))
    }
  }

  var expected = Grid(width, 5)
  for (x, y) in model { expected.raise(Dot { x, y }) }
  expect dots == expected
}

test "a rectangle is cut off at the page's edge" {
  var dots = grid_of("#...\n....\n....")
  dots.fill(Rect.at(Dot { x: 3, y: 2 }, 1, 1).grown(1))
  expect picture_of(dots) == "#...\n..##\n..##"
}
