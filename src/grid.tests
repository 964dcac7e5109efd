import ./testing/helpers { grid_of, picture_of }

// These reach across three words, and past each edge of the page.
type Width = Int where 1 <= it <= 140
type Column = Int where -3 <= it <= 143
type Row = Int where -2 <= it <= 7
data Area { left: Column, top: Row, right: Column, bottom: Row }
type Step = fill(Area, u64) | clear(Area) | look(Area, u64)
type Steps = List<Step> where it.size <= 12

fn Area.rect(self) -> Rect {
  Rect { left: @left, top: @top, right: @right, bottom: @bottom }
}

fn Area.covers(self, x: Int, y: Int) -> Bool { @left <= x < @right and @top <= y < @bottom }

test "a grid agrees with a plain set of dots" (width: Width, steps: Steps) {
  var dots = Grid(width, 5), model = Set<(Int, Int)>()
  for step in steps {
    match step {
      :fill(area, pattern) => {
        dots.fill(area.rect(), pattern)
        for y in 0..5 {
          for x in 0..width {
            if area.covers(x, y) and pattern.rotate_left(x % 64) >> 63 == 1 { model.add((x, y)) }
          }
        }
      }
      :clear(area) => {
        dots.clear(area.rect())
        model.retain(((x, y)) => not area.covers(x, y))
      }
      :look(area, pattern) => {
        raised = model.count(((x, y)) => area.covers(x, y))
        expect dots.count(area.rect()) == raised and dots.is_blank(area.rect()) == (raised == 0)
        expect dots.count(area.rect(), pattern)
          == model.count(((x, y)) => area.covers(x, y) and pattern.rotate_left(x % 64) >> 63 == 1)
        expect dots.raised_in(area.rect()).map(dot => (dot.y, dot.x))
          == model.filter(((x, y)) => area.covers(x, y)).map(((x, y)) => (y, x)).sorted()
      }
    }
  }

  var expected = Grid(width, 5)
  for (x, y) in model { expected.raise(Dot { x, y }) }
  expect dots == expected
}

test "a rectangle is cut off at the page's edge" {
  var dots = grid_of("#...\n....\n....")
  dots.fill(Rect.at(Dot { x: 3, y: 2 }, 1, 1).grown(1))
  expect picture_of(dots) == "#...\n..##\n..##"
}

type Scatter = List<(u8, u8)> where it.size <= 12

fn scattered(width: Side, pairs: Scatter) -> Grid {
  var dots = Grid(width, 7)
  for (x, y) in pairs { dots.raise(Dot { x: Int(x) % width, y: y % 7 }) }
  dots
}

fn grid_where(width: Side, is_raised: fn(Int, Int) -> Bool) -> Grid {
  var dots = Grid(width, 7)
  for y in 0..7 {
    for x in 0..width {
      if is_raised(x, y) { dots.raise(Dot { x, y }) }
    }
  }

  dots
}

test "spreading agrees with a plain version" (width: Width, pairs: Scatter, far: Reach) {
  reach = each(1, 2, far)
  expect scattered(width, pairs).spread(reach) == grid_where(width, (x, y) => {
    pairs.any(((a, b)) => (Int(a) % width - x).abs() <= reach and (Int(b) % 7 - y).abs() <= reach)
  })
}

test "a dot spreads across the edge of a word, and not into the next row" {
  x = each(0, 62, 63, 64, 65, 127)
  var expected = Grid(128, 7)
  expected.fill(Rect.at(Dot { x, y: 3 }, 1, 1).grown(2))
  expect scattered(128, [(u8(x), 3)]).spread(2) == expected
}

test "whole grids combine dot by dot" (width: Width, first: Scatter, second: Scatter) {
  a = scattered(width, first)
  b = scattered(width, second).spread(1)
  var sum = copy a, difference = copy a
  sum.add(b)
  difference.subtract(b)
  expect sum == grid_where(width, (x, y) => a.is_raised(x, y) or b.is_raised(x, y))
  expect difference == grid_where(width, (x, y) => a.is_raised(x, y) and not b.is_raised(x, y))
  expect a.inverted() == grid_where(width, (x, y) => not a.is_raised(x, y))
}
