// Where a fingertip can go on the page.
import ./grid { Grid }
import ./touch

// Returns the dots that are beyond a fingertip's reach of all these. Given obstacles, those are the
// spots where it can rest. Given such spots, they're the dots that it never covers.
pub fn out_of_reach(dots: Grid) -> Grid {
  claim is_far_side(result, dots)

  dots.spread(touch.fingertip_reach).inverted()
}

// Returns the dots that a fingertip can cover without touching any of these.
pub fn clear_of(obstacles: Grid) -> Grid {
  claim result.matches(obstacles) and every y in 0..obstacles.height {
    every x in 0..obstacles.width { not (result.has(x, y) and obstacles.has(x, y)) }
  }

  spots = out_of_reach(obstacles)
  proof obstacles_are_out_of_reach(obstacles, spots)
  spots.spread(touch.fingertip_reach)
}

// Whether `far` has just the dots that are beyond a fingertip's reach of `dots`.
spec fn is_far_side(far: Grid, dots: Grid) -> Bool {
  far.matches(dots) and every y in 0..dots.height {
    every x in 0..dots.width {
      far.has(x, y) == not dots.is_near(x, y, touch.fingertip_reach)
    }
  }
}

proof fn obstacles_are_out_of_reach(obstacles: Grid, spots: Grid) {
  require is_far_side(spots, obstacles)
  claim obstacles.keeps_away_from(spots, touch.fingertip_reach)

  prove every y in 0..spots.height {
    every x in 0..spots.width {
      if obstacles.has(x, y) { not spots.is_near(x, y, touch.fingertip_reach) }
    }
  } by {
    grid.raised_dot_is_near(obstacles, x, y, touch.fingertip_reach)
  }
}
