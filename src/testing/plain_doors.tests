// The plain version of a door in a random plan. It measures the page a dot at a time, and shares
// nothing with the program's doors.
import ./helpers { range }
import ./samples { Dots, Spot, rounded }

// It goes `steps` columns from its first post if it's closer to level, and otherwise that many
// rows. Its slope is `rise` in `run`.
pub data Door { line: Int, post: Spot, steps: Int, is_across: Bool, run: Int, rise: Int }

// Returns where a dot is from the door: how many steps along, and how far behind its line.
pub fn Door.view(self, x: Int, y: Int) -> (Int, Int) {
  (step, behind) = if @is_across { (x - @post.x, y - @post.y) } else { (y - @post.y, x - @post.x) }
  (step, behind - rounded(step * @rise, @run))
}

// The reverse of `view`.
pub fn Door.spot(self, step: Int, behind: Int) -> Spot {
  y = behind + rounded(step * @rise, @run)
  if @is_across {
    Spot { x: @post.x + step, y: @post.y + y }
  } else {
    Spot { x: @post.x + y, y: @post.y + step }
  }
}

// Whether a dot is between the door's posts, and at most so far behind its line.
pub fn Door.spans(self, x: Int, y: Int, depth: Int) -> Bool {
  (step, behind) = @view(x, y)
  0 < step < @steps and behind.abs() <= depth
}

// How far from its line a door takes any wall for its own.
pub fn Door.tolerance(self) -> Int {
  if @rise == 0 { 0 } else { 2 }
}

// Whether any of these dots is at this step of the door, up to so far ahead of its line or behind.
pub fn Door.meets(self, step: Int, depth: Int, dots: Dots) -> Bool {
  range(-depth, depth).any(behind => dots.has_spot(@spot(step, behind)))
}

pub fn Door.is_crossed_by(self, routes: Dots) -> Bool {
  range(0, @steps).any(step => @meets(step, @tolerance(), routes))
}

// Whether a slanted door may leave this dot, as one of a partition or as past one that's at a post.
pub fn Door.may_spare(self, x: Int, y: Int, partitions: Dots) -> Bool {
  step = @view(x, y).0
  is_by_post = min(step, @steps - step) <= 2
  @rise != 0 and (partitions.has(x, y) or (is_by_post and partitions.is_near(x, y, 4)))
}

// A route's margins take up to seven dots from a post on, and one more for each that a face is
// behind.
pub fn Door.may_widen_to(self, x: Int, y: Int) -> Bool {
  (step, behind) = @view(x, y)
  reach = 7 + if @rise == 0 { behind.abs() } else { 0 }
  behind.abs() <= 2 and -reach < step < @steps + reach
}

// Returns how far behind its line the nearest dot is that passes the test, at this step.
fn Door.nearest(self, step: Int, is_wanted: fn(Spot) -> Bool) -> Int? {
  range(-@tolerance(), @tolerance())
    .filter(behind => is_wanted(@spot(step, behind)))
    .min_by(behind => behind.abs())
}

// Returns those of these dots that are within four of its line, or of the one that's `own` behind.
pub fn Door.barriers(self, step: Int, own: Int, dots: Dots) -> List<Spot> {
  range(min(own, 0) - 4, max(own, 0) + 4)
    .map(behind => @spot(step, behind))
    .filter(spot => dots.has_spot(spot))
}

pub fn Door.own_wall(self, step: Int, walls: Dots) -> Int {
  @nearest(step, spot => walls.has_spot(spot)) else 0
}

pub fn Door.own_opening(self, step: Int, walls: Dots, dots: Dots) -> Int? {
  @nearest(step, spot => walls.has_spot(spot) and not dots.has_spot(spot))
}

// Returns how far along the door the nearest and furthest corners of a dot's square are, from the
// middle of another dot.
fn Door.span_from(self, start: Spot, spot: Spot) -> (Int, Int) {
  (across, down) = if @is_across { (@run, @rise) } else { (@rise, @run) }
  corners = [(-1, -1), (-1, 1), (1, -1), (1, 1)]
    .map(((x, y)) => {
      (2 * (spot.x - start.x) + x) * across + (2 * (spot.y - start.y) + y) * down
    })
    .sorted()
  (corners[0], corners[3])
}

// Whether the line at right angles to it, through its dot at this step, goes through a barrier of
// any step, or touches one on each side. One that's beside an opened dot of another face doesn't
// count if the line meets that too, or if it's within two dots of the door's line.
pub fn Door.faces(self, step: Int, walls: Dots, dots: Dots) -> Bool {
  owns = Map.of(range(step - 10, step + 10), near => {
    (near, @own_opening(near, walls, dots) else @own_wall(near, walls))
  })

  start = @spot(step, owns[step])
  var spans = List<(Int, Int)>()
  barriers = range(step - 9, step + 9).flat_map(near => {
    @barriers(near, owns[near], dots)
      + @barriers(near, owns[if 0 < near < @steps { near } else { step }], dots)
  })

  for spot in barriers {
    around = range(0, 8).map(at => Spot { x: spot.x + at % 3 - 1, y: spot.y + at / 3 - 1 })
    is_excused = around.any(beside => {
      (first, last) = @span_from(start, beside)
      (near, behind) = @view(beside.x, beside.y)
      walls.has_spot(beside)
        and not dots.has_spot(beside)
        and behind != owns[near]
        and (first <= 0 <= last or @view(spot.x, spot.y).1.abs() <= 2)
    })

    if not is_excused { spans.push(@span_from(start, spot)) }
  }

  spans.any(((first, last)) => first < 0 <= last)
    and spans.any(((first, last)) => first <= 0 < last)
}

// Whether one face of its wall is left on both sides of this step. A face that was opened there may
// go on a dot nearer or further.
pub fn Door.is_slit(self, step: Int, walls: Dots, left: Dots) -> Bool {
  range(-2, 2).any(behind => {
    slack = Int(walls.has_spot(@spot(step, behind)))
    [step - 1, step + 1].all(
      side => range(behind - slack, behind + slack).any(near => left.has_spot(@spot(side, near)))
    )
  })
}
