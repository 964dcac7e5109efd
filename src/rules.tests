// Checks the rules in NOTES.md on whole pages. It draws the random plans of samples.tests, and
// judges the embosser's output a dot at a time.
import ./testing/helpers { range, several_seeds }
import ./testing/outcomes { emboss, standing_walls }
import ./testing/samples {
  Door, Dots, Sample, Spot, path_through, sample, several_samples, square_at,
}

// Whether a dot is between the door's posts, and at most so far behind its line.
fn Door.spans(self, x: Int, y: Int, depth: Int) -> Bool {
  (step, behind) = @view(x, y)
  0 < step < @steps and behind.abs() <= depth
}

// How far from its line a door takes any wall for its own.
fn Door.tolerance(self) -> Int {
  if @rise == 0 { 0 } else { 2 }
}

// Returns the dots of the walls that slant from the door by at least 1 in `slope`, and by more than
// a jog.
fn Sample.walls_across(self, door: Door, slope: Int) -> Dots {
  walls = @rooms.flat_map(room => samples.walls_of(room.corners)).filter(((a, b)) => {
    (x, y) = if door.is_across { (b.x - a.x, b.y - a.y) } else { (b.y - a.y, b.x - a.x) }
    (along, away) = (x * door.run + y * door.rise, y * door.run - x * door.rise)
    away.abs() > door.run + door.rise.abs() and slope * away.abs() >= along.abs()
  })

  @dots_at(walls.flat_map(((a, b)) => path_through([a, b])))
}

// Whether a slanted door may leave this dot, as one of a partition or as past one that's at a post.
fn Door.may_spare(self, x: Int, y: Int, partitions: Dots) -> Bool {
  step = @view(x, y).0
  is_by_post = min(step, @steps - step) <= 2
  @rise != 0 and (partitions.has(x, y) or (is_by_post and partitions.is_near(x, y, 4)))
}

test "no door takes a dot of a partition, except on its own line" (seed: u32) {
  for plan in several_seeds(seed, 5)
      .flat_map(each => [sample(each), samples.furnished_sample(each)]) {
    (walls, standing) = (plan.walls(), standing_walls(plan))
    partitions = plan.doors.map(door => plan.walls_across(door, slope: 1))
    for y in 0..plan.height {
      for x in 0..plan.width {
        if not walls.has(x, y) or standing.has(x, y) { continue }
        expect range(0, plan.doors.size - 1).any(at => {
          plan.doors[at].spans(x, y, if partitions[at].has(x, y) { 0 } else { 2 })
        })
      }
    }
  }
}

test "every wall is whole, except at a door or in a route's margin" (seed: u32) {
  plan = sample(seed)
  page = emboss(plan)
  (walls, routes) = (plan.walls(), plan.route_dots())
  doors = plan.doors.map(door => (door, plan.walls_across(door, slope: 4)))
  for y in 0..plan.height {
    for x in 0..plan.width {
      if not walls.has(x, y) or routes.is_near(x, y, 2) { continue }

      // doors.tests says which of the dots behind a level or upright door it opens.
      is_opened = doors.any(((door, partitions)) => {
        door.spans(x, y, door.tolerance()) and not door.may_spare(x, y, partitions)
      })

      if is_opened {
        expect not page.raised.has(x, y)
      } else if not plan.doors.any(door => door.spans(x, y, 2)) {
        expect page.raised.has(x, y)
      }
    }
  }
}

// Whether any of these dots is at this step of the door, up to so far ahead of its line or behind.
fn Door.meets(self, step: Int, depth: Int, dots: Dots) -> Bool {
  range(-depth, depth).any(behind => dots.has_spot(@spot(step, behind)))
}

// Returns how far behind its line the nearest dot is that passes the test, at this step.
fn Door.nearest(self, step: Int, is_wanted: fn(Spot) -> Bool) -> Int? {
  range(-@tolerance(), @tolerance())
    .filter(behind => is_wanted(@spot(step, behind)))
    .min_by(behind => behind.abs())
}

// Returns those of these dots that are within four of its line, or of the one that's `own` behind.
fn Door.barriers(self, step: Int, own: Int, dots: Dots) -> List<Spot> {
  range(min(own, 0) - 4, max(own, 0) + 4)
    .map(behind => @spot(step, behind))
    .filter(spot => dots.has_spot(spot))
}

fn Door.own_wall(self, step: Int, walls: Dots) -> Int {
  @nearest(step, spot => walls.has_spot(spot)) else 0
}

fn Door.own_opening(self, step: Int, walls: Dots, dots: Dots) -> Int? {
  @nearest(step, spot => walls.has_spot(spot) and not dots.has_spot(spot))
}

// Returns how far along the door the nearest and furthest corners of a dot's square are, from the
// middle of another dot.
fn Door.span_from(self, start: Spot, spot: Spot) -> (Int, Int) {
  (across, down) = if @is_across { (@run, @rise) } else { (@rise, @run) }
  corners = [(-1, -1), (-1, 1), (1, -1), (1, 1)]
    .map(((x, y)) => {
      (2 * (spot.x - start.x) + x) * across + (2 * (spot.y - start.y) + y) * down
    })
    .sorted()
  (corners[0], corners[3])
}

// Whether the line at right angles to it, through its dot at this step, goes through a barrier of
// any step, or touches one on each side. One that's beside an opened dot of another face doesn't
// count if the line meets that too, or if it's within two dots of the door's line.
fn Door.faces(self, step: Int, walls: Dots, dots: Dots) -> Bool {
  owns = Map.of(range(step - 10, step + 10), near => {
    (near, @own_opening(near, walls, dots) else @own_wall(near, walls))
  })

  start = @spot(step, owns[step])
  var spans = List<(Int, Int)>()
  barriers = range(step - 9, step + 9).flat_map(near => {
    @barriers(near, owns[near], dots)
      + @barriers(near, owns[if 0 < near < @steps { near } else { step }], dots)
  })

  for spot in barriers {
    around = range(0, 8).map(at => Spot { x: spot.x + at % 3 - 1, y: spot.y + at / 3 - 1 })
    is_excused = around.any(beside => {
      (first, last) = @span_from(start, beside)
      (near, behind) = @view(beside.x, beside.y)
      walls.has_spot(beside)
        and not dots.has_spot(beside)
        and behind != owns[near]
        and (first <= 0 <= last or @view(spot.x, spot.y).1.abs() <= 2)
    })

    if not is_excused { spans.push(@span_from(start, spot)) }
  }

  spans.any(((first, last)) => first < 0 <= last)
    and spans.any(((first, last)) => first <= 0 < last)
}

// Whether one of these dots is a barrier at this step. If the door opens anything there, those that
// a slanted door has left between its posts, for a partition's sake, don't count.
fn Sample.is_barred(self, door: Door, step: Int, walls: Dots, dots: Dots) -> Bool {
  door.barriers(step, door.own_wall(step, walls), dots).any(spot => {
    door.own_opening(step, walls, dots) is none
      or not @doors.any(other => other.rise != 0 and other.spans(spot.x, spot.y, 2))
  })
}

fn Door.is_crossed_by(self, routes: Dots) -> Bool {
  range(0, @steps).any(step => @meets(step, @tolerance(), routes))
}

// Whether one face of its wall is left on both sides of this step. A face that was opened there may
// go on a dot nearer or further.
fn Door.is_slit(self, step: Int, walls: Dots, left: Dots) -> Bool {
  range(-2, 2).any(behind => {
    slack = Int(walls.has_spot(@spot(step, behind)))
    [step - 1, step + 1].all(
      side => range(behind - slack, behind + slack).any(near => left.has_spot(@spot(side, near)))
    )
  })
}

// Returns what's left of the standing walls once routes have widened their doors. doors.tests says
// which other faces of a level or upright door that takes. Here it's either all or none.
fn Sample.widened(self, standing: Dots, routes: Dots, takes_faces: Bool) -> Dots {
  doors = @doors.filter(door => door.is_crossed_by(routes))
  @dots_where((x, y) => {
    is_in_reach = doors.any(door => {
      door.may_widen_to(x, y) and (takes_faces or door.view(x, y).1.abs() <= door.tolerance())
    })

    standing.has(x, y) and not (is_in_reach and routes.is_near(x, y, 2))
  })
}

test "a door is reported if it's off its wall, too small or blocked, and not otherwise" (
  seed: u32,
) {
  plan = sample(seed)
  page = emboss(plan)
  (walls, standing, routes) = (plan.walls(), standing_walls(plan), plan.route_dots())
  left = page.walls_left()
  for door in plan.doors {
    problems = page.problems_of(door.line)
    opening = range(1, door.steps - 1)
    ways = opening.filter(step => not plan.is_barred(door, step, walls, standing))
    has_route = door.is_crossed_by(routes)
    posts = [0, door.steps].filter(post => door.meets(post, door.tolerance(), walls))
    if not opening.all(step => door.meets(step, door.tolerance(), walls))
        or (opening.is_empty() and posts.is_empty() and has_route) {
      expect problems == [:door_off_wall]
    } else if opening.size < 2 and not has_route {
      expect problems == [:narrow_door]
    } else if opening.size < 2 and posts.all(post => door.meets(post, door.tolerance(), left)) {
      expect problems == [:narrow_door]
    } else if opening.is_empty() {
      // The next test has the cases in which it's shut.
      is_walled = range(0, door.steps).all(step => plan.is_barred(door, step, walls, standing))
        or range(0, door.steps).all(step => door.faces(step, walls, standing))
      has_slit = range(0, door.steps).any(step => door.is_slit(step, walls, left))
      expect problems == []
        or (is_walled and problems == [:blocked_door])
        or (has_slit and problems == [:narrow_door])
    } else if ways.is_empty() {
      expect problems == [:blocked_door]
    } else if ways.all(step => door.is_slit(step, walls, left)) {
      expect problems == [:narrow_door]
    } else {
      has_partition =
        ways.any(step => not door.barriers(step, door.own_wall(step, walls), standing).is_empty())
      judged: List<Dots> = if opening.size == 1 {
        [false, true].map(takes_faces => plan.widened(standing, routes, takes_faces))
      } else {
        [standing]
      }

      expect judged.any(dots => {
        ahead = opening.filter(step => not door.faces(step, walls, dots))
        problems
          == if ahead.is_empty() {
            [:blocked_door]
          } else if has_partition and ahead.all(step => door.is_slit(step, walls, left)) {
            [:narrow_door]
          } else {
            []
          }
      })
    }
  }
}

test "every door is a way through on the finished page, or is reported" (seed: u32) {
  plan = sample(seed)
  page = emboss(plan)
  (walls, left) = (plan.walls(), page.walls_left())
  for door in plan.doors {
    if not page.problems_of(door.line).is_empty() { continue }
    ways = range(0, door.steps).filter(step => {
      not door.meets(step, 4, left) or not door.faces(step, walls, left)
    })

    expect ways.any(step => not door.is_slit(step, walls, left))
  }
}

test "every door has taken some wall from the finished page, or is reported" (seed: u32) {
  // Few doors are both narrow and astray, so each seed draws several plans.
  for plan in several_samples(seed) {
    page = emboss(plan)
    (walls, left) = (plan.walls(), page.walls_left())
    taken = plan.dots_where((x, y) => walls.has(x, y) and not left.has(x, y))
    for door in plan.doors {
      is_in_a_wall = range(0, door.steps).any(step => door.meets(step, door.tolerance(), taken))
      expect is_in_a_wall or not page.problems_of(door.line).is_empty()
    }
  }
}

// A route's margins take up to seven dots from a post on, and one more for each that a face is
// behind.
fn Door.may_widen_to(self, x: Int, y: Int) -> Bool {
  (step, behind) = @view(x, y)
  reach = 7 + if @rise == 0 { behind.abs() } else { 0 }
  behind.abs() <= 2 and -reach < step < @steps + reach
}

test "a route that takes a wall is reported, unless it's widening its own door" (seed: u32) {
  plan = sample(seed)
  page = emboss(plan)
  standing = standing_walls(plan)
  for route in plan.routes {
    ink = plan.dots_at(route.ink())
    doors = plan.doors.filter(door => door.is_crossed_by(ink))
    cut = page.problems_of(route.line).first_where(problem => problem is :cuts_wall(_))
    if cut is some(:cuts_wall(dot)) {
      expect square_at(Spot { x: dot.x, y: dot.y }).any(spot => standing.is_near(spot.x, spot.y, 2))
      continue
    }

    for y in 0..plan.height {
      for x in 0..plan.width {
        if standing.has(x, y) and ink.is_near(x, y, 2) {
          expect doors.any(door => door.may_widen_to(x, y))
        }
      }
    }
  }
}
