// Checks the rules in NOTES.md on whole pages. It draws the random plans of samples.tests, and
// judges the embosser's output a dot at a time.
import ./testing/helpers { range }
import ./testing/outcomes { emboss, standing_walls }
import ./testing/plain_doors { Door }
import ./testing/samples { Dots, Sample, sample, several_samples }

// Whether one of these dots is a barrier at this step. If the door opens anything there, those that
// a slanted door has left between its posts, for a partition's sake, don't count.
fn Sample.is_barred(self, door: Door, step: Int, walls: Dots, dots: Dots) -> Bool {
  door.barriers(step, door.own_wall(step, walls), dots).any(spot => {
    door.own_opening(step, walls, dots) is none
      or not @doors.any(other => other.rise != 0 and other.spans(spot.x, spot.y, 2))
  })
}

// Returns what's left of the standing walls once routes have widened their doors. doors.tests says
// which other faces of a level or upright door that takes. Here it's either all or none.
fn Sample.widened(self, standing: Dots, routes: Dots, takes_faces: Bool) -> Dots {
  doors = @doors.filter(door => door.is_crossed_by(routes))
  @dots_where((x, y) => {
    is_in_reach = doors.any(door => {
      door.may_widen_to(x, y) and (takes_faces or door.view(x, y).1.abs() <= door.tolerance())
    })

    standing.has(x, y) and not (is_in_reach and routes.is_near(x, y, 2))
  })
}

test "a door is reported if it's off its wall, too small or blocked, and not otherwise" (
  seed: u32,
) {
  plan = sample(seed)
  page = emboss(plan)
  (walls, standing, routes) = (plan.walls(), standing_walls(plan), plan.route_dots())
  left = page.walls_left()
  for door in plan.doors {
    problems = page.problems_of(door.line)
    opening = range(1, door.steps - 1)
    ways = opening.filter(step => not plan.is_barred(door, step, walls, standing))
    has_route = door.is_crossed_by(routes)
    posts = [0, door.steps].filter(post => door.meets(post, door.tolerance(), walls))
    if not opening.all(step => door.meets(step, door.tolerance(), walls))
        or (opening.is_empty() and posts.is_empty() and has_route) {
      expect problems == [:door_off_wall]
    } else if opening.size < 2 and not has_route {
      expect problems == [:narrow_door]
    } else if opening.size < 2 and posts.all(post => door.meets(post, door.tolerance(), left)) {
      expect problems == [:narrow_door]
    } else if opening.is_empty() {
      // The next test has the cases in which it's shut.
      is_walled = range(0, door.steps).all(step => plan.is_barred(door, step, walls, standing))
        or range(0, door.steps).all(step => door.faces(step, walls, standing))
      has_slit = range(0, door.steps).any(step => door.is_slit(step, walls, left))
      expect problems == []
        or (is_walled and problems == [:blocked_door])
        or (has_slit and problems == [:narrow_door])
    } else if ways.is_empty() {
      expect problems == [:blocked_door]
    } else if ways.all(step => door.is_slit(step, walls, left)) {
      expect problems == [:narrow_door]
    } else {
      has_partition =
        ways.any(step => not door.barriers(step, door.own_wall(step, walls), standing).is_empty())
      judged: List<Dots> = if opening.size == 1 {
        [false, true].map(takes_faces => plan.widened(standing, routes, takes_faces))
      } else {
        [standing]
      }

      expect judged.any(dots => {
        ahead = opening.filter(step => not door.faces(step, walls, dots))
        problems
          == if ahead.is_empty() {
            [:blocked_door]
          } else if has_partition and ahead.all(step => door.is_slit(step, walls, left)) {
            [:narrow_door]
          } else {
            []
          }
      })
    }
  }
}

test "every door is a way through on the finished page, or is reported" (seed: u32) {
  plan = sample(seed)
  page = emboss(plan)
  (walls, left) = (plan.walls(), page.walls_left())
  for door in plan.doors {
    if not page.problems_of(door.line).is_empty() { continue }
    ways = range(0, door.steps).filter(step => {
      not door.meets(step, 4, left) or not door.faces(step, walls, left)
    })

    expect ways.any(step => not door.is_slit(step, walls, left))
  }
}

test "every door has taken some wall from the finished page, or is reported" (seed: u32) {
  // Few doors are both narrow and astray, so each seed draws several plans.
  for plan in several_samples(seed) {
    page = emboss(plan)
    (walls, left) = (plan.walls(), page.walls_left())
    taken = plan.dots_where((x, y) => walls.has(x, y) and not left.has(x, y))
    for door in plan.doors {
      is_in_a_wall = range(0, door.steps).any(step => door.meets(step, door.tolerance(), taken))
      expect is_in_a_wall or not page.problems_of(door.line).is_empty()
    }
  }
}
