// Works out which dots of wall a route may take. A door is often narrower than the route through
// it, whose margin then widens it. routes.stet reports a route that takes any other wall.
import ../atlas { Atlas }
import ../grid { Dot, Grid, Rect }
import ../routes { is_in_margin }
import ../touch
import ./doorway { Doorway }
import ./faces
import ./partitions

// How many dots a route's margin can take from a post on, if it goes through at 45 degrees. At that
// slant the route covers one more dot of the wall than its width, and a margin twice its own.
const max_widening = touch.route_width + 1 + 2 * touch.route_margin

// Such a route is a dot further aside for each dot that a face is behind the door.
pub const max_reach = max_widening + faces.max_depth

pub type Widenings {
  allowed: List<List<Dot>>,  // for each door that has a route, the dots that a route may take
  doors_at: Map<Dot, List<Int>>,  // which of those doors a route's dot is in
  taken: List<Dot>,  // the dots of their walls that routes do take, even past a partition
}

pub fn Widenings.new() -> Widenings { Widenings { allowed: [], doors_at: Map(), taken: [] } }

// Adds a door that has a route. `behind` has its wall's other faces, as far as `max_reach`.
pub fn Widenings.add(
  edit self,
  doorway: Doorway,
  behind: [Dot],
  rooms: Atlas,
  outlines: Grid,
  routes: Grid,
) {
  for step in 0..=doorway.steps {
    for dot in routes.raised_in(doorway.section(step)) {
      @doors_at.get_or_insert(dot, []).push(@allowed.size)
    }
  }

  wall = wall_to_widen(doorway, behind, outlines)
  @taken.extend(wall.filter(dot => is_in_margin(dot, routes)))
  @allowed.push(up_to_partitions(doorway, wall, rooms, outlines, routes))
}

// Returns the dots of wall that a route may take, given its own dots.
pub fn Widenings.for_route(self, route: [Dot]) -> Set<Dot> {
  var doors = Set<Int>(), allowed = Set<Dot>()
  for dot in route {
    if @doors_at.get(dot) is some(found) { doors.extend(found) }
  }

  for door in doors { allowed.extend(@allowed[door]) }
  allowed
}

// Returns what's left of these walls once routes have widened their doors.
pub fn Widenings.applied_to(self, standing: Grid) -> Grid {
  var left = copy standing
  for dot in @taken { left.clear(Rect.at(dot, 1, 1)) }
  left
}

// Returns the dots of the door's wall, in any face, that a route going through it could take.
fn wall_to_widen(doorway: Doorway, behind: [Dot], outlines: Grid) -> List<Dot> {
  var wall = behind.filter(dot => could_take(doorway, dot)).map(dot => doorway.on_page(dot))
  for step in 1 - max_widening..doorway.steps + max_widening {
    wall.extend(outlines.raised_in(doorway.section(step)))
  }

  wall
}

// Whether a route that goes through a level or upright door could take a dot that the door sees.
fn could_take(doorway: Doorway, dot: Dot) -> Bool {
  dot.y.abs() <= faces.max_depth and doorway.steps_outside(dot) <= max_widening + dot.y.abs()
}

// Returns the part of that wall which a route may take. It may go as far as the foot of the first
// partition on each side.
fn up_to_partitions(
  doorway: Doorway,
  wall: [Dot],
  rooms: Atlas,
  outlines: Grid,
  routes: Grid,
) -> List<Dot> {
  var dots = wall.map(dot => doorway.view(dot)), stems = Set<Dot>()
  (low, high) = depths_of_faces(doorway, dots, outlines, routes)
  nearby = partitions.find(doorway, low - 1, high + 1, rooms)
  for each in nearby.all {
    stems.extend(each.dots.filter(dot => dot != each.foot))

    // `faces.find` leaves a partition's foot out of a level or upright door's wall.
    if not doorway.is_slanted() and not each.is_between_posts() and could_take(doorway, each.foot) {
      dots.push(each.foot)
    }
  }

  dots.retain(dot => not stems.has(dot) and not nearby.is_past(doorway, dot))
  dots.map(dot => doorway.on_page(dot))
}

// Returns the least and the greatest depth of the door's wall, given its dots as the door sees
// them.
fn depths_of_faces(doorway: Doorway, wall: [Dot], outlines: Grid, routes: Grid) -> (Int, Int) {
  var depths = wall.map(dot => doorway.depth(dot)) + [0]

  // A thick wall's far face has a door of its own, but it counts if a route goes through that too.
  for step in 0..=doorway.steps {
    for dot in outlines.raised_in(doorway.crossing(step, touch.door_clearance)) {
      if is_in_margin(dot, routes) { depths.push(doorway.depth(doorway.view(dot))) }
    }
  }

  depths.sort()
  (depths[0], depths[depths.size - 1])
}
