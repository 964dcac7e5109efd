// Finds the partitions that meet a door's wall. Dots and lines here are as the door sees them.
import ../atlas { Atlas, Wall }
import ../geometry { Line }
import ../grid { Dot, Rect }
import ../plan { Point }
import ./doorway { Doorway }
import ./widening { max_reach }

// `dots` are those that it has in the door's wall, and `foot` is the one where it meets that.
pub data Partition { dots: List<Dot>, foot: Dot, is_before: Bool, is_after: Bool }

pub fn Partition.is_between_posts(self) -> Bool { not @is_before and not @is_after }

// `before` and `after` are the feet of the nearest one on each side of the door.
pub data Partitions { all: List<Partition> = [], before: Dot? = none, after: Dot? = none }

// Whether a dot is on the far side of a partition from the door.
pub fn Partitions.is_past(self, doorway: Doorway, dot: Dot) -> Bool {
  (@before is some(foot) and doorway.is_ahead(foot, dot))
    or (@after is some(foot) and doorway.is_ahead(dot, foot))
}

// Returns the partitions around the door that have a dot at a depth from `low` to `high`.
pub fn find(doorway: Doorway, low: Int, high: Int, rooms: Atlas) -> Partitions {
  area = Rect.around([-max_reach, doorway.steps + max_reach].flat_map(step => {
    [low, high].map(depth => doorway.on_page(Dot { x: step, y: doorway.line(step) + depth }))
  }))

  walls = rooms.walls_near(area).map(wall => Wall { ..wall, line: doorway.view_line(wall.line) })

  // An oblique wall is taken for a bend in the door's wall, unless it makes a sharp corner of a
  // room with a face of that.
  var face_ends = Set<End>()
  if walls.any(wall => doorway.angle_of(wall.line) == :oblique) {
    for wall in walls {
      if doorway.angle_of(wall.line) == :parallel { face_ends.extend(ends_of(doorway, wall)) }
    }
  }

  all = walls.filter_map(wall => {
    is_partition = match doorway.angle_of(wall.line) {
      :parallel => false
      :oblique => ends_of(doorway, wall)
        .any(end => { face_ends.has(end) and low <= doorway.depth(end.dot) <= high })
      :steep => true
    }

    if is_partition { locate(doorway, wall, low, high) } else { none }
  })

  Partitions {
    before: all.filter(each => each.is_before).max_by(each => doorway.along(each.foot))?.foot,
    after: all.filter(each => each.is_after).min_by(each => doorway.along(each.foot))?.foot,
    all,
  }
}

// An end of a room's wall, and which way along the door the wall goes from there.
data End { room: Int, dot: Dot, is_forward: Bool }

fn ends_of(doorway: Doorway, wall: Wall) -> [End; 2] {
  is_forward = doorway.along(wall.line.from) < doorway.along(wall.line.to)
  [
    End { room: wall.room, dot: wall.line.from, is_forward },
    End { room: wall.room, dot: wall.line.to, is_forward: not is_forward },
  ]
}

// Returns where a partition meets the door's wall, or none if it has no dot at those depths.
fn locate(doorway: Doorway, wall: Wall, low: Int, high: Int) -> Partition? {
  line = wall.line
  steps = steps_between(doorway, line, low, high)

  // A slanted door's line may be beside its wall, so the dot that's nearest to it can be a little
  // way up the partition.
  meeting = try steps.min_by(step => {
    is_end = step == 0 or step == line.steps()
    depth = doorway.depth(line.dot_at(step)).abs()
    (doorway.is_slanted() and not is_end, depth, not is_end)
  })

  foot = line.dot_at(meeting)
  last_post = Dot { x: doorway.steps, y: doorway.line(doorway.steps) }
  Partition {
    dots: steps.map(step => line.dot_at(step)),
    foot,
    is_before: not doorway.is_ahead(foot, Dot { x: 0, y: 0 })
      or is_outside(doorway, wall, meeting, doorway.from, doorway.to),
    is_after: not doorway.is_ahead(last_post, foot)
      or is_outside(doorway, wall, meeting, doorway.to, doorway.from),
  }
}

// Returns the steps at which a partition's line is at a depth from `low` to `high`.
fn steps_between(doorway: Doorway, line: Line, low: Int, high: Int) -> List<Int> {
  // Its depth changes evenly, except for rounding, so most of a long one needn't be looked at.
  (start, change) = (doorway.depth(line.from), doorway.depth(line.to) - doorway.depth(line.from))
  bounds = [low - 2, high + 2].map(depth => (depth - start) * line.steps() / change).sorted()
  (first, last) = (max(bounds[0], 0), min(bounds[1], line.steps()))
  List
    .filled_by(max(last + 1 - first, 0), at => first + at)
    .filter(step => low <= doorway.depth(line.dot_at(step)) <= high)
}

// Whether, in the plan, this step of a wall is outside a post or within a quarter of a dot of it.
// Rounding can bring a partition that's straight across from a post in between the two.
fn is_outside(doorway: Doorway, wall: Wall, step: Int, post: Point, other_post: Point) -> Bool {
  (x, y) = (other_post.x - post.x, other_post.y - post.y)
  ends = [wall.from, wall.to].map(end => i128(end.x - post.x) * x + i128(end.y - post.y) * y)
  steps = wall.line.steps()
  4 * (ends[0] * (steps - step) + ends[1] * step) * doorway.scale.steps
    <= i128(doorway.run) * steps * doorway.scale.units
}
