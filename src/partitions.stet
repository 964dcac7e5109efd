// Finds the partitions that meet a door's wall. Dots and lines here are as the door sees them.
part of walls

// `dots` are those that it has in the door's wall, and `foot` is the one where it meets that. One
// that's neither before the door nor after it is between the posts.
data Partition { dots: List<Dot>, foot: Dot, is_before: Bool, is_after: Bool }

// `before` and `after` are the feet of the nearest one on each side of the door.
data Partitions { all: List<Partition> = [], before: Dot? = none, after: Dot? = none }

// Returns the partitions around the door that have a dot at a depth from `low` to `high`.
fn Doorway.partitions(self, low: Int, high: Int, rooms: Atlas) -> Partitions {
  area = Rect.around([-max_reach, @steps + max_reach].flat_map(step => {
    [low, high].map(depth => @on_page(Dot { x: step, y: @line(step) + depth }))
  }))

  walls = rooms.walls_near(area).map(wall => Wall { ..wall, line: @view_line(wall.line) })

  // An oblique wall is taken for a bend in the door's wall, unless it makes a sharp corner of a
  // room with a face of that.
  var face_ends = Set<End>()
  if walls.any(wall => @angle_of(wall.line) == :oblique) {
    for wall in walls {
      if @angle_of(wall.line) == :parallel { face_ends.extend(@ends_of(wall)) }
    }
  }

  all = walls.filter_map(wall => {
    is_partition = match @angle_of(wall.line) {
      :parallel => false
      :oblique => @ends_of(wall).any(end => face_ends.has(end) and low <= @depth(end.dot) <= high)
      :steep => true
    }

    if is_partition { @partition(wall, low, high) } else { none }
  })

  Partitions {
    before: all.filter(each => each.is_before).max_by(each => @along(each.foot))?.foot,
    after: all.filter(each => each.is_after).min_by(each => @along(each.foot))?.foot,
    all,
  }
}

// Whether a dot is on the far side of a partition from the door.
fn Doorway.is_past(self, partitions: Partitions, dot: Dot) -> Bool {
  (partitions.before is some(foot) and @is_ahead(foot, dot))
    or (partitions.after is some(foot) and @is_ahead(dot, foot))
}

// Returns the dots that stand even if they're between the posts. That's all but the foot of one
// that ends in the opening.
fn Doorway.kept_dots(self, partitions: Partitions) -> Set<Dot> {
  Set.of(partitions.all.flat_map(each => {
    is_in_opening = not each.is_before and not each.is_after and @depth(each.foot) == 0
    each.dots.filter(dot => not (is_in_opening and dot == each.foot))
  }))
}

// An end of a room's wall, and which way along the door the wall goes from there.
data End { room: Int, dot: Dot, is_forward: Bool }

fn Doorway.ends_of(self, wall: Wall) -> [End; 2] {
  is_forward = @along(wall.line.from) < @along(wall.line.to)
  [
    End { room: wall.room, dot: wall.line.from, is_forward },
    End { room: wall.room, dot: wall.line.to, is_forward: not is_forward },
  ]
}

fn Doorway.partition(self, wall: Wall, low: Int, high: Int) -> Partition? {
  line = wall.line
  steps = @steps_between(line, low, high)

  // A slanted door's line may be beside its wall, so the dot that's nearest to it can be a little
  // way up the partition.
  meeting = try steps.min_by(step => {
    is_end = step == 0 or step == line.steps()
    depth = @depth(line.dot_at(step)).abs()
    (@is_slanted() and not is_end, depth, not is_end)
  })

  foot = line.dot_at(meeting)
  last_post = Dot { x: @steps, y: @line(@steps) }
  Partition {
    dots: steps.map(step => line.dot_at(step)),
    foot,
    is_before: not @is_ahead(foot, Dot { x: 0, y: 0 }) or @is_outside(wall, meeting, @from, @to),
    is_after: not @is_ahead(last_post, foot) or @is_outside(wall, meeting, @to, @from),
  }
}

// Returns the steps at which an oblique line is at a depth from `low` to `high`.
fn Doorway.steps_between(self, line: Line, low: Int, high: Int) -> List<Int> {
  // Its depth changes evenly, except for rounding, so most of a long one needn't be looked at.
  (start, change) = (@depth(line.from), @depth(line.to) - @depth(line.from))
  bounds = [low - 2, high + 2].map(depth => (depth - start) * line.steps() / change).sorted()
  (first, last) = (max(bounds[0], 0), min(bounds[1], line.steps()))
  List
    .filled_by(max(last + 1 - first, 0), at => first + at)
    .filter(step => low <= @depth(line.dot_at(step)) <= high)
}

// Whether, in the plan, this step of a wall is outside a post or within a quarter of a dot of it.
// Rounding can bring a partition that's straight across from a post in between the two.
fn Doorway.is_outside(self, wall: Wall, step: Int, post: Point, other_post: Point) -> Bool {
  (x, y) = (other_post.x - post.x, other_post.y - post.y)
  ends = [wall.from, wall.to].map(end => i128(end.x - post.x) * x + i128(end.y - post.y) * y)
  steps = wall.line.steps()
  4 * (ends[0] * (steps - step) + ends[1] * step) * @scale.steps
    <= i128(@run) * steps * @scale.units
}
