// Finds the other faces of a door's wall. Rooms that are measured from the inside each have a wall
// of their own, so a thick wall is drawn as lines that run side by side.
//
// Dots here are as the door sees them: x counts along it, and y is how far behind it they are, on
// one side or the other.
import ./geometry { nearest, trace_path }
import ./grid { Dot }

// A door opens faces that are up to this many dots behind it.
pub const max_depth = 2

// A wall from one corner of a room to the next.
data Edge { left: Dot, right: Dot }

fn edges_of(corners: [Dot]) -> List<Edge> {
  List.filled_by(corners.size, at => {
    (from, to) = (corners[at], corners[(at + 1) % corners.size])
    if from.x <= to.x { Edge { left: from, right: to } } else { Edge { left: to, right: from } }
  })
}

// A step of one dot is only a jog in a face.
fn Edge.runs_away(self) -> Bool { (@right.y - @left.y).abs() >= max(@right.x - @left.x, 2) }

// Returns where it's drawn in column x, if it goes on from there to the neighboring column `next`.
fn Edge.depth_at(self, x: Int, next: Int) -> Int? {
  if min(x, next) < @left.x or max(x, next) > @right.x { return none }
  @left.y + nearest((@right.y - @left.y) * (x - @left.x), @right.x - @left.x)
}

// Returns those of these dots that the door opens. `shapes` has every room that's near it.
pub fn select(dots: [Dot], shapes: [List<Dot>]) -> List<Dot> {
  rooms = shapes.map(corners => edges_of(corners))
  var partitions = Set<Dot>()
  for edges in rooms {
    for edge in edges {
      if edge.runs_away() {
        partitions.extend(
          trace_path([edge.left, edge.right]).filter(dot => dot.y.abs() <= max_depth)
        )
      }
    }
  }

  dots.filter(dot => not partitions.has(dot) and is_face(dot, rooms))
}

// Whether a wall passes this dot with no floor between it and the door. The floors come from the
// walls as they're drawn, since a sliver of floor may have no dot of its own, and Floors rounds a
// slanted wall another way.
fn is_face(dot: Dot, rooms: [List<Edge>]) -> Bool {
  var has_wall = false

  // At a corner the wall goes on to one side only, and a floor on the other side isn't in its way.
  for next in [dot.x - 1, dot.x + 1] {
    crossings = rooms.map(edges => edges.filter_map(edge => edge.depth_at(dot.x, next)).sorted())
    if not crossings.any(depths => depths.has(dot.y)) { continue }
    if crossings.any(depths => has_floor_before(depths, dot.y)) { return false }
    has_wall = true
  }

  has_wall
}

// A room's walls cross a column at these depths, in order, and its floor lies between each pair.
fn has_floor_before(depths: [Int], depth: Int) -> Bool {
  depths.chunks(2).any(ends => max(ends[0], min(depth, 0)) < min(ends[1], max(depth, 0)))
}
