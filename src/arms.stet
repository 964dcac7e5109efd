// Finds the arms of a room that are so thin that their walls run together. They have little or no
// floor left on the page, so they're measured by their length.
import ./floors { crossings }
import ./grid { Dot }
import ./touch

// The walls of a sharp corner run together too, for a shorter way.
const min_length = 2 * touch.fingertip

// Returns a dot of one such arm, if the room with these corners has any.
pub fn find_thin(corners: [Dot]) -> Dot? {
  find_upright(corners) else find_upright(corners.map(dot => flipped(dot))).map(dot => flipped(dot))
}

fn flipped(dot: Dot) -> Dot { Dot { x: dot.y, y: dot.x } }

// Follows each arm down the page, a row at a time. At 45 degrees, rounding can move it two columns.
fn find_upright(corners: [Dot]) -> Dot? {
  var lengths = Map<Dot, Int>()
  for ends in crossings(corners).chunks(2) {
    left = ends[0]
    opening = ends[1].x - left.x - 1
    if opening >= touch.min_opening { continue }

    var length = 1
    for x in left.x - 2..=left.x + 2 {
      if lengths.get(Dot { x, y: left.y - 1 }) is some(above) { length = max(length, above + 1) }
    }

    if length == min_length { return left }
    lengths[left] = length
  }

  none
}
