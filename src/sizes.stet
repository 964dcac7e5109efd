// Reports each room that's too small, partly too narrow or cut apart.
import ./arms
import ./floors { Floors }
import ./grid { Dot, Grid }
import ./passages
import ./plan { Room }
import ./reach { out_of_reach }
import ./report { Finding }
import ./touch

// A sharp corner hides a few dots from a finger, so it takes a fingertip's worth to be reported.
const min_narrow_part = touch.fingertip * touch.fingertip

// Returns, for each room, whether a fingertip fits anywhere between its walls.
pub fn check(
  rooms: [Room],
  shapes: [List<Dot>],
  floors: Floors,
  outlines: Grid,
  edit findings: List<Finding>,
) -> List<Bool> {
  claim findings.starts_with(old findings)
  claim every at in 0..min(rooms.size, result.size) {
    result[at] or findings.has(Finding { source: rooms[at].source, problem: :small_room })
  }

  spots = out_of_reach(outlines)
  is_large_enough = floors.rooms_with(spots)
  var narrow = out_of_reach(spots)
  narrow.subtract(outlines)
  for at, dots in floors.count_by_room(narrow) {
    if not is_large_enough[at] {
      findings.push(Finding { source: rooms[at].source, problem: :small_room })
    } else if dots >= min_narrow_part {
      findings.push(Finding { source: rooms[at].source, problem: :narrow_part(dots) })
    } else if arms.find_thin(shapes[at]) is some(dot) {
      findings.push(Finding { source: rooms[at].source, problem: :thin_arm(dot) })
    }

    if is_large_enough[at] and passages.find_shut_off(shapes[at]) is some(dot) {
      findings.push(Finding { source: rooms[at].source, problem: :cut_apart(dot) })
    }
  }

  is_large_enough
}
