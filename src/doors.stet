// Puts a plan's doors in its walls. Each of the three jobs has a module in doors/:
//
//   openings   clears the wall between a door's posts
//   widening   works out how much more of it a route may take
//   checks     reports a door that's off its wall, too small or blocked
//
// They measure from a `doorway`, and find what's around it with `faces`, `partitions` and `ways`.
import ./atlas { Atlas }
import ./doors/checks { Surroundings }
import ./doors/doorway { Doorway }
import ./doors/faces
import ./doors/openings { Openings }
import ./doors/widening { Widenings }
import ./grid { Grid }
import ./report { Finding }

// `standing` is what's left when each door is open between its posts.
pub data Walls { standing: Grid, widenings: Widenings }

pub fn open(
  doorways: [Doorway],
  rooms: Atlas,
  outlines: Grid,
  routes: Grid,
  edit findings: List<Finding>,
) -> Walls {
  claim outlines.includes(result.standing)

  var openings = Openings { standing: outlines }, widenings = Widenings()
  for doorway in doorways {
    // The faces are slow to find, so both jobs share them.
    has_route = doorway.has_route(routes)
    behind = faces.find(doorway, if has_route { widening.max_reach } else { 0 }, rooms, outlines)
    openings.add(doorway, behind, rooms)
    if has_route { widenings.add(doorway, behind, rooms, outlines, routes) }
  }

  // One door may open the wall behind another, so none is judged until they're all open.
  Openings { standing, spared } = take openings
  widened = widenings.applied_to(standing)
  around = Surroundings { outlines, standing, widened, spared, routes }
  checks.report_problems(doorways, around, edit findings)
  Walls { standing, widenings }
}
