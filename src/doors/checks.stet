// Reports each door that's off its wall, too small or blocked.
import ../grid { Dot, Grid }
import ../report { Finding, Problem }
import ../routes { is_in_margin }
import ../touch
import ./doorway { Doorway }
import ./faces
import ./ways { Crossing, Ways }

pub data Surroundings {
  outlines: read Grid,    // the walls with no doors
  standing: read Grid,    // what's left of those once every door is open between its posts
  widened: read Grid,     // what's left of that once routes have widened their doors
  spared: read Set<Dot>,  // the dots that slanted doors left for a partition's sake
  routes: read Grid,
}

pub fn report_problems(doorways: [Doorway], around: Surroundings, edit findings: List<Finding>) {
  for doorway in doorways {
    check = Check { doorway, around, has_route: doorway.has_route(around.routes) }
    if check.problem() is some(problem) {
      findings.push(Finding { source: doorway.source, problem })
    }
  }
}

type Check { doorway: read Doorway, around: read Surroundings, has_route: Bool }

// The best way through a door that one rule finds.
table Gap | problem: Problem? {
  shut    | :blocked_door
  narrow  | :narrow_door
  enough  | none
}

// These are the four checks of a door in README.md, in the same order.
fn Check.problem(self) -> Problem? {
  if @is_off_wall() { return :door_off_wall }
  @gap_between_posts().problem else @gap_along_grid().problem else @gap_straight_ahead().problem
}

// With no dot between its posts and no route, it opens nothing wherever it is.
fn Check.is_off_wall(self) -> Bool {
  (@opening() > 0 or @has_route) and not @doorway.is_along(@around.outlines)
}

fn Check.gap_between_posts(self) -> Gap {
  if @opening() >= touch.min_opening or @is_widened() { :enough } else { :narrow }
}

fn Check.gap_along_grid(self) -> Gap { @best_gap(step => @crossing(step) != :barred) }

fn Check.gap_straight_ahead(self) -> Gap {
  // Rounding can put two doors of one dot out of line, until their route widens them.
  ways = @ways(once_widened: @opening() < touch.min_opening)

  // A gap along the grid that leads past a partition may be no use, so this has to find one too.
  if @steps().any(step => @crossing(step) == :past_partition) {
    return @best_gap(step => ways.is_clear_ahead(step))
  }

  if @steps().any(step => ways.is_clear_ahead(step)) { :enough } else { :shut }
}

// Returns how many dots are between its posts.
fn Check.opening(self) -> Int { max(@doorway.steps - 1, 0) }

// Returns the steps between its posts, or else those of the posts themselves.
fn Check.steps(self) -> List<Int> {
  if @opening() == 0 { return List.filled_by(@doorway.steps + 1, at => at) }
  List.filled_by(@opening(), at => 1 + at)
}

// Whether a route has taken the wall at a post. One that ends near a slanted door may stop short.
fn Check.is_widened(self) -> Bool {
  @has_route and [0, @doorway.steps].any(post => {
    section = @doorway.section(post)
    not @around.outlines.is_blank(section) and @around.widened.is_blank(section)
  })
}

fn Check.ways(self, once_widened: Bool) -> Ways {
  Ways {
    doorway: @doorway,
    outlines: @around.outlines,
    walls: if once_widened { @around.widened } else { @around.standing },
  }
}

// With no dot between its posts, only its route opens it, or another such door behind it.
fn Check.crossing(self, step: Int) -> Crossing {
  @ways(once_widened: @opening() == 0).crossing(step, @around.spared)
}

fn Check.best_gap(self, is_way: fn(Int) -> Bool) -> Gap {
  var gap = Gap.shut
  for step in @steps() {
    if not is_way(step) { continue }
    if not @is_slit(step) { return :enough }
    gap = :narrow
  }

  gap
}

// Whether one of the wall's faces is left on both sides of this step, as beside a partition, or
// where the rest of the face is drawn just too far away for the door to open it.
fn Check.is_slit(self, step: Int) -> Bool {
  for behind in -faces.max_depth..=faces.max_depth {
    // A face that's opened here may be a dot nearer or further at the next step.
    is_opened = not @around.outlines.is_blank(@doorway.crossing(step, 0, behind))
    is_flanked = [step - 1, step + 1].all(side => {
      face = @around.standing.raised_in(@doorway.crossing(side, Int(is_opened), behind))
      face.any(dot => not is_in_margin(dot, @around.routes))
    })

    if is_flanked { return true }
  }

  false
}
