// Finds a clear place for each stamp. One that has none is left off, and never shrunk or cut.
import ./floors { Floors }
import ./geometry { Scale }
import ./grid { Dot, Grid, Rect }
import ./plan { Mark }
import ./report { Finding, Placement }
import ./stamp { Stamp }
import ./touch

// That's 2 cm, which is enough to step aside from a route.
const max_move = 8

// Every move that a stamp may make, shortest first.
const moves: List<Dot> = list_moves()

fn list_moves() -> List<Dot> {
  var all = List<Dot>()
  for y in -max_move..=max_move {
    for x in -max_move..=max_move { all.push(Dot { x, y }) }
  }

  all.sorted_by(move => move.x * move.x + move.y * move.y)
}

// `margins` has the whole rectangle of each stamp, and the blank dots around it.
pub data Stamped { dots: Grid, margins: Grid, placements: List<Placement> }

// Earlier marks have the first choice of places.
pub fn place(
  marks: [Mark],
  scale: Scale,
  floors: Floors,
  outlines: Grid,
  routes: Grid,
  edit findings: List<Finding>,
) -> Stamped {
  var taken = copy outlines
  taken.add(routes)

  var dots = Grid(taken.width, taken.height), margins = Grid(taken.width, taken.height)
  var placements = List<Placement>()
  for mark in marks {
    middle = scale.snap(mark.point)
    if outlines.is_raised(middle.x, middle.y) {
      findings.push(Finding { source: mark.source, problem: :point_on_wall })
    } else if find_move(mark.stamp, middle, floors, taken) is some(move) {
      box = box_around(middle.plus(move), mark.stamp)
      mark.stamp.press(Dot { x: box.left, y: box.top }, edit dots)
      spaced = box.widened(touch.word_gap - touch.stamp_margin)
      taken.fill(spaced)
      margins.fill(spaced.grown(touch.stamp_margin))
      placements.push(Placement { source: mark.source, box, move })
    } else {
      findings.push(Finding {
        source: mark.source,
        problem: :no_clear_space(width: mark.stamp.width(), height: mark.stamp.height),
      })
    }
  }

  Stamped { dots, margins, placements }
}

// A stamp never moves into another room, where it would name the wrong one.
fn find_move(stamp: Stamp, middle: Dot, floors: Floors, taken: Grid) -> Dot? {
  room = floors.room_at(middle)
  try moves.first_where(move => {
    box = box_around(middle.plus(move), stamp)
    taken.contains(box)
      and taken.is_blank(box.grown(touch.stamp_margin))
      and floors.room_at(middle.plus(move)) == room
  })
}

fn box_around(middle: Dot, stamp: Stamp) -> Rect {
  corner = Dot { x: middle.x - stamp.width() / 2, y: middle.y - stamp.height / 2 }
  Rect.at(corner, stamp.width(), stamp.height)
}
