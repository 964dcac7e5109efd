// Finds a clear place for each sign. One that has none is left off, and never shrunk or cut.
import ./atlas { Atlas }
import ./floors { Floors }
import ./geometry { Line, Scale }
import ./grid { Dot, Grid, Rect }
import ./plan { Sign, Point, Room }
import ./report { Finding, Placement }
import ./stamp { Stamp }
import ./touch

// That's 2 cm, which is enough to step aside from a route.
const max_move = 8

// Every move that a stamp may make, shortest first.
const moves: List<Dot> = list_moves()

fn list_moves() -> List<Dot> {
  var all = List<Dot>()
  for y in -max_move..=max_move {
    for x in -max_move..=max_move { all.push(Dot { x, y }) }
  }

  all.sorted_by(move => move.x * move.x + move.y * move.y)
}

// All that decides where a sign may go.
pub data Site {
  scale: Scale,
  rooms: [Room],
  atlas: read Atlas,
  floors: read Floors,
  outlines: read Grid,
  routes: read Grid,
}

// `margins` has the whole rectangle of each stamp, and the blank dots around it.
pub data Stamped { dots: Grid, margins: Grid, placements: List<Placement>, left_off: List<Finding> }

pub spec fn is_left_off(sign: Sign, findings: [Finding]) -> Bool {
  any finding in findings {
    finding.source == sign.source and finding.problem is :point_on_wall | :no_clear_space(_, _)
  }
}

pub spec fn is_shown(sign: Sign, placements: [Placement], dots: Grid) -> Bool {
  any placed in placements {
    placed.source == sign.source and sign.stamp.stands_alone(placed.box, dots)
  }
}

// Whether each sign is whole, with no other dot beside it, or else is listed as left off.
pub spec fn Stamped.accounts_for(self, signs: [Sign]) -> Bool {
  every sign in signs {
    is_shown(sign, @placements, @dots) or is_left_off(sign, @left_off)
  }
}

// Whether it's the size of the site's page, and keeps its distance from the walls and routes.
pub spec fn Stamped.suits(self, site: Site) -> Bool {
  @dots.matches(site.outlines)
    and @margins.matches(site.outlines)
    and @is_clear_of(site.outlines)
    and @is_clear_of(site.routes)
    and @dots.keeps_away_from(site.routes, 2)
}

// Whether everything within two dots of each box is in `margins`, and none of it is in `others`.
pub spec fn Stamped.is_clear_of(self, others: Grid) -> Bool {
  every placed in @placements { is_reserved(placed.box, @margins, others) }
}

pub spec fn is_reserved(box: Rect, margins: Grid, others: Grid) -> Bool {
  every y in max(box.top - 2, 0)..min(box.bottom + 2, margins.height) {
    every x in max(box.left - 2, 0)..min(box.right + 2, margins.width) {
      margins.has(x, y) and not others.has(x, y)
    }
  }
}

// Whether each raised dot is in one of the boxes.
pub spec fn Stamped.has_only_stamps(self) -> Bool {
  every y in 0..@dots.height {
    every x in 0..@dots.width {
      if @dots.has(x, y) {
        any placed in @placements { placed.box.has(x, y) }
      }
    }
  }
}

// Whether each stamp has two blank dots between it and the area.
pub fn Stamped.avoids(self, area: Rect) -> Bool {
  @placements.all(placed => not placed.box.grown(touch.stamp_margin).overlaps(area))
}

// Earlier signs have the first choice of places. They keep two dots from any `kept_clear` area, as
// from a wall.
pub fn place(signs: [Sign], site: Site, kept_clear: Rect? = none) -> Stamped {
  claim result.accounts_for(signs) and result.suits(site) and result.has_only_stamps()

  var taken = copy site.outlines
  taken.add(site.routes)
  if kept_clear is some(area) { taken.fill(area) }

  var stamped = Stamped {
    dots: Grid(taken.width, taken.height),
    margins: Grid(taken.width, taken.height),
    placements: [],
    left_off: [],
  }

  for at, sign in signs {
    invariant taken.includes(site.outlines)
      and taken.includes(site.routes)
      and stamped.is_covered_by(taken)

    // A later sign never spoils an earlier one.
    invariant every done in signs[..at] {
      is_shown(done, stamped.placements, stamped.dots) or is_left_off(done, stamped.left_off)
    }

    invariant stamped.is_clear_of(site.outlines) and stamped.is_clear_of(site.routes)
    invariant stamped.dots.keeps_away_from(site.routes, 2)

    middle = site.scale.snap(sign.point)
    if is_on_or_past_a_wall(sign.point, site) {
      stamped.left_off.push(Finding { source: sign.source, problem: :point_on_wall })
    } else if find_move(sign.stamp, middle, site, taken) is some(move) {
      box = box_around(middle.plus(move), sign.stamp)
      stamped.add(sign.stamp, Placement { source: sign.source, box, move }, edit taken)
    } else {
      stamped.left_off.push(Finding {
        source: sign.source,
        problem: :no_clear_space(width: sign.stamp.width(), height: sign.stamp.height),
      })
    }
  }

  stamped
}

fn is_on_or_past_a_wall(point: Point, site: Site) -> Bool {
  spot = Rect.at(site.scale.snap(point), 1, 1)
  if not site.outlines.is_blank(spot) { return true }

  // A point that's rounded past a wall lands right beside it.
  if site.outlines.is_blank(spot.grown(1)) { return false }
  site.atlas.rooms_near(spot).any(room => site.scale.changes_side(point, site.rooms[room].corners))
    or site.atlas.walls_near(spot.grown(1))
      .any(wall => site.scale.passes_wall(point, wall.from, wall.to))
}

// Whether `taken` keeps a later stamp away from each of these.
spec fn Stamped.is_covered_by(self, taken: Grid) -> Bool {
  taken.includes(@dots)
    and taken.matches(@margins)
    and every placed in @placements { is_fenced(placed.box, taken) }
}

spec fn is_fenced(box: Rect, taken: Grid) -> Bool {
  every y in max(box.top - 2, 0)..min(box.bottom + 2, taken.height) {
    every x in max(box.left - 2, 0)..min(box.right + 2, taken.width) { taken.is_near(x, y, 2) }
  }
}

spec fn fits(stamp: Stamp, box: Rect, taken: Grid) -> Bool {
  box.right - box.left == stamp.width()
    and box.bottom - box.top == stamp.height
    and taken.contains(box)
    and every y in box.top - 2..box.bottom + 2 {
      every x in box.left - 2..box.right + 2 { not taken.has(x, y) }
    }
}

fn Stamped.add(edit self, stamp: Stamp, placed: Placement, edit taken: Grid) {
  proved require @is_covered_by(taken) and fits(stamp, placed.box, taken)
  claim @placements == old @placements + [placed]
  claim if (old self).has_only_stamps() { @has_only_stamps() }
  claim taken.includes(old taken) and @margins.includes(old @margins) and @is_covered_by(taken)
  claim stamp.stands_alone(placed.box, @dots) and is_reserved(placed.box, @margins, old taken)
  claim every sign: Sign {
    if is_shown(sign, old @placements, old @dots) { is_shown(sign, @placements, @dots) }
  }

  claim every y in 0..@dots.height {
    every x in 0..@dots.width {
      if (old taken).is_near(x, y, 2) { @dots.has(x, y) == (old @dots).has(x, y) }
    }
  }

  stamp.press(Dot { x: placed.box.left, y: placed.box.top }, edit @dots)
  spaced = placed.box.widened(touch.word_gap - touch.stamp_margin)
  taken.fill(spaced)
  @margins.fill(spaced.grown(touch.stamp_margin))
  @placements.push(placed)
  proof box_is_fenced(placed.box, taken)
}

proof fn box_is_fenced(box: Rect, taken: Grid) {
  require taken.contains(box), box.left <= box.right, box.top < box.bottom
  require every y in box.top..box.bottom {
    every x in max(box.left - 1, 0)..min(box.right + 1, taken.width) { taken.has(x, y) }
  }

  claim is_fenced(box, taken)

  prove every y in max(box.top - 2, 0)..min(box.bottom + 2, taken.height) {
    every x in max(box.left - 2, 0)..min(box.right + 2, taken.width) {
      row = max(box.top, min(y, box.bottom - 1))
      taken.has(max(box.left - 1, min(x, box.right)), row)
        and taken.is_near_in_row(x, row, 2)
        and taken.is_near(x, y, 2)
    }
  }
}

// A stamp never moves into another room, where it would name the wrong one, or through a wall of
// its own, where a voter would look on the wrong side.
fn find_move(stamp: Stamp, middle: Dot, site: Site, taken: Grid) -> Dot? {
  claim if result is some(move) { fits(stamp, box_around(middle.plus(move), stamp), taken) }

  room = site.floors.room_at(middle)
  try moves.first_where(move => {
    box = box_around(middle.plus(move), stamp)
    taken.contains(box)
      and taken.is_blank(box.grown(touch.stamp_margin))
      and site.floors.room_at(middle.plus(move)) == room
      and not meets_a_wall(Line { from: middle, to: middle.plus(move) }, site.atlas)
  })
}

fn meets_a_wall(line: Line, room_atlas: Atlas) -> Bool {
  line.from != line.to
    and room_atlas.walls_near(Rect.around([line.from, line.to])).any(wall => wall.line.meets(line))
}

fn box_around(middle: Dot, stamp: Stamp) -> Rect {
  corner = Dot { x: middle.x - stamp.width() / 2, y: middle.y - stamp.height / 2 }
  Rect.at(corner, stamp.width(), stamp.height)
}
