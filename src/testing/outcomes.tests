// Draws a random plan and embosses it, so that a test can judge the page a dot at a time.
import ../drawing { Drawing }
import ../embosser
import ../report { Problem }
import ../textures { Texture }
import ./helpers { draw_text }
import ./samples { Dots, Sample, Sign, Spot }

pub data Outcome { plan: Sample, drawn: Drawing, raised: Dots }

pub fn emboss(plan: Sample) -> Outcome {
  drawn = draw_text(plan.lines.join("\n"))
  packed = embosser.pack(drawn.dots)
  sheet = embosser.load(packed)
  expect (sheet.width, sheet.height) == (plan.width, plan.height)
  rows = List.filled_by(plan.height, y => sheet.emboss_row(y))
  Outcome { plan, raised: plan.dots_where((x, y) => rows[y][x] == '#'), drawn }
}

pub fn Outcome.problems_of(self, line: Int) -> List<Problem> {
  @drawn.findings.filter(each => each.source.line == line).map(each => each.problem)
}

pub fn Outcome.texture_of(self, line: Int) -> Texture? {
  @drawn.key.first_where(entry => entry.room.line == line)?.texture
}

// Returns how far a symbol or a label was moved, or none if it was left off.
pub fn Outcome.move_of(self, sign: Sign) -> Spot? {
  placed = try @drawn.placements.first_where(placement => placement.source.line == sign.line)
  Spot { x: placed.move.x, y: placed.move.y }
}

// Returns each symbol or label that's on the page, and where its corner is.
pub fn Outcome.placed_signs(self) -> List<(Sign, Spot)> {
  @plan.signs.filter_map(sign => @move_of(sign).map(move => (sign, sign.top_left(move.x, move.y))))
}

// Returns the dots of walls that are on the embossed page.
pub fn Outcome.walls_left(self) -> Dots {
  (walls, routes) = (@plan.walls(), @plan.route_dots())
  @plan.dots_where((x, y) => walls.has(x, y) and @raised.has(x, y) and not routes.has(x, y))
}

// Returns the walls with all doors open, and before routes clear their margins.
pub fn standing_walls(plan: Sample) -> Dots {
  emboss(Sample { ..plan.without("route"), routes: [] }).walls_left()
}
