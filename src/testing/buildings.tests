// Buildings that are turned by any angle, for tests of doors beside partitions. What's expected
// comes from the building as it was before it was turned, and is felt on the finished page.
import math { tau }
import random
import ../drawing { Drawing }
import ./helpers { draw_text }
import ./samples { Spot, flood }

// Plans are in centimeters.
const dot = 25

const side = 60

// Rooms a and b are side by side, and a hall runs along both. Before it's turned, their wall on the
// hall is at y = 0, and the hall's is `gap` below that. b starts at x = 0, and a ends `thickness`
// before that. The far end of the partition between them is `lean` to the right.
pub data Building {
  middle: Spot,
  angle: F64,
  is_mirrored: Bool,
  gap: Int,
  thickness: Int,
  lean: Int,
}

// A third of them are within a few degrees of level or upright.
fn any_building(edit rng: random.Rng) -> Building {
  turns = if rng.below(3) == 0 { F64(rng.below(4)) / 4.0 + rng.float() / 80.0 } else { rng.float() }
  Building {
    middle: Spot { x: side * dot / 2 + rng.below(dot), y: side * dot / 2 + rng.below(dot) },
    angle: tau * turns,
    is_mirrored: rng.below(2) == 0,
    gap: rng.below(2) * rng.below(41),
    thickness: rng.below(2) * rng.below(21),
    lean: rng.below(2) * (rng.below(401) - 200),
  }
}

// Returns where a point of the building is in the plan.
fn Building.turned(self, x: Int, y: Int) -> Spot {
  (across, down) = (F64(if @is_mirrored { -x } else { x }), F64(y))
  (cos, sin) = (@angle.cos(), @angle.sin())
  Spot {
    x: @middle.x + ((across * cos - down * sin).round().to_int() else panic("it's small")),
    y: @middle.y + ((across * sin + down * cos).round().to_int() else panic("it's small")),
  }
}

pub fn Building.on_page(self, x: Int, y: Int) -> Spot {
  point = @turned(x, y)
  Spot { x: (2 * point.x + dot) / (2 * dot), y: (2 * point.y + dot) / (2 * dot) }
}

pub fn Building.line(self, start: Str, points: [(Int, Int)]) -> Text {
  "{start} {points.map(((x, y)) => @turned(x, y)).map(point => "{point.x},{point.y}").join(" ")}"
}

// Returns a door between these places along the wall, in the hall's face or the rooms'.
pub fn Building.any_door(self, from: Int, to: Int, edit rng: random.Rng) -> Text {
  y = @gap * rng.below(2)
  @line("door", [(from, y), (to, y)])
}

// The features are from line 3 on. The rooms are smooth, so only walls and routes are raised.
pub fn Building.drawn(self, features: [Text]) -> Drawing {
  draw_text("""
    page {side + 2} {side + 2}
    extent {side * dot} {side * dot}
    {features.join("\n")}
    {@line("room a smooth", [(-450, 0), (-@thickness, 0), (@lean - @thickness, -300), (-450, -300)])}
    {@line("room b smooth", [(0, 0), (450, 0), (450, -300), (@lean, -300)])}
    {@line("room hall smooth", [(-450, @gap), (450, @gap), (450, @gap + 350), (-450, @gap + 350)])}
    """)
}

// Returns one whose wall is from `low` to `high` tenths of a dot thick, along rows or columns.
pub fn Building.thickened(self, low: Int, high: Int, edit rng: random.Rng) -> Building {
  tenths = F64(low) + F64(high - low) * rng.float()
  gap = tenths / 10.0 * F64(dot) * max(@angle.cos().abs(), @angle.sin().abs())
  Building { ..self, gap: gap.round().to_int() else panic("it's small") }
}

// Returns how far b's corners are from the hall's face on the page, along rows or columns.
pub fn Building.drawn_thickness(self) -> F64 {
  (from, to) = (@on_page(-450, @gap), @on_page(450, @gap))
  areas = [@on_page(0, 0), @on_page(450, 0)].map(corner => {
    ((to.x - from.x) * (corner.y - from.y) - (to.y - from.y) * (corner.x - from.x)).abs()
  })

  F64(max(areas[0], areas[1])) / F64(samples.distance(from, to))
}

// Few buildings are rounded in an awkward way, so each seed draws several.
pub fn each_building(seed: u32, check: fn(Building, edit random.Rng)) {
  var rng = random.new(seed)
  for _ in 0..20 { check(any_building(edit rng), edit rng) }
}

pub fn is_raised(page: Drawing, spot: Spot) -> Bool { page.dots.is_raised(spot.x, spot.y) }

// Whether blank dots lead from one to the other, along rows and columns.
pub fn joins(page: Drawing, from: Spot, to: Spot) -> Bool {
  flood(from, spot => 0 <= spot.x <= side and 0 <= spot.y <= side and not is_raised(page, spot))
    .has(to)
}
