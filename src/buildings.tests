// Checks doors beside partitions, in buildings that are turned by any angle. What's expected comes
// from the building as it was before it was turned, and is felt on the finished page.
import ./drawing { Drawing }
import ./testing/buildings { each_building, joins }
import ./testing/helpers { draw_text }

test "a door beside a partition is a way through, or the report names it" (seed: u32) {
  each_building(seed, (building, edit rng) => {
    from = rng.below(2) * rng.below(40)
    page = building.drawn([building.any_door(from, from + 60 + rng.below(120), edit rng)])
    if not page.findings.any(finding => finding.source.line == 3) {
      expect joins(page, building.on_page(0, 200), building.on_page(350, -150))
    }
  })
}

fn is_blocked(page: Drawing) -> Bool {
  page.findings.any(finding => finding.problem == :blocked_door)
}

test "a door at the end of a thick wall is a way through, or the report names it" (seed: u32) {
  each_building(seed, (plain, edit rng) => {
    building = plain.thickened(15, 42, edit rng)
    if building.drawn_thickness() > 3.9 { return }

    to = 450 - rng.below(2) * rng.below(50)
    page = building.drawn([building.any_door(to - 60 - rng.below(150), to, edit rng)])
    if not page.findings.any(finding => finding.source.line == 3) {
      expect joins(page, building.on_page(0, 200), building.on_page(350, -150))
    }
  })
}

test "a door at the end of a wall isn't blocked if it has a second door, or the wall is far off" (
  seed: u32,
) {
  each_building(seed, (plain, edit rng) => {
    (near, far) = (plain.thickened(0, 50, edit rng), plain.thickened(65, 70, edit rng))
    from = 200 - rng.below(50)
    doors = [0, near.gap].map(y => near.line("door", [(from, y), (450, y)]))
    expect not is_blocked(near.drawn(doors))
    expect not is_blocked(far.drawn([far.any_door(from, 450, edit rng)]))
  })
}

test "a route through two narrow doors isn't blocked because they're rounded out of line" {
  page = draw_text("""
    page 62 62
    extent 1500 1500
    door 975,662 1024,652
    door 987,724 1036,715
    route r 1070,861 935,480
    room a smooth 750,707 1200,617 1140,320 690,410
    room b smooth 762,769 1212,679 1272,980 822,1070
    """)
  expect not is_blocked(page)
}

test "one dot that's clear straight ahead is enough for a door at 45 degrees" {
  // The door's first dot is at 27,17, so straight ahead of it x - y is 10. Room a's corner is at
  // x,y, and its wall is `gap` dots from the door along a column.
  (gap, x) = (each(3, 4, 5), each(23..=28))
  y = 44 - gap - x
  page = draw_text("""
    page 42 42
    extent 40 40
    door 28,16 24,20
    room a smooth {x},{y} {x - 10},{y + 10} {x - 20},{y} {x - 10},{y - 10}
    room b smooth 28,16 16,28 28,40 40,28
    """)
  expect is_blocked(page) == (gap <= 4 and x - y >= 10)
}

test "a door at 45 degrees isn't blocked by a partition that's beside it" {
  // The partition is in both of the door's columns, or rows, if it's on the side that leans over.
  door = each("20,20 23,23", "20,20 17,17")
  (far_a, end, far_b) = each(("18,2", "28,12", "38,22"), ("2,18", "12,28", "22,38"))
  page = draw_text("""
    page 42 42
    extent 40 40
    door {door}
    room a smooth 10,10 20,20 {end} {far_a}
    room b rows 30,30 20,20 {end} {far_b}
    """)
  expect page.findings == []
}
