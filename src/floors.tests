type Place = Int where 0 <= it <= 13
type Shape = List<(Place, Place)> where 3 <= it.size <= 5
type Shapes = List<Shape> where it.size <= 5

fn corners_of(shape: [(Place, Place)]) -> List<Dot> { shape.map(((x, y)) => Dot { x, y }) }

// The plain version: a dot is inside if an odd number of walls pass through it or to its left.
fn is_inside(shape: Shape, x: Int, y: Int) -> Bool {
  var inside = false
  for at, (x1, y1) in shape {
    (x2, y2) = shape[(at + 1) % shape.size]
    if (y1 <= y) != (y2 <= y) and F64(x1) + F64((x2 - x1) * (y - y1)) / F64(y2 - y1) <= F64(x) {
      inside = not inside
    }
  }

  inside
}

fn area_by_trapezoids(shape: Shape) -> Int {
  List
    .filled_by(shape.size, at => {
      (x1, y1) = shape[at]
      (x2, y2) = shape[(at + 1) % shape.size]
      (x2 - x1) * (y1 + y2)
    })
    .sum()
    .abs()
}

fn plain_room_at(shapes: Shapes, x: Int, y: Int) -> Int? {
  rooms = List.filled_by(shapes.size, room => room).filter(room => is_inside(shapes[room], x, y))
  try rooms.min_by(room => (area_by_trapezoids(shapes[room]), -room))
}

test "each dot belongs to the smallest room around it" (shapes: Shapes) {
  floors = Floors(14, shapes.map(shape => corners_of(shape)))
  for y in -1..15 {
    for x in -1..15 {
      expect floors.room_at(Dot { x, y }) == plain_room_at(shapes, x, y)
    }
  }

  floors.each_strip((room, strip) => {
    expect strip.left < strip.right
    for x in strip.left..strip.right { expect plain_room_at(shapes, x, strip.top) == room }
  })
}

test "a booth is on top of its hall, whichever is written first" {
  booth = corners_of([(2, 2), (4, 2), (4, 4), (2, 4)])
  hall = corners_of([(0, 0), (9, 0), (9, 9), (0, 9)])
  var dots = Grid(10, 10)
  dots.raise(Dot { x: 3, y: 3 })
  expect Floors(10, [booth, hall]).rooms_with(dots) == [true, false]
  expect Floors(10, [hall, booth]).rooms_with(dots) == [false, true]
}

type Gap = Int where 0 <= it <= 4

test "the rooms that touch are those that a search of every dot finds" (
  shapes: Shapes,
  reach: Gap,
) {
  var owned = List<(Int, Int, Int)>(), expected = Set<(Int, Int)>()
  for y in 0..14 {
    for x in 0..14 {
      if plain_room_at(shapes, x, y) is some(room) { owned.push((x, y, room)) }
    }
  }

  for (x1, y1, a) in owned {
    for (x2, y2, b) in owned {
      if a < b and (x1 - x2).abs() <= reach and (y1 - y2).abs() <= reach { expected.add((a, b)) }
    }
  }

  floors = Floors(14, shapes.map(shape => corners_of(shape)))
  expect floors.touching(reach) == expected.keys().sorted()
}

test "rooms touch across a thick wall or a corner, as far as the reach" {
  (x, y) = (each(0..10), each(4..10))
  first = corners_of([(0, 0), (4, 0), (4, 4), (0, 4)])
  second = corners_of([(x, y), (x + 4, y), (x + 4, y + 4), (x, y + 4)])
  expect Floors(14, [first, second]).touching(4).is_empty() == (x > 7 or y > 7)
}
