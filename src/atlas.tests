// These are on both sides of the edges between tiles.
const places = [-3, 0, 1, 254, 255, 256, 257, 511, 512, 900]

type Place = Int where 0 <= it < 10
type Corner = (Place, Place)

fn dot_at(corner: Corner) -> Dot { Dot { x: places[corner.0], y: places[corner.1] } }

// The atlas only keeps the points that staff wrote, so any will do.
fn rooms_for(shapes: [List<Dot>]) -> List<Room> {
  source = plan.Source { line: 1, title: "room r" }
  shapes.map(dots => Room { source, texture: none, corners: dots.map(_ => Point { x: 0, y: 0 }) })
}

test "the rooms near an area are those that a search of them all finds" (
  triangles: List<(Corner, Corner, Corner)>,
  first: Corner,
  last: Corner,
) {
  shapes = triangles.map(((a, b, c)) => [a, b, c].map(corner => dot_at(corner)))
  (from, to) = (dot_at(first), dot_at(last))
  expected = shapes.filter(corners => {
    corners.any(dot => dot.x >= min(from.x, to.x))
      and corners.any(dot => dot.x <= max(from.x, to.x))
      and corners.any(dot => dot.y >= min(from.y, to.y))
      and corners.any(dot => dot.y <= max(from.y, to.y))
  })

  atlas = Atlas(rooms_for(shapes), shapes)
  found = atlas.rooms_near(Rect.around([from, to])).map(room => copy atlas.corners_of(room))
  expect found.size == expected.size and expected.all(corners => found.has(corners))
}

test "a wall is near each of its dots, and is found only once" (a: Corner, b: Corner) {
  (from, to) = (dot_at(a), dot_at(b))
  shapes: List<List<Dot>> = [[from, to]]
  atlas = Atlas(rooms_for(shapes), shapes)
  for dot in geometry.trace_path([from, to]) {
    expect atlas.walls_near(Rect.at(dot, 1, 1)).map(wall => wall.line)
      == [Line { from, to }, Line { from: to, to: from }]
  }
}
