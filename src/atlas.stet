// Finds the rooms that are near a place on the page, without looking at them all.
import ./grid { Dot, Rect }

// Even on the largest page, a room is then on fewer tiles than its walls have dots.
const tile_side = 256

// `tiles` lists the rooms whose bounds reach each square of the page.
pub type Atlas { shapes: [List<Dot>], bounds: List<Rect>, tiles: Map<Dot, List<Int>> }

pub fn Atlas.new(shapes: [List<Dot>]) -> Atlas {
  bounds = shapes.map(corners => Rect.around(corners))
  var tiles = Map<Dot, List<Int>>()
  for room, rect in bounds {
    each_tile(rect, tile => tiles.get_or_insert(tile, []).push(room))
  }

  Atlas { shapes, bounds, tiles }
}

// Returns the corners of each room whose bounds overlap the area.
pub fn Atlas.near(self, area: Rect) -> List<List<Dot>> {
  @rooms_near(area).map(room => copy @shapes[room])
}

// Returns the positions of those rooms in the plan.
pub fn Atlas.rooms_near(self, area: Rect) -> Set<Int> {
  var found = Set<Int>()
  each_tile(area, tile => if @tiles.get(tile) is some(rooms) {
    for room in rooms {
      if @bounds[room].overlaps(area) { found.add(room) }
    }
  })

  found
}

inline fn each_tile(rect: Rect, visit: fn(Dot)) {
  for y in rect.top.floor_div(tile_side)..rect.bottom.ceil_div(tile_side) {
    for x in rect.left.floor_div(tile_side)..rect.right.ceil_div(tile_side) { visit(Dot { x, y }) }
  }
}
