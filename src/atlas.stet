// Finds the rooms and walls that are near a place on the page, without looking at them all.
import ./geometry { Line, wall_ends, walls_of }
import ./grid { Dot, Rect }
import ./plan { Point, Room }

// Even on the largest page, a room is then on fewer tiles than its walls have dots.
const room_tile_side = 256

// Walls are looked up for nearly every door, and there are more of them.
const wall_tile_side = 64

// Lists, for each square of the page, the things whose bounds reach it. Each is known by a number.
type Tiles { side: Int, listed: Map<Dot, List<Int>> = Map(), entries: List<(Rect, Int)> = [] }

fn Tiles.add(edit self, bounds: Rect, number: Int) {
  each_tile(bounds, @side, tile => @listed.get_or_insert(tile, []).push(@entries.size))
  @entries.push((bounds, number))
}

fn Tiles.overlapping(self, area: Rect) -> Set<Int> {
  var found = Set<Int>()
  each_tile(area, @side, tile => if @listed.get(tile) is some(entries) {
    for at in entries {
      (bounds, number) = @entries[at]
      if bounds.overlaps(area) { found.add(number) }
    }
  })

  found
}

// A wall's line on the page, and the room that it's in. `from` and `to` are its ends as staff wrote
// them, for the rules that ask what rounding has changed.
pub data Wall { room: Int, line: Line, from: Point, to: Point }

pub type Atlas { shapes: [List<Dot>], walls: List<Wall>, room_tiles: Tiles, wall_tiles: Tiles }

// `shapes` has the corners of each room, in dots.
pub fn Atlas.new(rooms: [Room], shapes: [List<Dot>]) -> Atlas {
  var room_tiles = Tiles { side: room_tile_side }, wall_tiles = Tiles { side: wall_tile_side }
  var walls = List<Wall>()
  for room, corners in shapes {
    room_tiles.add(Rect.around(corners), room)
    for at, line in walls_of(corners) {
      // A long wall is listed in pieces, since a slanted one is far from most of its bounds.
      for step in 0..line.steps() + 1 by wall_tile_side {
        end = min(step + wall_tile_side, line.steps())
        wall_tiles.add(Rect.around([line.dot_at(step), line.dot_at(end)]), walls.size)
      }

      (from, to) = wall_ends(rooms[room].corners, at)
      walls.push(Wall { room, line, from, to })
    }
  }

  Atlas { shapes, walls, room_tiles, wall_tiles }
}

// Returns the corners, in dots, of the room at this position in the plan.
pub fn Atlas.corners_of(self, room: Int) -> [Dot] { @shapes[room] }

// Returns the position in the plan of each room whose bounds overlap the area.
pub fn Atlas.rooms_near(self, area: Rect) -> Set<Int> { @room_tiles.overlapping(area) }

// Returns each wall that has a dot in the area, and perhaps others that are close to it.
pub fn Atlas.walls_near(self, area: Rect) -> List<Wall> {
  @wall_tiles.overlapping(area).map(at => @walls[at])
}

inline fn each_tile(rect: Rect, side: Int, visit: fn(Dot)) {
  for y in rect.top.floor_div(side)..rect.bottom.ceil_div(side) {
    for x in rect.left.floor_div(side)..rect.right.ceil_div(side) { visit(Dot { x, y }) }
  }
}
