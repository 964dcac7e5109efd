// A floor plan as staff describe it, in their own units.
import ./grid { max_side }
import ./stamp { Stamp }
import ./textures { Texture }

pub const max_coordinate = 0xFFFF_FFFF

// A route is two dots wide, so a page needs three to show any distance at all.
pub const min_page_side = 3

pub type PageSide = Int where min_page_side <= it <= max_side
pub type Length = Int where 1 <= it <= max_coordinate
pub type Coordinate = Int where 0 <= it <= max_coordinate

// The page's size is in dots. The extent is the size of what it shows, in the plan's units.
pub data Page { width: PageSide, height: PageSide }
pub data Extent { width: Length, height: Length }
pub data Point { x: Coordinate, y: Coordinate }

// Where a feature was written, and what the report calls it, as in "room hall".
pub data Source { line: Int, title: Text }

// If it asks for no texture, one is chosen for it.
pub data Room { source: Source, texture: Texture?, corners: List<Point> }
pub data Door { source: Source, from: Point, to: Point } where from != to
pub data Route { source: Source, points: List<Point> }

// A symbol or a label, whose middle belongs at the point.
pub data Sign { source: Source, point: Point, stamp: Stamp }

// What a legend line explains: the rooms with this title, the routes, or the symbols or labels with
// these dots.
pub type Subject = room(title: Text) | route | sign(Stamp)

// A word is its braille cells.
pub type Word = List<u8> where it.size > 0
pub data LegendLine { source: Source, meaning: List<Word> }

// Every point in it is within its extent. The legend is in the order of the plan's lines.
pub data Plan {
  page: Page,
  extent: Extent,
  rooms: List<Room> = [],
  doors: List<Door> = [],
  routes: List<Route> = [],
  symbols: List<Sign> = [],
  labels: List<Sign> = [],
  legend: Map<Subject, LegendLine> = Map(),
  corner: Source? = none,
}

pub fn Extent.contains(self, point: Point) -> Bool { point.x <= @width and point.y <= @height }

pub spec fn Plan.has_routes_within_extent(self) -> Bool {
  every route in @routes {
    every point in route.points { @extent.contains(point) }
  }
}
