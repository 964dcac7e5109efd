// Finds what stands in the way at one step of a door. It looks either along the row or column that
// crosses the door, or straight ahead at right angles to it. Those differ if the door is slanted.
import ../grid { Dot, Grid, Rect }
import ../touch { door_clearance }
import ./doorway { Doorway, slant_tolerance }

// `walls` is what doors have left of `outlines`.
pub data Ways { doorway: read Doorway, outlines: read Grid, walls: read Grid }

// What's in the row or column that crosses a door. At a slant, a partition at a post stands in the
// first ones without being in the way.
pub type Crossing = clear | past_partition | barred

// `spared` has the dots that slanted doors left for a partition's sake.
pub fn Ways.crossing(self, step: Int, spared: Set<Dot>) -> Crossing {
  barriers = @barriers(@wall_at(step))
  if barriers.is_empty() { return :clear }
  if barriers.any(dot => not spared.has(dot)) { return :barred }
  if @opened_in(@doorway.section(step)).is_empty() { :barred } else { :past_partition }
}

// Whether a voter who walks through at this step, at right angles to the door, meets no barrier.
pub fn Ways.is_clear_ahead(self, step: Int) -> Bool {
  start = @opening_at(step)

  // At a slant the way leaves this row or column, by less than it goes forward.
  var offsets = List<Int>()
  for near in step - door_clearance..=step + door_clearance {
    var barriers = @barriers(@opening_at(near))

    // Beyond the posts the door's own wall may have ended, so it's also taken to go straight on.
    if not (0 < near < @doorway.steps) {
      barriers.extend(@barriers(Dot { x: near, y: @doorway.line(near) + @doorway.depth(start) }))
    }

    for dot in barriers {
      offset = @doorway.along(@doorway.view(dot)) - @doorway.along(start)
      if 2 * offset.abs() <= @doorway.dot_size() and not @is_passed_post(dot, start) {
        offsets.push(offset)
      }
    }
  }

  // A way that only touches the corners of dots is barred if they're on both sides of it.
  not [-1, 1].all(side => offsets.any(offset => 2 * side * offset < @doorway.dot_size()))
}

// Whether a dot is the post of an opening in another face, which the way from `start` goes through.
// A door opens the faces of its own wall along columns, and not squarely, so any opening there will
// do.
fn Ways.is_passed_post(self, dot: Dot, start: Dot) -> Bool {
  is_in_own_wall = @doorway.depth(@doorway.view(dot)).abs() <= slant_tolerance
  opened = @opened_in(Rect.at(dot, 1, 1).grown(1)).map(beside => @doorway.view(beside))
  opened.any(beside => {
    is_on_the_way = not @doorway.is_ahead(beside, start) and not @doorway.is_ahead(start, beside)
    beside != @opening_at(beside.x) and (is_in_own_wall or is_on_the_way)
  })
}

// Returns the dots of wall that are near enough to block the door, in the row or column that
// crosses it at a dot of its own wall. A slanted door's line can be beside that dot, so both need
// clearance.
fn Ways.barriers(self, own: Dot) -> List<Dot> {
  line = @doorway.line(own.x)
  ends = [min(own.y, line) - door_clearance, max(own.y, line) + door_clearance]
  @walls.raised_in(Rect.around(ends.map(y => @doorway.on_page(Dot { x: own.x, y }))))
}

// Returns the dots of an area that doors have taken.
fn Ways.opened_in(self, area: Rect) -> List<Dot> {
  @outlines.raised_in(area).filter(dot => not @walls.is_raised(dot.x, dot.y))
}

// Returns the dot of wall that's nearest to the door's line at this step, or else the line's own.
fn Ways.wall_at(self, step: Int) -> Dot {
  @nearest_of(@outlines.raised_in(@doorway.section(step)))
    else Dot { x: step, y: @doorway.line(step) }
}

// Like `wall_at`, but it prefers a dot that's been opened, since the nearest may be a partition's.
fn Ways.opening_at(self, step: Int) -> Dot {
  @nearest_of(@opened_in(@doorway.section(step))) else @wall_at(step)
}

// Returns whichever of these dots is nearest to the door's line, as the door sees it.
fn Ways.nearest_of(self, dots: [Dot]) -> Dot? {
  dots.map(dot => @doorway.view(dot)).min_by(dot => @doorway.depth(dot).abs())
}
