// Fills each room's open floor with its texture.
import ./arms
import ./floors { Floors }
import ./grid { Dot, Grid }
import ./owners { Wishes }
import ./passages
import ./plan { Room, Source }
import ./report { Finding, KeyEntry }
import ./textures { Options, Texture }
import ./touch

// The key has only the rooms whose textures can be felt, while `textures` has one for every room.
pub data Background { dots: Grid, key: List<KeyEntry>, textures: List<Texture> }

// Whether every two rooms under one fingertip have different textures, or are reported.
pub spec fn tells_apart(
  rooms: [Room],
  floors: Floors,
  textures: [Texture],
  findings: [Finding],
) -> Bool {
  textures.size == rooms.size and every second in 0..rooms.size {
    every first in 0..second {
      if floors.are_near(first, second, 4) and textures[first] == textures[second] {
        names_pair(findings, rooms[first].source, rooms[second].source)
      }
    }
  }
}

pub spec fn names_pair(findings: [Finding], first: Source, second: Source) -> Bool {
  any finding in findings {
    finding.source == second and finding.problem is :same_texture(other, _) and other == first
  }
}

// Whether each room has any texture that it asked for, and is in the key with its texture or else
// is reported.
pub spec fn accounts_for(
  rooms: [Room],
  textures: [Texture],
  key: [KeyEntry],
  findings: [Finding],
) -> Bool {
  textures.size == rooms.size and every at, room in rooms {
    (room.texture is none or room.texture == textures[at])
      and (key.has(KeyEntry { room: room.source, texture: textures[at] })
        or is_left_blank(room, findings))
  }
}

pub spec fn is_left_blank(room: Room, findings: [Finding]) -> Bool {
  any finding in findings {
    finding.source == room.source and finding.problem is :small_room | :no_space_for_texture
  }
}

// Whether a dot is one of the texture of the room that it's in.
spec fn is_texture(floors: Floors, textures: [Texture], x: Int, y: Int) -> Bool {
  y >= 0 and any room in 0..textures.size {
    floors.has(room, x, y) and has_bit(textures[room].pattern(y), 63 - x % 64)
  }
}

// `explained` has the titles of the rooms that the legend is to have, in its order. `reserved` has
// every dot that texture has to stay off.
pub fn fill(
  rooms: [Room],
  explained: [Text],
  shapes: [List<Dot>],
  floors: Floors,
  outlines: Grid,
  reserved: Grid,
  edit findings: List<Finding>,
) -> Background {
  require reserved.matches(outlines)
  claim findings.starts_with(old findings)
  claim result.dots.matches(reserved) and every y in 0..reserved.height {
    every x in 0..reserved.width { not (result.dots.has(x, y) and reserved.has(x, y)) }
  }

  claim tells_apart(rooms, floors, result.textures, findings)
  claim accounts_for(rooms, result.textures, result.key, findings)
  claim every y in 0..result.dots.height {
    every x in 0..result.dots.width {
      if result.dots.has(x, y) { is_texture(floors, result.textures, x, y) }
    }
  }

  open = open_floor(reserved)
  felt = textures_felt(floors, rooms.size, open)
  chosen = choose_textures(rooms, explained, felt, floors, edit findings)
  is_large_enough = check_sizes(rooms, shapes, floors, outlines, edit findings)
  is_textured = List.filled_by(rooms.size, at => felt[at].has(chosen[at]))

  var key = List<KeyEntry>()
  for at, room in rooms {
    if not is_large_enough[at] { continue }
    if is_textured[at] or chosen[at] == :smooth {
      key.push(KeyEntry { room: room.source, texture: chosen[at] })
    } else {
      findings.push(Finding { source: room.source, problem: :no_space_for_texture })
    }
  }

  var dots = Grid(outlines.width, outlines.height)
  floors.each_strip((room, strip) => {
    invariant dots.matches(outlines) and every y in 0..dots.height {
      every x in 0..dots.width {
        if dots.has(x, y) { is_texture(floors, chosen, x, y) }
      }
    }

    if is_textured[room] { dots.fill(strip, chosen[room].pattern(strip.top)) }
  })

  dots.subtract(open.inverted())
  Background { dots, key, textures: chosen }
}

// A sliver of texture feels like stray braille, so it's only laid where a whole fingertip fits.
fn open_floor(reserved: Grid) -> Grid {
  claim result.matches(reserved) and every y in 0..reserved.height {
    every x in 0..reserved.width { not (result.has(x, y) and reserved.has(x, y)) }
  }

  spots = fingertip_spots(reserved)
  proof obstacles_are_out_of_reach(reserved, spots)
  spots.spread(touch.fingertip_reach)
}

// Returns, for each room, the textures that would show enough dots on its open floor.
fn textures_felt(floors: Floors, room_count: Size, open: Grid) -> List<List<Texture>> {
  var counts = List.filled(room_count, [0; 6])
  floors.each_strip((room, strip) => {
    for texture in textures.choices {
      edit count = counts[room][Int(texture)]
      if count < touch.min_texture_dots { count += open.count(strip, texture.pattern(strip.top)) }
    }
  })

  counts.map(shown => {
    textures.choices.filter(texture => shown[Int(texture)] >= touch.min_texture_dots)
  })
}

// A sharp corner hides a few dots from a finger, so it takes a fingertip's worth to be reported.
const min_narrow_part = touch.fingertip * touch.fingertip

// Returns, for each room, whether a fingertip fits anywhere between its walls.
fn check_sizes(
  rooms: [Room],
  shapes: [List<Dot>],
  floors: Floors,
  outlines: Grid,
  edit findings: List<Finding>,
) -> List<Bool> {
  claim findings.starts_with(old findings)
  claim every at in 0..min(rooms.size, result.size) {
    result[at] or is_left_blank(rooms[at], findings)
  }

  spots = fingertip_spots(outlines)
  is_large_enough = floors.rooms_with(spots)
  var narrow = out_of_reach(spots)
  narrow.subtract(outlines)
  for at, dots in floors.count_by_room(narrow) {
    if not is_large_enough[at] {
      findings.push(Finding { source: rooms[at].source, problem: :small_room })
    } else if dots >= min_narrow_part {
      findings.push(Finding { source: rooms[at].source, problem: :narrow_part(dots) })
    } else if arms.find_thin(shapes[at]) is some(dot) {
      findings.push(Finding { source: rooms[at].source, problem: :thin_arm(dot) })
    }

    if is_large_enough[at] and passages.find_shut_off(shapes[at]) is some(dot) {
      findings.push(Finding { source: rooms[at].source, problem: :cut_apart(dot) })
    }
  }

  is_large_enough
}

// Rooms touch if one fingertip can be on both of their floors.
fn choose_textures(
  rooms: [Room],
  explained: [Text],
  felt: [List<Texture>],
  floors: Floors,
  edit findings: List<Finding>,
) -> List<Texture> {
  claim findings.starts_with(old findings)
  claim tells_apart(rooms, floors, result, findings)
  claim every at, room in rooms {
    if room.texture is some(wanted) { result[at] == wanted }
  }

  // A room with no open floor is left blank whichever it gets.
  options = felt.map(own => Options(if own.is_empty() { textures.choices } else { own }))
  (requests, touching) = (rooms.map(room => room.texture), floors.touching(touch.fingertip - 1))
  var assignment = textures.assign(requests, options, touching)
  if not explained.is_empty() {
    wishes = legend_wishes(rooms, explained, felt, assignment.textures)
    assignment = owners.reserve(wishes, requests, options, touching, assignment)
  }

  for (first, second) in assignment.conflicts {
    findings.push(Finding {
      source: rooms[second].source,
      problem: :same_texture(rooms[first].source, assignment.textures[first]),
    })
  }

  assignment.textures
}

// Whether a room shows any texture doesn't depend on which of its options it gets.
fn legend_wishes(
  rooms: [Room],
  explained: [Text],
  felt: [List<Texture>],
  chosen: [Texture],
) -> Wishes {
  is_textured = List.filled_by(rooms.size, at => felt[at].has(chosen[at]))
  var names = Map.of(explained, title => (title, List<Int>()))
  for at, room in rooms {
    if is_textured[at] and edit names.get(room.source.title) is some(same_name) {
      same_name.push(at)
    }
  }

  Wishes { names: names.values(), is_textured }
}

// Returns the dots on which a fingertip can rest without touching any of these.
fn fingertip_spots(obstacles: Grid) -> Grid {
  claim is_far_side(result, obstacles)

  obstacles.spread(touch.fingertip_reach).inverted()
}

// Returns the dots that a fingertip doesn't cover from any of these spots.
fn out_of_reach(spots: Grid) -> Grid {
  claim is_far_side(result, spots)

  spots.spread(touch.fingertip_reach).inverted()
}

// Whether `far` has just the dots that are beyond a fingertip's reach of `dots`.
spec fn is_far_side(far: Grid, dots: Grid) -> Bool {
  far.matches(dots) and every y in 0..dots.height {
    every x in 0..dots.width {
      far.has(x, y) == not dots.is_near(x, y, touch.fingertip_reach)
    }
  }
}

proof fn obstacles_are_out_of_reach(obstacles: Grid, spots: Grid) {
  require is_far_side(spots, obstacles)
  claim obstacles.keeps_away_from(spots, touch.fingertip_reach)

  prove every y in 0..spots.height {
    every x in 0..spots.width {
      if obstacles.has(x, y) { not spots.is_near(x, y, touch.fingertip_reach) }
    }
  } by {
    grid.raised_dot_is_near(obstacles, x, y, touch.fingertip_reach)
  }
}
