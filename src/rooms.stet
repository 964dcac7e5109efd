// Fills each room's open floor with its texture.
import ./floors { Floors }
import ./grid { Dot, Grid }
import ./owners { Wishes }
import ./plan { Room, Source }
import ./reach
import ./report { Finding, KeyEntry }
import ./sizes
import ./textures { Options, Texture }
import ./touch

// The key has only the rooms whose textures can be felt, while `textures` has one for every room.
pub data Background { dots: Grid, key: List<KeyEntry>, textures: List<Texture> }

// Whether every two rooms under one fingertip have different textures, or are reported.
pub spec fn tells_apart(
  rooms: [Room],
  floors: Floors,
  textures: [Texture],
  findings: [Finding],
) -> Bool {
  textures.size == rooms.size and every second in 0..rooms.size {
    every first in 0..second {
      if floors.are_near(first, second, 4) and textures[first] == textures[second] {
        names_pair(findings, rooms[first].source, rooms[second].source)
      }
    }
  }
}

pub spec fn names_pair(findings: [Finding], first: Source, second: Source) -> Bool {
  any finding in findings {
    finding.source == second and finding.problem is :same_texture(other, _) and other == first
  }
}

// Whether each room has any texture that it asked for, and is in the key with its texture or else
// is reported.
pub spec fn accounts_for(
  rooms: [Room],
  textures: [Texture],
  key: [KeyEntry],
  findings: [Finding],
) -> Bool {
  textures.size == rooms.size and every at, room in rooms {
    (room.texture is none or room.texture == textures[at])
      and (key.has(KeyEntry { room: room.source, texture: textures[at] })
        or is_left_blank(room, findings))
  }
}

pub spec fn is_left_blank(room: Room, findings: [Finding]) -> Bool {
  any finding in findings {
    finding.source == room.source and finding.problem is :small_room | :no_space_for_texture
  }
}

// Whether a dot is one of the texture of the room that it's in.
spec fn is_texture(floors: Floors, textures: [Texture], x: Int, y: Int) -> Bool {
  y >= 0 and any room in 0..textures.size {
    floors.has(room, x, y) and has_bit(textures[room].pattern(y), 63 - x % 64)
  }
}

// `explained` has the titles of the rooms that the legend is to have, in its order. `reserved` has
// every dot that texture has to stay off.
pub fn fill(
  rooms: [Room],
  explained: [Text],
  shapes: [List<Dot>],
  floors: Floors,
  outlines: Grid,
  reserved: Grid,
  edit findings: List<Finding>,
) -> Background {
  require reserved.matches(outlines)
  claim findings.starts_with(old findings)
  claim result.dots.matches(reserved) and every y in 0..reserved.height {
    every x in 0..reserved.width { not (result.dots.has(x, y) and reserved.has(x, y)) }
  }

  claim tells_apart(rooms, floors, result.textures, findings)
  claim accounts_for(rooms, result.textures, result.key, findings)
  claim every y in 0..result.dots.height {
    every x in 0..result.dots.width {
      if result.dots.has(x, y) { is_texture(floors, result.textures, x, y) }
    }
  }

  // A sliver of texture feels like stray braille, so it's only laid where a whole fingertip fits.
  open = reach.clear_of(reserved)
  felt = textures_felt(floors, rooms.size, open)
  chosen = choose_textures(rooms, explained, felt, floors, edit findings)
  is_large_enough = sizes.check(rooms, shapes, floors, outlines, edit findings)
  is_textured = List.filled_by(rooms.size, at => felt[at].has(chosen[at]))

  var key = List<KeyEntry>()
  for at, room in rooms {
    if not is_large_enough[at] { continue }
    if is_textured[at] or chosen[at] == :smooth {
      key.push(KeyEntry { room: room.source, texture: chosen[at] })
    } else {
      findings.push(Finding { source: room.source, problem: :no_space_for_texture })
    }
  }

  var dots = Grid(outlines.width, outlines.height)
  floors.each_strip((room, strip) => {
    invariant dots.matches(outlines) and every y in 0..dots.height {
      every x in 0..dots.width {
        if dots.has(x, y) { is_texture(floors, chosen, x, y) }
      }
    }

    if is_textured[room] { dots.fill(strip, chosen[room].pattern(strip.top)) }
  })

  dots.subtract(open.inverted())
  Background { dots, key, textures: chosen }
}

// Returns, for each room, the textures that would show enough dots on its open floor.
fn textures_felt(floors: Floors, room_count: Size, open: Grid) -> List<List<Texture>> {
  var counts = List.filled(room_count, [0; 6])
  floors.each_strip((room, strip) => {
    for texture in textures.choices {
      edit count = counts[room][Int(texture)]
      if count < touch.min_texture_dots { count += open.count(strip, texture.pattern(strip.top)) }
    }
  })

  counts.map(shown => {
    textures.choices.filter(texture => shown[Int(texture)] >= touch.min_texture_dots)
  })
}

// Rooms touch if one fingertip can be on both of their floors.
fn choose_textures(
  rooms: [Room],
  explained: [Text],
  felt: [List<Texture>],
  floors: Floors,
  edit findings: List<Finding>,
) -> List<Texture> {
  claim findings.starts_with(old findings)
  claim tells_apart(rooms, floors, result, findings)
  claim every at, room in rooms {
    if room.texture is some(wanted) { result[at] == wanted }
  }

  // A room with no open floor is left blank whichever it gets.
  options = felt.map(own => Options(if own.is_empty() { textures.choices } else { own }))
  (requests, touching) = (rooms.map(room => room.texture), floors.touching(touch.fingertip - 1))
  var assignment = textures.assign(requests, options, touching)
  if not explained.is_empty() {
    wishes = legend_wishes(rooms, explained, felt, assignment.textures)
    assignment = owners.reserve(wishes, requests, options, touching, assignment)
  }

  for (first, second) in assignment.conflicts {
    findings.push(Finding {
      source: rooms[second].source,
      problem: :same_texture(rooms[first].source, assignment.textures[first]),
    })
  }

  assignment.textures
}

// Whether a room shows any texture doesn't depend on which of its options it gets.
fn legend_wishes(
  rooms: [Room],
  explained: [Text],
  felt: [List<Texture>],
  chosen: [Texture],
) -> Wishes {
  is_textured = List.filled_by(rooms.size, at => felt[at].has(chosen[at]))
  var names = Map.of(explained, title => (title, List<Int>()))
  for at, room in rooms {
    if is_textured[at] and edit names.get(room.source.title) is some(same_name) {
      same_name.push(at)
    }
  }

  Wishes { names: names.values(), is_textured }
}
