// Makes the page's background of textures, and the report's key to them. choice.stet says which
// texture each room gets, and sizes.stet which rooms are large enough to be in the key.
import ./choice { Choice, choose_textures, tells_apart }
import ./floors { Floors }
import ./grid { Dot, Grid }
import ./plan { Room }
import ./reach
import ./report { Finding, KeyEntry }
import ./sizes
import ./textures { Texture }

// The key has only the rooms whose textures can be felt, while `textures` has one for every room.
pub data Background { dots: Grid, key: List<KeyEntry>, textures: List<Texture> }

// Whether each room has any texture that it asked for, and is in the key with its texture or else
// is reported.
pub spec fn accounts_for(
  rooms: [Room],
  textures: [Texture],
  key: [KeyEntry],
  findings: [Finding],
) -> Bool {
  textures.size == rooms.size and every at, room in rooms {
    (room.texture is none or room.texture == textures[at])
      and (key.has(KeyEntry { room: room.source, texture: textures[at] })
        or is_left_blank(room, findings))
  }
}

pub spec fn is_left_blank(room: Room, findings: [Finding]) -> Bool {
  any finding in findings {
    finding.source == room.source and finding.problem is :small_room | :no_space_for_texture
  }
}

// Whether a dot is one of the texture of the room that it's in.
spec fn is_texture(floors: Floors, textures: [Texture], x: Int, y: Int) -> Bool {
  y >= 0 and any room in 0..textures.size {
    floors.has(room, x, y) and has_bit(textures[room].pattern(y), 63 - x % 64)
  }
}

// `explained` has the titles of the rooms that the legend is to have, in its order. `reserved` has
// every dot that texture has to stay off.
pub fn background(
  rooms: [Room],
  explained: [Text],
  shapes: [List<Dot>],
  floors: Floors,
  outlines: Grid,
  reserved: Grid,
  edit findings: List<Finding>,
) -> Background {
  require reserved.matches(outlines)
  claim findings.starts_with(old findings)
  claim result.dots.matches(reserved) and every y in 0..reserved.height {
    every x in 0..reserved.width { not (result.dots.has(x, y) and reserved.has(x, y)) }
  }

  claim tells_apart(rooms, floors, result.textures, findings)
  claim accounts_for(rooms, result.textures, result.key, findings)
  claim every y in 0..result.dots.height {
    every x in 0..result.dots.width {
      if result.dots.has(x, y) { is_texture(floors, result.textures, x, y) }
    }
  }

  // A sliver of texture feels like stray braille, so it's only laid where a whole fingertip fits.
  open = reach.clear_of(reserved)
  chosen = choose_textures(rooms, explained, floors, open, edit findings)
  is_large_enough = sizes.check(rooms, shapes, floors, outlines, edit findings)
  key = make_key(rooms, chosen, is_large_enough, edit findings)
  Background { dots: fill(floors, chosen, open), key, textures: chosen.textures }
}

// Lists each room that's large enough, or else reports that it's left blank.
fn make_key(
  rooms: [Room],
  chosen: Choice,
  is_large_enough: [Bool],
  edit findings: List<Finding>,
) -> List<KeyEntry> {
  var key = List<KeyEntry>()
  for at, room in rooms {
    if not is_large_enough[at] { continue }
    if chosen.is_textured[at] or chosen.textures[at] == :smooth {
      key.push(KeyEntry { room: room.source, texture: chosen.textures[at] })
    } else {
      findings.push(Finding { source: room.source, problem: :no_space_for_texture })
    }
  }

  key
}

// Lays each room's texture on the part of its floor that's `open`.
fn fill(floors: Floors, chosen: Choice, take open: Grid) -> Grid {
  var dots = Grid(open.width, open.height)
  floors.each_strip((room, strip) => {
    invariant dots.matches(open) and every y in 0..dots.height {
      every x in 0..dots.width {
        if dots.has(x, y) { is_texture(floors, chosen.textures, x, y) }
      }
    }

    if chosen.is_textured[room] { dots.fill(strip, chosen.textures[room].pattern(strip.top)) }
  })

  dots.subtract(open.inverted())
  dots
}
