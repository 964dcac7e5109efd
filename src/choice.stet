// Chooses a texture for each room. The three modules in choice/ do the searching:
//
//   assignment   always runs. It keeps touching rooms apart where it can, and never fails
//   owners       then runs if rooms are in the legend. It tries to set textures aside for each line
//   coloring     tests each of those tries. It finds textures that add no conflict, or gives up
//
// They know a room only by its position in the plan.
import ./choice/assignment
import ./choice/owners { Wishes }
import ./floors { Floors }
import ./grid { Grid }
import ./plan { Room, Source }
import ./report { Finding }
import ./textures { Options, Tally, Texture }
import ./touch

// Each has an entry for every room. One that's smooth or left blank isn't textured.
pub data Choice { textures: List<Texture>, is_textured: List<Bool> }

// Whether every two rooms under one fingertip have different textures, or are reported.
pub spec fn tells_apart(
  rooms: [Room],
  floors: Floors,
  textures: [Texture],
  findings: [Finding],
) -> Bool {
  textures.size == rooms.size and every second in 0..rooms.size {
    every first in 0..second {
      if floors.are_near(first, second, 4) and textures[first] == textures[second] {
        names_pair(findings, rooms[first].source, rooms[second].source)
      }
    }
  }
}

pub spec fn names_pair(findings: [Finding], first: Source, second: Source) -> Bool {
  any finding in findings {
    finding.source == second and finding.problem is :same_texture(other, _) and other == first
  }
}

// `explained` has the titles of the rooms that the legend is to have, in its order. `open` has the
// dots where texture may be.
pub fn choose_textures(
  rooms: [Room],
  explained: [Text],
  floors: Floors,
  open: Grid,
  edit findings: List<Finding>,
) -> Choice {
  claim findings.starts_with(old findings)
  claim tells_apart(rooms, floors, result.textures, findings)
  claim every at, room in rooms {
    if room.texture is some(wanted) { result.textures[at] == wanted }
  }

  felt = textures_felt(floors, rooms.size, open)
  is_textured = List.filled_by(rooms.size, at => shows_texture(rooms[at], felt[at]))

  // A room with no open floor is left blank whichever it gets.
  options = felt.map(own => Options(if own.is_empty() { textures.choices } else { own }))
  requests = rooms.map(room => room.texture)

  // Rooms touch if one fingertip can be on both of their floors.
  touching = floors.touching(touch.fingertip - 1)
  var assigned = assignment.assign(requests, options, touching)
  if not explained.is_empty() {
    wishes = legend_wishes(rooms, explained, is_textured)
    assigned = owners.reserve(wishes, requests, options, touching, assigned)
  }

  for (first, second) in assigned.conflicts {
    findings.push(Finding {
      source: rooms[second].source,
      problem: :same_texture(rooms[first].source, assigned.textures[first]),
    })
  }

  Choice { textures: assigned.textures, is_textured }
}

// Returns, for each room, the textures that would show enough dots on its open floor.
fn textures_felt(floors: Floors, room_count: Size, open: Grid) -> List<List<Texture>> {
  var counts = List.filled(room_count, Tally())
  floors.each_strip((room, strip) => {
    for texture in textures.choices {
      if counts[room].get(texture) < touch.min_texture_dots {
        counts[room].add(texture, open.count(strip, texture.pattern(strip.top)))
      }
    }
  })

  counts.map(shown => {
    textures.choices.filter(texture => shown.get(texture) >= touch.min_texture_dots)
  })
}

// A room that asks for no texture gets one of those that are `felt`, so it doesn't matter which.
fn shows_texture(room: Room, felt: [Texture]) -> Bool {
  if room.texture is some(wanted) { felt.has(wanted) } else { not felt.is_empty() }
}

fn legend_wishes(rooms: [Room], explained: [Text], is_textured: [Bool]) -> Wishes {
  var names = Map.of(explained, title => (title, List<Int>()))
  for at, room in rooms {
    if is_textured[at] and edit names.get(room.source.title) is some(same_name) {
      same_name.push(at)
    }
  }

  Wishes { names: names.values(), is_textured }
}
