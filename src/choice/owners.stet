// Changes rooms' textures, so that those in the legend each belong to rooms of one name.
import ../textures { Options, Tally, Texture, choices }
import ./assignment { Assignment }
import ./coloring

// `names` has the rooms of each legend line, in order. A room that's blank or smooth has no dots of
// any texture, so it's in none of those, and `is_textured` is false for it.
pub data Wishes { names: List<List<Int>>, is_textured: List<Bool> }

// `usual` is what `assignment.assign` returns for the other arguments.
pub fn reserve(
  wishes: Wishes,
  requests: [Texture?],
  options: [Options],
  touching: [(Int, Int)],
  usual: Assignment,
) -> Assignment {
  require usual.textures.size == requests.size
  require every pair in touching { 0 <= pair.0 < requests.size and 0 <= pair.1 < requests.size }
  claim result.textures.size == requests.size
  claim every room in 0..requests.size {
    if requests[room] is some(wanted) { result.textures[room] == wanted }
  }

  claim every pair in touching {
    result.conflicts.has(pair) == (result.textures[pair.0] == result.textures[pair.1])
  }

  claim every pair in result.conflicts {
    touching.has(pair) and usual.textures[pair.0] == usual.textures[pair.1]
  }

  found = search(wishes, requests, options, touching, usual.textures)
  chosen = List.filled_by(requests.size, room => requests[room] else found[room])
  conflicts = touching.filter(pair => chosen[pair.0] == chosen[pair.1])
  if conflicts.any(pair => usual.textures[pair.0] != usual.textures[pair.1]) {
    panic("the search adds no conflict")
  }

  Assignment { textures: chosen, conflicts }
}

fn search(
  wishes: Wishes,
  requests: [Texture?],
  options: [Options],
  touching: [(Int, Int)],
  usual: [Texture],
) -> List<Texture> {
  allowed = List.filled_by(requests.size, room => {
    if requests[room] is some(wanted) { Options([wanted]) } else { options[room] }
  })

  var ownership = Ownership(wishes.is_textured, requests, allowed, touching, usual)
  groups = wishes.names.map(rooms => ownership.without_hopeless(rooms))
  used = tally(ownership.textured, usual)
  if groups.all(group => is_alone(tally(group, usual), used)) { return usual }

  var unmet = List<List<Int>>()
  for group in groups {
    if not ownership.set_apart(group) { unmet.push(group) }
  }

  // Such a line will be reported anyway, so its entries only get what the later lines have left.
  for group in unmet {
    for _, entry in group.group_by(room => ownership.textures[room]) {
      if entry.size < group.size { _ = ownership.set_apart(entry) }
    }
  }

  // A room that was in a conflict may now have a way out. It tries the legend's textures last.
  eased = assignment.ease_conflicts(ownership.textures, ownership.options, touching)
  assignment.ease_conflicts(eased, allowed, touching)
}

// Counts how many of these rooms have each texture.
fn tally(rooms: [Int], chosen: [Texture]) -> Tally {
  var counts = Tally()
  for room in rooms { counts.add(chosen[room]) }
  counts
}

fn is_alone(own: Tally, all: Tally) -> Bool {
  choices.all(texture => own.get(texture) == 0 or own.get(texture) == all.get(texture))
}

// Which textures are owned so far, and textures for all the rooms that keep to that. A group is the
// rooms of one legend line.
type Ownership {
  requests: [Texture?],
  textured: List<Int>,
  named: Tally,                // the textured rooms that ask for each texture
  neighbors: List<List<Int>>,  // for each room, those that touch it and have to differ from it
  alike: List<Texture>,        // textures that no room asks for, and any that asks for none may get
  spare: List<Texture>,        // textures that no group owns yet
  options: List<Options>,      // what each room may get, now that the rest are owned
  textures: List<Texture>,
  tries_left: Int,
}

// Each try goes over the whole plan, so a large one gets fewer.
const min_tries = 16
const effort = 1_000_000

fn Ownership.new(
  is_textured: [Bool],
  requests: [Texture?],
  options: [Options],
  touching: [(Int, Int)],
  usual: [Texture],
) -> Ownership {
  textured = List.filled_by(requests.size, room => room).filter(room => is_textured[room])
  apart = touching.filter(pair => usual[pair.0] != usual[pair.1])
  Ownership {
    requests,
    textured,
    named: tally(textured.filter(room => requests[room] is not none), usual),
    neighbors: assignment.neighbors_of(requests.size, apart),
    alike: choices.filter(texture => is_like_the_rest(texture, requests, options)),
    spare: choices,
    options: copy options,
    textures: copy usual,
    tries_left: min_tries + effort / (1 + requests.size + touching.size),
  }
}

fn is_like_the_rest(texture: Texture, requests: [Texture?], options: [Options]) -> Bool {
  for room, request in requests {
    if request == texture or (request is none and not options[room].has(texture)) { return false }
  }

  true
}

fn Ownership.named_by(self, rooms: [Int]) -> Tally {
  tally(rooms.filter(room => @requests[room] is not none), @textures)
}

// Leaves out the rooms that ask for a texture which a room of another name asks for too.
fn Ownership.without_hopeless(self, rooms: [Int]) -> List<Int> {
  own = @named_by(rooms)
  rooms.filter(
    room => not (@requests[room] is some(wanted) and own.get(wanted) < @named.get(wanted))
  )
}

// Returns whether it found textures for these rooms that no other textured room has.
fn Ownership.set_apart(edit self, group: [Int]) -> Bool {
  if group.is_empty() { return true }
  for palette in @palettes_for(group) {
    if @tries_left == 0 { break }
    @tries_left -= 1
    options = @options_with(group, palette) else continue
    @textures = @choose_from(options) else continue
    @options = options
    @spare.retain(texture => not palette.has(texture))
    return true
  }

  false
}

// Returns the sets of textures that a group might own. Those that leave most to the later groups
// come first: the smallest, and of those the ones that some other room would be less able to use.
fn Ownership.palettes_for(self, group: [Int]) -> List<List<Texture>> {
  (own, used) = (@named_by(group), tally(group, @textures))
  free = @spare.filter(texture => @named.get(texture) == 0).sorted_by(texture => -used.get(texture))

  var palettes: List<List<Texture>> = [choices.filter(texture => own.get(texture) > 0)]
  for texture in free.filter(each => not @alike.has(each)) {
    palettes += palettes.map(palette => palette + [texture])
  }

  // Of the textures that are alike, it only matters how many the group takes.
  alike = free.filter(texture => @alike.has(texture))
  List
    .filled_by(alike.size + 1, count => palettes.map(palette => palette + alike[..count]))
    .flat_map(each => each)
    .filter(palette => 1 <= palette.size <= group.size)
    .sorted_by(palette => palette.size)
}

// Returns what each room may get if the group owns these textures, or none if that leaves a room
// with nothing.
fn Ownership.options_with(self, group: [Int], palette: [Texture]) -> List<Options>? {
  members = Set.of(group)
  var options = copy @options
  for room in @textured {
    is_member = members.has(room)
    options[room] =
      try Options.of(@options[room].filter(texture => palette.has(texture) == is_member))
  }

  options
}

// Returns textures that add no conflict. It first tries to move only the rooms that have to move,
// which can succeed in a plan that's too crowded to search again from the start.
fn Ownership.choose_from(self, options: [Options]) -> List<Texture>? {
  kept = List.filled_by(options.size, room => {
    if options[room].has(@textures[room]) { Options([@textures[room]]) } else { options[room] }
  })

  coloring.find(kept, @neighbors) else coloring.find(options, @neighbors)
}
