// Gives every room a texture, with as few conflicts between touching rooms as it can find.
import random
import ../textures { Options, Tally, Texture, choices }

pub data Assignment { textures: List<Texture>, conflicts: List<(Int, Int)> }

// Returns a texture for each room, and the touching pairs that have the same one. `requests` has an
// entry for each room, and so does `options`, which is what a room may get if it asks for none.
pub fn assign(requests: [Texture?], options: [Options], touching: [(Int, Int)]) -> Assignment {
  require options.size == requests.size
  require every pair in touching { 0 <= pair.0 < requests.size and 0 <= pair.1 < requests.size }
  claim result.textures.size == requests.size
  claim every room in 0..requests.size {
    if requests[room] is some(wanted) { result.textures[room] == wanted }
  }

  claim every pair in touching {
    result.conflicts.has(pair) == (result.textures[pair.0] == result.textures[pair.1])
  }

  claim every pair in result.conflicts { touching.has(pair) }

  found = search(requests, options, touching)
  textures = List.filled_by(requests.size, room => {
    requests[room] else found[room] else panic("the search gives every room a texture")
  })

  conflicts = touching.filter(pair => textures[pair.0] == textures[pair.1])
  Assignment { textures, conflicts }
}

// Returns, for each room, the rooms that it's paired with.
pub fn neighbors_of(room_count: Size, pairs: [(Int, Int)]) -> List<List<Int>> {
  var neighbors = List.filled(room_count, List<Int>())
  for (a, b) in pairs {
    neighbors[a].push(b)
    neighbors[b].push(a)
  }

  neighbors
}

// An assignment that's being worked on. A room may have no texture yet, or one that clashes.
type Draft { neighbors: List<List<Int>>, options: [Options], textures: List<Texture?> }

// This is graph coloring. Nearly every room of a real plan is easy, in that some texture will be
// free for it whatever the others take, so only the rest are searched.
fn search(requests: [Texture?], options: [Options], touching: [(Int, Int)]) -> List<Texture?> {
  neighbors = neighbors_of(requests.size, touching)
  var draft = Draft { neighbors, options, textures: copy requests }
  (easy, hard) = draft.split_by_difficulty()
  draft.settle(hard)

  // A room that's too small for some texture mustn't share one while another is free. So if any
  // hard room is that small, they all get a last look. If none is, the conflicts that `settle` gave
  // up on are reported as they are. A last look could end some, and would change those plans'
  // pages.
  has_small_room = hard.any(room => options[room].size < choices.size)
  if has_small_room { draft.take_free(hard) }
  draft.spread_evenly(easy)
  draft.textures
}

// Splits the rooms that have no texture. Each easy one touches fewer rooms than it has options,
// not counting the easy ones that come after it.
fn Draft.split_by_difficulty(self) -> (List<Int>, List<Int>) {
  open = List.filled_by(@textures.size, room => room).filter(room => @textures[room] is none)
  var counts = @neighbors.map(others => others.size)
  var easy = open.filter(room => counts[room] < @options[room].size).reversed(), done = 0
  while done < easy.size {
    for other in @neighbors[easy[done]] {
      counts[other] -= 1
      if counts[other] == @options[other].size - 1 and @textures[other] is none { easy.push(other) }
    }

    done += 1
  }

  (easy.reversed(), open.filter(room => counts[room] >= @options[room].size))
}

// Counts the room's neighbors that have each texture.
fn Draft.clashes(self, room: Int) -> Tally {
  var counts = Tally()
  for other in @neighbors[room] {
    if @textures[other] is some(texture) { counts.add(texture) }
  }

  counts
}

// Gives each room the free texture that's been used least, so that few rooms feel alike.
fn Draft.spread_evenly(edit self, easy: [Int]) {
  var uses = Tally()
  for given in @textures {
    if given is some(texture) { uses.add(texture) }
  }

  for room in easy {
    clashes = @clashes(room)
    best = @best_option(room, texture => (clashes.get(texture), uses.get(texture)))
    @textures[room] = best
    uses.add(best)
  }
}

const daring_rounds = 300
const careful_rounds = 30

// Moves each room that clashes to the texture that clashes least, over and over. In the daring
// rounds, an occasional move is random, to get out of dead ends. The seed is fixed, so a plan
// always gives the same page.
fn Draft.settle(edit self, hard: [Int]) {
  for room in hard {
    clashes = @clashes(room)
    @textures[room] = @best_option(room, texture => (clashes.get(texture), 0))
  }

  var rng = random.new(1)
  for round in 0..daring_rounds + careful_rounds {
    var is_settled = true
    for room in hard {
      clashes = @clashes(room)
      if @textures[room] is some(texture) and clashes.get(texture) == 0 { continue }
      is_settled = false
      @textures[room] = if round < daring_rounds and rng.below(10) == 0 {
        @options[room][rng.below(@options[room].size)]
      } else {
        @best_option(room, texture => (clashes.get(texture), rng.below(1 << 16)))
      }
    }

    if is_settled { return }
  }
}

// If `settle` gives up, its last moves may have freed a texture for a room that still clashes.
fn Draft.take_free(edit self, hard: [Int]) {
  var has_moved = true
  while has_moved {
    has_moved = false
    for room in hard {
      clashes = @clashes(room)
      if @textures[room] is some(texture) and clashes.get(texture) == 0 { continue }
      free = @options[room].first_where(texture => clashes.get(texture) == 0) else continue
      @textures[room] = free
      has_moved = true
    }
  }
}

// Moves each room that's in a conflict to the first of its options that's free, if there is one.
pub fn ease_conflicts(
  chosen: [Texture],
  options: [Options],
  touching: [(Int, Int)],
) -> List<Texture> {
  neighbors = neighbors_of(chosen.size, touching)
  var draft = Draft { neighbors, options, textures: chosen.map(texture => some(texture)) }
  draft.take_free(List.filled_by(chosen.size, room => room))
  draft.textures.filter_map(texture => texture)
}

fn Draft.best_option(self, room: Int, cost: fn(Texture) -> (Int, Int)) -> Texture {
  @options[room].min_by(cost) else panic("there are textures to choose from")
}
