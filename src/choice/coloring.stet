// Looks for textures with no conflict at all. When rooms have only three or four to choose from,
// most choices force others, and following those finds answers that `assignment.assign` misses.
import ../textures { Options, Texture }

// A room was given a texture, when the trail was so long.
data Guess { room: Int, texture: Texture, trail_size: Int }

type Backtracker {
  left: List<u8>,  // for each room, a bit for each texture that it may still get
  chosen: List<Texture?>,
  trail: List<(Int, u8)> = [],  // rooms, and what they had left before each change
  waiting: List<Deque<Int>>,    // rooms by how many textures they have left, or once had
}

fn bit(texture: Texture) -> u8 { u8(1) << Int(texture) }

// It gives up after this many dead ends, and one more for each room.
const max_dead_ends = 2000

// Returns one of its options for each room, which none of its neighbors has. Returns none if
// there's no answer, or if it gives up.
pub fn find(options: [Options], neighbors: [List<Int>]) -> List<Texture>? {
  var state = Backtracker {
    left: options.map(own => u8(own.sum(texture => Int(bit(texture))))),
    chosen: List.filled(options.size, none),
    waiting: List.filled_by(Texture.all.size + 1, _ => Deque<Int>()),
  }

  for room in 0..options.size { state.enqueue(room) }

  var guesses = List<Guess>(), dead_ends = 0, stuck: Int? = none
  while state.tightest_room() is some(tightest) {
    // Going back to the room that was stuck skips the guesses that had nothing to do with it.
    room = if stuck is some(last) and state.chosen[last] is none { last } else { tightest }
    if Texture.all.first_where(texture => state.left[room] & bit(texture) != 0) is some(texture) {
      guesses.push(Guess { room, texture, trail_size: state.trail.size })
      state.chosen[room] = texture
      for other in neighbors[room] { state.rule_out(other, texture) }
    } else {
      dead_ends += 1
      stuck = room
      if dead_ends > max_dead_ends + options.size { return none }
      state.take_back(try guesses.pop())
    }
  }

  state.chosen.filter_map(texture => texture)
}

fn Backtracker.enqueue(edit self, room: Int) { @waiting[@left[room].count_ones()].push_back(room) }

// Returns a room with no texture yet, and the fewest to choose from.
fn Backtracker.tightest_room(edit self) -> Int? {
  for count in 0..@waiting.size {
    while @waiting[count].first() is some(room) {
      if @chosen[room] is none and @left[room].count_ones() == count { return room }
      _ = @waiting[count].pop_front()
    }
  }

  none
}

fn Backtracker.rule_out(edit self, room: Int, texture: Texture) {
  if @chosen[room] is not none or @left[room] & bit(texture) == 0 { return }
  @trail.push((room, @left[room]))
  @left[room] &= ~bit(texture)
  @enqueue(room)
}

// Undoes the latest guess, and doesn't make it again.
fn Backtracker.take_back(edit self, guess: Guess) {
  while @trail.size > guess.trail_size and @trail.pop() is some((room, left)) {
    @left[room] = left
    @enqueue(room)
  }

  @chosen[guess.room] = none
  @rule_out(guess.room, guess.texture)
}
