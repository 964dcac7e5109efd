import random
import ./assignment

// Tries every way to give textures to the rooms after those that are chosen.
fn has_answer(options: [Options], neighbors: [List<Int>], chosen: List<Texture>) -> Bool {
  room = chosen.size
  room == options.size or options[room].any(texture => {
    neighbors[room].all(other => chosen.get(other) != texture)
      and has_answer(options, neighbors, chosen + [texture])
  })
}

test "it finds an answer for a dozen rooms just if there is one" (seed: u32) {
  var rng = random.new(seed), pairs = List<(Int, Int)>()
  crowding = 2 + rng.below(6)
  for b in 0..12 {
    for a in 0..b {
      if rng.below(10) < crowding { pairs.push((a, b)) }
    }
  }

  neighbors = assignment.neighbors_of(12, pairs)
  options = List.filled_by(12, _ => Options(textures.choices[rng.below(3)..3 + rng.below(3)]))
  found = find(options, neighbors)
  expect (found is not none) == has_answer(options, neighbors, [])
  if found is some(chosen) {
    expect chosen.size == 12 and pairs.all(((a, b)) => chosen[a] != chosen[b])
    for room, texture in chosen { expect options[room].has(texture) }
  }
}
