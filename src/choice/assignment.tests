import ../testing/helpers { all_but_dots, all_five, pairs_where }

// No room asks for a texture, and each may get any.
fn assign_freely(count: Int, touching: [(Int, Int)]) -> Assignment {
  assign(List.filled(count, none), List.filled(count, all_five), touching)
}

// Tries every way to give textures to the rooms after those that are chosen.
fn has_solution(allowed: [List<Texture>], touching: [(Int, Int)], chosen: List<Texture>) -> Bool {
  room = chosen.size
  if room == allowed.size { return true }
  allowed[room].any(texture => {
    not touching.any(((a, b)) => b == room and chosen[a] == texture)
      and has_solution(allowed, touching, chosen + [texture])
  })
}

test "a small, crowded plan has a conflict only if it can't be avoided" (seed: u16) {
  var rng = random.new(seed)
  requests = List.filled_by(9, _ => if rng.below(4) == 0 { rng.choice(Texture.all) } else { none })
  touching = pairs_where(9, (_, _) => rng.below(10) < 7)

  // Some rooms may be too small for dots.
  small_rooms = each(0, 3, 9)
  options = List.filled_by(9, room => if room < small_rooms { all_but_dots } else { all_five })
  allowed: List<List<Texture>> =
    List.filled_by(9, room => if requests[room] is some(wanted) { [wanted] } else { options[room] })
  assignment = assign(requests, options, touching)
  expect assignment.conflicts.is_empty() == has_solution(allowed, touching, [])
  for room, texture in assignment.textures { expect allowed[room].has(texture) }
}

test "five rooms get five textures, even if they don't touch" {
  expect assign_freely(5, []).textures == choices
}

test "six rooms that all touch have just one conflict" {
  expect assign_freely(6, pairs_where(6, (_, _) => true)).conflicts.size == 1
}

test "a block of offices that touch at their corners, inside a hall, has no conflict" {
  side = each(2..=12)
  hall = side * side
  touching = pairs_where(hall + 1, (a, b) => {
    if b == hall {
      return a / side % (side - 1) == 0 or a % side % (side - 1) == 0
    }

    (a / side - b / side).abs() <= 1 and (a % side - b % side).abs() <= 1
  })

  expect assign_freely(hall + 1, touching).conflicts == []
}

test "a small room only shares a texture if none is free, even where the search gives up" {
  // The rooms of a block are written in any order, and have just enough textures between them.
  var rng = random.new(each(0..60)), places = List.filled_by(60 * 60, at => at)
  rng.shuffle(edit places)
  var touching = List<(Int, Int)>()
  for at, room in places {
    for (across, down) in [(1, 0), (-1, 1), (0, 1), (1, 1)] {
      if 0 <= at % 60 + across < 60 and places.get(at + across + 60 * down) is some(other) {
        touching.push((min(room, other), max(room, other)))
      }
    }
  }

  options = List.filled(places.size, all_but_dots)
  textures = assign(List.filled(places.size, none), options, touching).textures
  var taken = List.filled(places.size, List<Texture>())
  for (a, b) in touching {
    taken[a].push(textures[b])
    taken[b].push(textures[a])
  }

  for room, texture in textures {
    if taken[room].has(texture) { expect all_but_dots.all(other => taken[room].has(other)) }
  }
}
