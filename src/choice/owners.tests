import random
import ../testing/helpers { all_but_dots, all_five, pairs_where }

// Rooms with no shapes. The names from 0 up to `lines` are in the legend, in that order.
data Puzzle {
  names: List<Int>,
  lines: Int,
  requests: List<Texture?>,
  options: List<Options>,
  is_textured: List<Bool>,
  touching: List<(Int, Int)>,
}

// No room asks for a texture, and each may get any.
fn Puzzle.new(names: List<Int>, lines: Int, touching: List<(Int, Int)>) -> Puzzle {
  Puzzle {
    names,
    lines,
    requests: List.filled(names.size, none),
    options: List.filled(names.size, all_five),
    is_textured: List.filled(names.size, true),
    touching,
  }
}

fn Puzzle.random(seed: u32) -> Puzzle {
  var rng = random.new(seed), touching = List<(Int, Int)>()
  (size, crowding, name_count) = (5 + rng.below(5), 2 + rng.below(7), 3 + rng.below(9))
  for b in 0..size {
    for a in 0..b {
      if rng.below(10) < crowding { touching.push((a, b)) }
    }
  }

  var puzzle = Puzzle(List.filled_by(size, _ => rng.below(name_count)), 1 + rng.below(6), touching)
  for room in 0..size {
    if rng.below(5) == 0 { puzzle.requests[room] = rng.choice(Texture.all) }
    if rng.below(5) == 0 { puzzle.options[room] = all_but_dots }
    puzzle.is_textured[room] = rng.below(10) > 0 and puzzle.requests[room] != :smooth
  }

  puzzle
}

fn Puzzle.rooms_named(self, name: Int) -> List<Int> {
  List
    .filled_by(@names.size, room => room)
    .filter(room => @names[room] == name and @is_textured[room])
}

fn Puzzle.usual(self) -> Assignment { assignment.assign(@requests, @options, @touching) }

fn Puzzle.solve_from(self, usual: Assignment) -> Assignment {
  wishes = Wishes {
    names: List.filled_by(@lines, name => @rooms_named(name)),
    is_textured: @is_textured,
  }

  reserve(wishes, @requests, @options, @touching, usual)
}

fn Puzzle.solve(self) -> Assignment { @solve_from(@usual()) }

// Whether two rooms with one texture would make a sample mislead.
fn Puzzle.are_rivals(self, a: Int, b: Int) -> Bool {
  @is_textured[a] and @is_textured[b] and @names[a] != @names[b]
}

fn Puzzle.is_shared(self, room: Int, chosen: [Texture]) -> Bool {
  List
    .filled_by(chosen.size, other => other)
    .any(other => { @are_rivals(room, other) and chosen[room] == chosen[other] })
}

fn Puzzle.shared_lines(self, chosen: [Texture]) -> List<Int> {
  List
    .filled_by(@lines, name => name)
    .filter(name => { @rooms_named(name).any(room => @is_shared(room, chosen)) })
}

fn Puzzle.allowed(self, room: Int) -> List<Texture> {
  if @requests[room] is some(wanted) { [wanted] } else { @options[room] }
}

// Tries every way to give textures to the rooms after those that are chosen, such that none of the
// `wanted` rooms shares one with a rival.
fn Puzzle.has_solution(self, wanted: [Int], apart: [(Int, Int)], chosen: List<Texture>) -> Bool {
  room = chosen.size
  if room == @names.size { return true }
  @allowed(room).any(texture => {
    for other, taken in chosen {
      is_kept_off = @are_rivals(room, other) and (wanted.has(room) or wanted.has(other))
      if taken == texture and (is_kept_off or apart.has((other, room))) { return false }
    }

    @has_solution(wanted, apart, chosen + [texture])
  })
}

test "legend lines add no conflict, and give a room only a texture that it may get" (seed: u32) {
  puzzle = Puzzle.random(seed)
  (usual, solved) = (puzzle.usual(), puzzle.solve())
  for room, texture in solved.textures { expect puzzle.allowed(room).has(texture) }
  for (a, b) in puzzle.touching {
    if solved.textures[a] == solved.textures[b] { expect usual.textures[a] == usual.textures[b] }
  }

  if puzzle.shared_lines(usual.textures).is_empty() { expect solved == usual }
}

// Expects a line to be shared only if that can't be helped, once the earlier lines are served.
fn expect_best(puzzle: Puzzle) {
  (usual, solved) = (puzzle.usual(), puzzle.solve())
  apart = puzzle.touching.filter(pair => not usual.conflicts.has(pair))
  named = List
    .filled_by(puzzle.names.size, room => room)
    .filter(room => puzzle.requests[room] is not none)

  var wanted = List<Int>()
  for name in 0..puzzle.lines {
    // Two rooms that ask for the same texture share it whatever is chosen.
    rooms = puzzle.rooms_named(name).filter(room => {
      not named.any(
        other => puzzle.are_rivals(room, other) and puzzle.requests[room] == puzzle.requests[other]
      )
    })

    is_alone = rooms.all(room => not puzzle.is_shared(room, solved.textures))
    expect is_alone == puzzle.has_solution(wanted + rooms, apart, [])
    if is_alone { wanted += rooms }
  }
}

test "a small plan with no blank room is solved as well as by trying every choice" (seed: u32) {
  var puzzle = Puzzle.random(seed)
  for room, request in copy puzzle.requests { puzzle.is_textured[room] = request != :smooth }
  expect_best(puzzle)
}

// These seeds are fixed, since about one such plan in 2,000 isn't. A blank room can block the
// textures that an earlier line left, and the search doesn't go back to that line.
test "so is nearly every small plan with blank rooms" {
  expect_best(Puzzle.random(u32(each(0..1000))))
}

test "earlier lines get the textures that are left, and as few each as will do" {
  // The last three rooms all touch.
  puzzle = Puzzle([2, 1, 0, 0, 0, 3, 3, 3], 3, pairs_where(8, (a, _) => a >= 5))
  expect puzzle.shared_lines(puzzle.solve().textures) == [2]
}

test "a block of offices that touch at their corners leaves a texture for one of them" {
  side = each(3, 4, 7, 12, 30)
  touching = pairs_where(side * side, (a, b) => {
    (a / side - b / side).abs() <= 1 and (a % side - b % side).abs() <= 1
  })

  var puzzle = Puzzle(List.filled(side * side, 1), 1, touching)
  puzzle.names[each(0, side + 1, side * side / 2)] = 0
  solved = puzzle.solve()
  expect puzzle.shared_lines(solved.textures) == [] and solved.conflicts == []
}

test "a line that needs more textures than are left gets one, unless a later line can use it" {
  lines = each(1, 2)
  puzzle = Puzzle([0, 0, 2, 2, 2, 2, 2, 1], lines, [(0, 1)] + pairs_where(6, (a, _) => a >= 2))
  chosen = puzzle.solve().textures
  expect [0, 1].count(room => puzzle.is_shared(room, chosen)) == lines
  expect puzzle.shared_lines(chosen) == [0]
}

test "a room gets a texture of its own even if its namesake has asked for a shared one" {
  var puzzle = Puzzle([0, 0, 1, 1, 1, 1, 1, 1], 1, pairs_where(6, (a, _) => a >= 2))
  puzzle.requests[0] = :rows
  puzzle.requests[2] = :rows
  chosen = puzzle.solve().textures
  expect puzzle.is_shared(0, chosen) and not puzzle.is_shared(1, chosen)
}

test "touching rooms don't keep a conflict once the legend has freed a texture for one" {
  // The first room has every texture beside it, so the usual search may leave it in a conflict.
  touching: List<(Int, Int)> = [(0, 1), (0, 2), (0, 3), (0, 4), (0, 5)]
  puzzle = Puzzle([1, 1, 1, 1, 1, 1, 0], 1, touching)
  usual = Assignment {
    textures: [:rows, :rows, :dots, :columns, :stipple, :diagonal, :dots],
    conflicts: [(0, 1)],
  }

  solved = puzzle.solve_from(usual)
  expect solved.conflicts == [] and puzzle.shared_lines(solved.textures) == []
}

test "ending a conflict between touching rooms comes before the legend" {
  // The first room can only be rid of its conflict by taking the texture that the third gives up.
  var puzzle = Puzzle([1, 1, 1, 1, 1, 1, 0], 1, [(0, 1), (0, 2), (0, 3), (0, 4), (0, 5)])
  usual: List<Texture> = [:rows, :rows, :dots, :columns, :stipple, :diagonal, :dots]
  for room in [1, 3, 4, 5] { puzzle.requests[room] = usual[room] }
  expect puzzle.solve_from(Assignment { textures: usual, conflicts: [(0, 1)] }).conflicts == []
}
