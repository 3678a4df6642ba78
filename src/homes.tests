// Puzzles whose pieces have to start away from home.

import ./generator { NoPuzzle, Options, Puzzle, generate }
import ./models/games { least_cost }
import ./samples { Tile, drawn, large_goal, pushing, readme_goal, tiles }

// Only the second crate can be pulled off its target.
fn in_a_row(options: Options, seed: Int) -> Puzzle<Tile> {
  generate(pushing(), tiles().goal("**@..", incidental: ".@"), options, seed)
}

const up_to_five = Options { min_moves: 1, max_moves: 5, max_attempts: 4 }

test "a start has min_away empty homes" (seed: Int) {
  puzzle = in_a_row(Options { ..up_to_five, min_away: 1 }, seed)
  expect puzzle.cost == 2 and drawn(puzzle.start) is "*o$.@" | "*o.$@"
}

test "too few empty homes count as at_home, whatever keep_unproved says" (seed: Int) {
  for (min_away, keep_unproved) in [(2, false), (2, true), (3, false), (3, true)] {
    options = Options { ..up_to_five, min_away, keep_unproved }
    expect in_a_row(options, seed) fails NoPuzzle { stuck: 0, too_easy: 0, unproved: 0, at_home: 4 }
  }
}

test "a candidate that's short of min_moves is stuck, unless the goal has too few homes" {
  options = Options { ..up_to_five, min_moves: 3, min_away: each(1, 2) }
  expect in_a_row(options, 0) fails NoPuzzle { stuck: 4, at_home: 0, .. }

  hopeless = Options { ..options, min_away: 3, max_attempts: 1 << 56 }
  expect in_a_row(hopeless, 0) fails NoPuzzle(counts) and counts == NoPuzzle { at_home: 1 << 56 }
}

// A pull to the left is a dead end, and puts the crate on the keeper's home, which doesn't fill it.
test "a short line with enough empty homes beats a long one without" {
  goal = tiles().goal(".+*####\n#.#####\n#......", incidental: ".")
  options = Options { min_moves: 1, max_moves: 9, min_away: 2, max_attempts: 4 }
  expect generate(pushing(), goal, Options { ..options, min_away: 1 }, 0).cost == 7
  expect drawn(generate(pushing(), goal, options, 0).start) == "@*o####\n#.#####\n#......"

  // Backward play reaches a cost of 2, so this isn't stuck.
  longer = Options { ..options, min_moves: 2 }
  expect generate(pushing(), goal, longer, 0) fails NoPuzzle { stuck: 0, at_home: 4, .. }
}

test "free moves may empty a home after the last paid one" (seed: Int) {
  goal = tiles().goal("*.+.", incidental: ".")
  options = Options { min_moves: 1, max_moves: 1, min_away: 2 }
  expect drawn(generate(pushing(walk: 0), goal, options, seed).start) == "o$o@"
}

test "the README's goal gives puzzles of 8 to 12 pushes, with no crate on a target" {
  set_time_limit(120s)
  goal = readme_goal()
  options = Options { min_moves: 8, max_moves: 12, min_away: 2 }
  puzzle = generate(pushing(walk: 0), goal, options, each(0..20))
  expect puzzle.search.verdict is :shortest and not drawn(puzzle.start).has('*')
  expect least_cost(drawn(puzzle.start), walk: 0, push: 1) == puzzle.cost and 8 <= puzzle.cost <= 12
}

test "growth heads for homes that are far apart, with or without free walks" {
  goal = large_goal(15, keeper: (7, 7), crates: [(2, 2), (12, 3), (7, 12)])
  (walk, max_moves) = each((0, 4), (1, 45))
  options = Options { min_moves: 3, max_moves, min_away: 3, max_attempts: 1, breadth: 20 }
  expect not drawn(generate(pushing(walk), goal, options, each(0..3)).start).has('*')
}

test "growth gives up a home that can't be emptied, and goes on to the others" {
  goal = large_goal(15, keeper: (7, 7), crates: [(7, 5), (2, 12), (12, 12)], walls: [
    (7, 3),
    (5, 5),
    (9, 5),
    (7, 6),
  ])
  options = Options { min_moves: 2, max_moves: 3, min_away: 2, max_attempts: 1, breadth: 20 }
  seed = each(0..3)
  puzzle = generate(pushing(walk: 0), goal, options, seed)
  expect drawn(puzzle.start).count("*") == 1 and drawn(puzzle.start).count("#") > 150

  all_three = Options { ..options, min_away: 3 }
  expect generate(pushing(walk: 0), goal, all_three, seed) fails NoPuzzle { at_home: 1, .. }
}

test "a candidate is stuck if its only home can't be emptied" {
  goal = large_goal(15, keeper: (7, 7), crates: [(0, 0)], walls: [(2, 0), (0, 2)])
  options = Options { min_moves: 1, max_moves: 3, min_away: 1, max_attempts: 1 }
  expect generate(pushing(), goal, options, 0) fails NoPuzzle { stuck: 1, .. }
}
