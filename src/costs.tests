// Puzzles whose moves have costs.

import ./generator { NoPuzzle, Options, Puzzle, SearchReport, generate }
import ./models/games { least_cost }
import ./rules { Rules }
import ./samples { Tile, drawn, pushing, readme_picture, tiles }

fn limits(min_moves: Size, max_moves: Size) -> Options {
  Options { min_moves, max_moves, max_attempts: 4 }
}

fn puzzle_of(rules: Rules<Tile>, picture: Str, options: Options, seed: Int) -> Puzzle<Tile> {
  generate(rules, tiles().goal(picture, incidental: ".@"), options, seed)
}

const corner = "*@.\n...\n..."

test "with free walks, the limits count pushes" (seed: Int) {
  puzzle = puzzle_of(pushing(walk: 0), corner, limits(2, 2), seed)
  expect puzzle.start.cells[4] is :crate and puzzle.cost == 2
  expect puzzle.solution.size >= 4 and puzzle.search.verdict is :shortest
  expect puzzle_of(pushing(walk: 0), corner, limits(3, 3), seed) fails NoPuzzle { stuck: 4, .. }
}

test "if every move is free, every candidate is stuck" (seed: Int) {
  for options in [limits(1, 1), limits(2, 9), limits(1, 1 << 56)] {
    expect puzzle_of(pushing(0, 0), corner, options, seed) fails NoPuzzle { stuck: 4, .. }
  }
}

test "boards that free moves reach count toward max_boards" (seed: Int) {
  options = Options { ..limits(2, 2), max_boards: 1 }
  expect puzzle_of(pushing(walk: 0), corner, options, seed) fails NoPuzzle { unproved: 4, .. }

  kept = puzzle_of(pushing(walk: 0), corner, Options { ..options, keep_unproved: true }, seed)
  expect kept.cost == 2
  expect kept.search == SearchReport { verdict: :at_least(0), moves_saved: 0, boards_seen: 1 }
}

test "a puzzle's cost is within the limits, and no step takes it over" (seed: Int) {
  puzzle = puzzle_of(pushing(push: 3), "*@....", limits(10, 11), seed)
  expect drawn(puzzle.start) == "o..$.@" and puzzle.solution.size == 4
  expect puzzle.cost == 10 and puzzle.search.verdict is :shortest
  expect puzzle_of(pushing(push: 3), "*@....", limits(11, 11), seed) fails NoPuzzle { stuck: 4, .. }
}

test "backward play measures distance by the cheapest way, and not the first" (seed: Int) {
  var rules = Rules<Tile>.new(:floor, :wall)
  rules.add("jump", tiles().patch("@..", "..@"), cost: 3)
  rules.add("walk", tiles().patch("@.", ".@"), cost: 5)
  rules.add("walk", tiles().patch("@.", ".@"), cost: 1)

  puzzle = puzzle_of(rules, "+....", limits(4, 4), seed)
  expect drawn(puzzle.start) == "o...@" and puzzle.search.verdict is :shortest
  expect puzzle.solution.map(step => rules.moves[step.move]).map(move => "{move.name} {move.cost}")
    == List.filled(4, "walk 1")
}

test "a puzzle's cost, and what a shortcut saved, agree with a model" {
  (walk, push) = each((0, 1), (1, 0), (1, 4), (3, 2))
  options = Options { min_moves: 3, max_moves: 14, obstacle_percent: 70, max_attempts: 1 }
  var checked = 0
  for seed in 0..8 {
    puzzle = puzzle_of(pushing(walk, push), readme_picture, options, seed) catch _ { continue }
    expect least_cost(drawn(puzzle.start), walk, push) == puzzle.cost and 3 <= puzzle.cost <= 14

    cramped = Options { ..options, max_boards: 1, keep_unproved: true }
    unsearched = puzzle_of(pushing(walk, push), readme_picture, cramped, seed)
    expect puzzle.search.moves_saved == unsearched.cost - puzzle.cost
    checked += 1
  }

  expect checked >= 4
}

// The limits aren't multiples of the costs, so growth must stop short of max_moves.
test "multiplying the costs and the limits gives the same puzzle" {
  (walk, seed) = (each(0, 1), each(0..4))
  plain = puzzle_of(pushing(walk, 1), readme_picture, limits(4, 7), seed)
  scaled = puzzle_of(pushing(1000 * walk, 1000), readme_picture, limits(3001, 7999), seed)
  expect scaled.start == plain.start and scaled.solution == plain.solution
  expect scaled.cost == 1000 * plain.cost
}

// The hop leaves the middle cell undecided. If it's filled with floor, the keeper can step across.
test "a start that free moves alone can win is too easy" {
  var rules = Rules<Tile>.new(:floor, :wall)
  rules.add("hop", tiles().patch("@_.", "._@"))
  rules.add("step", tiles().patch("@.", ".@"), cost: 0)
  options = Options { min_moves: 1, max_moves: 1, obstacle_percent: 0, max_attempts: 4 }
  expect puzzle_of(rules, "+?.", options, 0) fails NoPuzzle { too_easy: 4, .. }
  expect drawn(puzzle_of(rules, "+?.", Options { ..options, obstacle_percent: 100 }, 0).start)
    == "o#@"
}

// The keeper has to walk the length of the corridor between its pulls.
test "a piece that moves for free can cross the board, however small the breadth" {
  options = Options { ..limits(2, 2), breadth: 1 }
  hall = "#".repeat(30)
  picture = "*..{hall}..*\n##.{hall}.##\n##@{".".repeat(30)}.##"
  expect puzzle_of(pushing(walk: 0), picture, options, each(0..3)).cost == 2
}
