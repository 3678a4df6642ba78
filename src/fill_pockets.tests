// The option `fill_pockets`, as `generate` applies it.

import ./generator { Options, generate }
import ./models/pockets { without_pockets }
import ./rules { Rules }
import ./samples { Tile, crates_demo_goal, drawn, pushing, tiles }

const one_move = Options { min_moves: 1, max_moves: 1, obstacle_percent: 0 }

// Returns the start of a puzzle that takes one push.
fn start_of(solved: Str, fill_pockets: Bool, seed: Int) -> Text {
  (rules, goal) = (pushing(), tiles().goal(solved, incidental: ".#@"))
  puzzle = generate(rules, goal, Options { ..one_move, fill_pockets }, seed)
  expect puzzle.solution.map(step => rules.moves[step.move].name) == ["push"]
  expect puzzle.search.verdict is :shortest
  drawn(puzzle.start)
}

test "a pocket is only filled if I ask" (seed: Int) {
  expect start_of("*@.#??", false, seed) == "o$@#.."
  expect start_of("*@.#??", true, seed) == "o$@###"
}

test "a pocket that touches open floor at a corner is filled" (seed: Int) {
  expect start_of("*@.#\n###?", false, seed) == "o$@#\n###."
  expect start_of("*@.#\n###?", true, seed) == "o$@#\n####"
}

test "floor beside a target or a piece isn't a pocket" (seed: Int) {
  expect start_of("*@.#?o?#??", true, seed) == "o$@#.o.###"
  expect start_of("*@.#?*?#?", true, seed) == "o$@#.*.##"
}

// test/pockets.sh times this, and runs a larger one.
test "a pocket may be nearly all of a large board" {
  solved = "*@.#" + "?".repeat(196) + "\n####" + "?".repeat(196) + "\n{"?".repeat(200)}".repeat(198)
  expect start_of(solved, true, each(0..3))
    == "o$@" + "#".repeat(197) + "\n{"#".repeat(200)}".repeat(199)
}

test "a saved Sokoban level comes back with only its pockets changed" {
  set_time_limit(120s)
  goal = crates_demo_goal()
  options = Options { min_moves: 30, max_moves: 50, obstacle_percent: 60 }
  seed = each(0..10)
  off = generate(pushing(), goal, options, seed)
  on = generate(pushing(), goal, Options { ..options, fill_pockets: true }, seed)
  expect on.solution == off.solution and on.cost == off.cost and on.search == off.search
  expect drawn(on.start) == without_pockets(drawn(off.start))
  expect drawn(on.start).count("#") - drawn(off.start).count("#")
    == [1, 0, 1, 0, 0, 0, 1, 1, 0, 1][seed]
}

test "floor that the goal drew stays, whether or not a win depends on it" (seed: Int) {
  expect start_of("*@.#.??", true, seed) == "o$@#.##"

  (rules, goal) = (pushing(), tiles().goal("*@?#.??", incidental: "@"))
  puzzle = generate(rules, goal, Options { ..one_move, fill_pockets: true }, seed)
  expect drawn(puzzle.start) == "o$@#.##"
  expect rules.play(puzzle.start, puzzle.solution) is some(end) and goal.is_met(end)
}

fn hopping() -> Rules<Tile> {
  var rules = Rules<Tile>.new(:floor, :wall)
  rules.add("hop", tiles().patch("@#.", ".#@"))
  rules
}

test "floor that a hop lands on stays, though it's walled in" (seed: Int) {
  options = Options { min_moves: 3, max_moves: 3, obstacle_percent: 0, fill_pockets: true }
  expect drawn(generate(hopping(), tiles().goal("??????+##??"), options, seed).start)
    == "@#.#.#o####"
}

test "the report is about the board whose pockets are filled" (seed: Int) {
  goal = tiles().goal("?#.#.#+", incidental: ".#")
  options = Options { min_moves: 2, max_moves: 2, obstacle_percent: 0 }

  // The keeper can hop into the pocket on its left, which is one more board to look at.
  off = generate(hopping(), goal, options, seed)
  expect drawn(off.start) == ".#@#.#o" and off.search.boards_seen == 3

  on = generate(hopping(), goal, Options { ..options, fill_pockets: true }, seed)
  expect drawn(on.start) == "##@#.#o" and on.search.boards_seen == 2
}
