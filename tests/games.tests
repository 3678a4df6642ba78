// Other games, described as a user of the package would.

import backward { Cell, Cost, Direction, Goal, Legend, NoPuzzle, Options, Rules }

// This cell owns memory, which the samples' tiles don't.
data Square { label: Text }

Square is Cell {
  fn terrain(self) -> Square {
    Square { label: if @label == "#" { "#" } else { "." } }
  }
}

fn labels(symbols: Str) -> Legend<Square> {
  Legend.new(symbols.char_list().map(symbol => (symbol, [Square { label: "{symbol}" }].list())))
}

fn no_moves() -> Rules<Square> { Rules.new(Square { label: "." }, Square { label: "#" }) }

// A separate solver found that 53 of this jam's 211 positions win, and none is over 8 moves from
// one.
test "a traffic jam with many winning positions grows as hard as it can be" {
  legend = labels(".<->^|vRS")
  var rules = no_moves()
  for (car, direction) in [
    ("RS", Direction.right),
    ("<>", :right),
    ("<->", :right),
    ("^v", :down),
    ("^|v", :down),
  ] {
    rules.add("forward", legend.patch("{car}.", ".{car}"), [direction])
    rules.add("reverse", legend.patch(".{car}", "{car}."), [direction])
  }

  goal = legend.goal("<>^..^\n^.|<>v\nv.v.RS\n<->^.^\n.^.v.|\n.v<>.v", incidental: ".<->^|v")
  puzzle = backward.generate(rules, goal, Options { min_moves: 8, max_moves: 30 }, each(0..3))
  expect puzzle.solution.size == 8 and puzzle.search.verdict is :shortest
}

// Three tiles in a square have a cycle of 12 positions, so only one is 6 moves from the goal.
test "sliding tiles grow on a board with nothing undecided" {
  legend = labels(".123")
  var rules = no_moves()
  for tile in 1..=3 { rules.add("slide", legend.patch("{tile}.", ".{tile}")) }

  puzzle =
    backward.generate(rules, legend.goal("12\n3."), Options { min_moves: 1, max_moves: 30 }, 0)
  expect puzzle.solution.size == 6
  expect puzzle.start.cells.map(square => square.label).join("") == ".321"
}

test "the 8-puzzle has 8 homes, and can start with no tile in its place" {
  set_time_limit(120s)
  legend = labels(".12345678")
  var rules = no_moves()
  for tile in 1..=8 { rules.add("slide", legend.patch("{tile}.", ".{tile}")) }

  goal = legend.goal("123\n456\n78.")
  options = Options { min_moves: 16, max_moves: 24, min_away: 8 }
  seed = each(0..5)
  puzzle = backward.generate(rules, goal, options, seed)
  for tile in 1..=8 { expect puzzle.start.cells[tile - 1].label != "{tile}" }
  expect backward.generate(rules, goal, Options { ..options, min_away: 9 }, seed) fails NoPuzzle {
    at_home: 100,
    ..,
  }
}

fn fifteen_goal() -> Goal<Square> { labels(".123456789ABCDEF").goal("1234\n5678\n9ABC\nDEF.") }

fn fifteen_puzzle(first_tile: Cost, other_tiles: Cost) -> Rules<Square> {
  legend = labels(".123456789ABCDEF")
  var rules = no_moves()
  for tile in "123456789ABCDEF".chars {
    cost = if tile == '1' { first_tile } else { other_tiles }
    rules.add("slide", legend.patch("{tile}.", ".{tile}"), cost: cost)
  }

  rules
}

test "every tile of the 15-puzzle can start out of place, with few moves to spare" {
  set_time_limit(120s)
  options = Options { min_moves: 5, max_moves: 20, min_away: 15, max_boards: 200, max_attempts: 1 }
  puzzle = backward.generate(fifteen_puzzle(1, 1), fifteen_goal(), options, each(0..4))
  for index, tile in "123456789ABCDEF".char_list() {
    expect puzzle.start.cells[index].label != "{tile}"
  }
}

test "a call ends though free moves reach millions of boards" {
  set_time_limit(120s)
  goal = fifteen_goal()
  options = Options { min_moves: 1, max_moves: 3, max_attempts: 2 }
  expect backward.generate(fifteen_puzzle(0, 0), goal, options, 0) fails NoPuzzle { stuck: 2, .. }

  // No search has room for all that's free, so it can't rule out a free win.
  expect backward.generate(fifteen_puzzle(1, 0), goal, options, 0) fails NoPuzzle {
    unproved: 2,
    ..,
  }
}
