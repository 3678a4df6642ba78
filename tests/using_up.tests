// Games with a move that leaves fewer pieces than it found.

import backward { Goal, Options, Rules }
import ../src/samples {
  Tile, count_steps, crates_demo_goal, fill_move, game, keys_and_doors, lone_goal, push_move, tiles,
  walk_move,
}

// Each of the first `seeds` seeds has to give a puzzle. Counts the solutions that have the move.
fn count_with(
  name: Str,
  rules: Rules<Tile>,
  goal: Goal<Tile>,
  options: Options,
  seeds: Size,
) -> Int {
  puzzles = List.filled_by(seeds, seed => backward.generate(rules, goal, options, seed))
  puzzles.count(puzzle => count_steps(name, rules, puzzle) > 0)
}

test "the crates demo gives puzzles with a hole that fills, and a fair share fill one" {
  set_time_limit(120s)
  rules = game([walk_move, push_move, fill_move])
  goal = crates_demo_goal()
  expect count_with("fill", rules, goal, Options { min_moves: 30, max_moves: 50 }, 20) >= 5
}

test "coins, and keys with doors, have a part in a fair share of puzzles" {
  (rules, name) = each((game([walk_move, "take @c .@"]), "take"), (game(keys_and_doors), "open"))
  options = Options { min_moves: 15, max_moves: 20 }
  expect count_with(name, rules, lone_goal(:keeper_on_target, 6), options, 20) >= 5
}

test "peg solitaire, in which every move uses up a piece, gives puzzles" {
  options = Options { min_moves: 3, max_moves: 6 }
  expect count_with("jump", game(["jump pp. ..p"]), lone_goal(:peg, 5), options, 20) == 20
}

// Invents a move in which the keeper takes a coin from any square near it, and steps forward or
// stays put.
test "any move that takes a piece has a part in a fair share of puzzles" {
  (steps_forward, prey) = (each(true, false), each(1..6))
  var before = "@?????".char_list(), after = "@?????".char_list()
  if steps_forward {
    before[1] = '.'
    after[0] = '.'
  }

  before[prey] = 'c'
  after[prey] = '.'
  if steps_forward { after[1] = '@' }

  var rules = game([walk_move])
  rules.add("take", tiles().patch(two_rows(before), two_rows(after)))
  options = Options { min_moves: 12, max_moves: 18 }
  expect count_with("take", rules, lone_goal(:keeper_on_target, 7), options, 20) >= 5
}

fn two_rows(symbols: [Char]) -> Text {
  symbols.chunks(3).map(row => row.map(symbol => "{symbol}").join("")).join("\n")
}

test "a walk that takes any coin in its way gives puzzles that have coins" {
  (rules, goal) = (game(["walk @x .@"]), lone_goal(:keeper_on_target, 6))
  options = Options { min_moves: 15, max_moves: 20 }
  starts = List.filled_by(20, seed => backward.generate(rules, goal, options, seed).start)
  expect starts.count(start => start.cells.has(:coin)) >= 5
}

test "a move that merges two pieces, or packs one to carry it, has a part in most puzzles" {
  (rules, picture) = each(
    (game([walk_move, push_move, "merge @$H .@F"]), "??????\n??F@??\n???*??\n??????\n??????"),
    (
      game([walk_move, "walk K. .K", "merge @$ .K", "drop K. @$"]),
      "??????\n??*@??\n???*??\n??????",
    ),
  )

  options = Options { min_moves: 12, max_moves: 20 }
  expect count_with("merge", rules, tiles().goal(picture, incidental: "@"), options, 10) >= 8
}

// No cell of this room is over four walks from the target, but a win needs its floor to be bare.
test "a puzzle may be hard only because its coins have to be taken" {
  (rules, goal) = (game([walk_move, "take @c .@"]), tiles().goal("....\n.+..\n....\n...."))
  expect count_with("take", rules, goal, Options { min_moves: 8, max_moves: 12 }, 10) == 10
}

test "a solution never comes back to a board, though a move that uses up a piece is worked in" {
  rules = game(["carry K. .K", "drop K. .@", "take @c @.", "lift @. .K"])
  options = Options {
    min_moves: 3,
    max_moves: 6,
    max_boards: 1,
    max_attempts: 1,
    keep_unproved: true,
  }

  puzzle = backward.generate(rules, tiles().goal("???\n?+?\n???"), options, each(0..20))
  var board = copy puzzle.start, visited = Set.of([puzzle.start])
  for step in puzzle.solution {
    board = rules.apply(board, step) else panic("the step isn't allowed")
    expect visited.add(board)
  }
}
