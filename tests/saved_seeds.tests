// Makers save a seed in place of its puzzle, so each of these answers has to stay as it is. The
// plainest requests are in readme.tests.

import backward { Options, Puzzle, SearchReport }
import ../src/samples {
  Tile, board, count_steps, crates_demo_goal, drawn, fill_move, game, keys_and_doors, large_goal,
  lone_goal, open_cells, push_move, pushing, readme_goal, tiles, walk_move,
}

// These counts are from before growth was steered.
test "saved seeds keep their puzzles if the keeper is five cells from a home, and so isn't led" {
  (x, y, counts) = each((4, 5, [19, 10, 13]), (12, 7, [31, 40, 86]))
  goal = large_goal(15, keeper: (x, y), crates: [(7, 7)])
  options = Options { min_moves: 5, max_moves: 10 }
  expect List.filled_by(3, seed => open_cells(backward.generate(pushing(), goal, options, seed)))
    == counts
}

test "a saved seed keeps its puzzle if the keeper is six cells from a home, and so is led there" {
  goal = tiles().goal("@???????\n?????*??\n????????\n????????", incidental: "@")
  puzzle = backward.generate(pushing(), goal, Options { min_moves: 5, max_moves: 8 }, 0)
  expect puzzle.start == board("...#####\n.$@..o##\n########\n########")
  expect puzzle.cost == 8 and puzzle.search.verdict is :shortest
}

// Draws the start without the rows and columns of wall that surround it.
fn cropped(puzzle: Puzzle<Tile>) -> Text {
  open = puzzle.start.points_where(tile => tile is not :wall)
  (columns, rows) = (open.map(at => at.x).sorted(), open.map(at => at.y))
  lines = drawn(puzzle.start).lines().map(line => copy line)
  lines[rows[0]..rows[rows.size - 1] + 1]
    .map(line => line[columns[0]..columns[columns.size - 1] + 1])
    .join("/")
}

test "saved seeds keep their puzzles if the crate has just one way out" {
  goal = large_goal(20, keeper: (0, 1), crates: [(0, 0)], walls: [(1, 0)])
  options = Options { min_moves: 5, max_moves: 10 }
  expect List.filled_by(5, seed => cropped(backward.generate(pushing(), goal, options, seed))) == [
    "o##/.##/.##/.##/.##/..#/.##/.$@/..#/.##",
    "o#/.#/../.#/.#/.#/.#/../$#/.#/.#/@#",
    "o#######/..######/...$...@/..######/.#######",
    "o##/@##/.$./...",
    "o##/.##/$##/.##/..#/.##/.##/.../.#./##@",
  ]
}

test "saved seeds keep their puzzles if the costs can only just meet the limits" {
  goal = large_goal(20, keeper: (11, 10), crates: [(10, 10)])
  (rules, min_moves, max_moves, starts) = each(
    (pushing(push: 100), 30, 100, ["o$@", "o$@", "o.#/$../@##", "o$@", "o$@/#.#"]),
    (pushing(3, 5), 8, 8, ["o$.@", "##@/o$.", "o$./..@/.##", "o$./##@", "o$.@/#.##"]),
  )

  for seed, start in starts {
    puzzle = backward.generate(rules, goal, Options { min_moves, max_moves }, seed)
    expect cropped(puzzle) == start and puzzle.cost == max_moves
  }
}

test "a saved seed keeps its puzzle with a hole that fills" {
  rules = game([walk_move, push_move, fill_move])
  goal = crates_demo_goal()
  puzzle = backward.generate(rules, goal, Options { min_moves: 30, max_moves: 50 }, 0)
  expect drawn(puzzle.start) == "####...\n.@$H*..\n..o..$.\n###.#..\n###o#$#\n###...#"
  expect puzzle.cost == 32 and count_steps("fill", rules, puzzle) == 1
  expect puzzle.search == SearchReport { verdict: :shortest, moves_saved: 18, boards_seen: 33_154 }
}

test "a saved seed keeps its puzzle with a hole, costs, empty homes and filled pockets" {
  rules = game([walk_move, push_move, fill_move], costs: [0, 1, 2])
  goal = readme_goal()
  options = Options {
    min_moves: 8,
    max_moves: 12,
    min_away: 2,
    obstacle_percent: 60,
    fill_pockets: true,
  }

  puzzle = backward.generate(rules, goal, options, 0)
  expect drawn(puzzle.start) == "###..#\n##o...\n...+$H\n...$$$\n#.#..H"
  expect puzzle.cost == 9 and puzzle.solution.size == 15 and puzzle.search.verdict is :shortest
  expect count_steps("push", rules, puzzle) == 5 and count_steps("fill", rules, puzzle) == 2
}

test "a saved seed keeps its puzzle with keys and doors" {
  (rules, goal) = (game(keys_and_doors), lone_goal(:keeper_on_target, 6))
  puzzle = backward.generate(rules, goal, Options { min_moves: 15, max_moves: 20 }, 2)
  expect drawn(puzzle.start) == "####.@\n##...#\n.k.###\n..#o..\n.###..\n.D.kD."
  expect puzzle.cost == 17 and puzzle.search.verdict is :shortest
  expect count_steps("take", rules, puzzle) == 2 and count_steps("open", rules, puzzle) == 2
}
