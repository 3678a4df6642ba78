// What the README shows. If one of these changes on purpose, update the README, and know that
// makers' saved seeds will give other puzzles too.

import backward { Options }
import ../src/samples { drawn, pushing, readme_goal }

test "the README's first example gives the puzzle that it shows" {
  rules = pushing()
  goal = readme_goal()
  options = Options { min_moves: 15, max_moves: 20, fill_pockets: each(false, true) }
  puzzle = backward.generate(rules, goal, options, 1)
  expect drawn(puzzle.start) == "###.@#\n##o.$.\n###o..\n#...$#\n###..#"
  expect puzzle.solution.map(step => rules.moves[step.move].direction.name).join(" ")
    == "left down down right right up left left down down down right up up right up left up left down"
  expect puzzle.search.verdict is :shortest and puzzle.cost == 20
}

test "the README's example in pushes gives the puzzle that it shows" {
  goal = readme_goal()
  options = Options { min_moves: 8, max_moves: 12, min_away: 2 }
  puzzle = backward.generate(pushing(walk: 0), goal, options, 1)
  expect drawn(puzzle.start) == "....##\n..o...\n...o..\n..$@$.\n..####"
  expect puzzle.cost == 10 and puzzle.solution.size == 32 and puzzle.search.verdict is :shortest
}

test "the README's example of pockets is as it shows, with the option off and on" {
  goal = readme_goal()
  (fill_pockets, top_row) = each((false, "..#.@#"), (true, "###.@#"))
  options = Options { min_moves: 15, max_moves: 20, obstacle_percent: 60, fill_pockets }
  expect drawn(backward.generate(pushing(), goal, options, 1).start)
    == "{top_row}\n##o.$.\n#..o..\n....$#\n#.#..#"
}

test "the defaults are those in the README" {
  expect Options { min_moves: 1, max_moves: 1 } == Options {
    min_moves: 1,
    max_moves: 1,
    obstacle_percent: 100,
    max_boards: 100_000,
    only_shortest: false,
    keep_unproved: false,
    max_attempts: 100,
    breadth: 100,
    min_away: 0,
    fill_pockets: false,
  }
}
