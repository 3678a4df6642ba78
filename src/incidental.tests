// Goals whose pictures have bare cells, on which an incidental piece may end up.

import ./generator { NoPuzzle, Options, generate }
import ./goal { Goal }
import ./grid { Point }
import ./legend { Legend }
import ./models/games { fewest_moves }
import ./samples { Tile, board, drawn, pushing, tiles }

test "walking the keeper off drawn floor isn't part of a solution" (seed: Int) {
  (rules, goal) = (pushing(), tiles().goal("*.@", incidental: "@"))
  puzzle = generate(rules, goal, Options { min_moves: 1, max_moves: 1 }, seed)
  expect puzzle.start == board("o$@") and puzzle.search.verdict is :shortest
  expect puzzle.solution.map(step => rules.moves[step.move].name) == ["push"]
  expect generate(rules, goal, Options { min_moves: 2, max_moves: 2 }, seed) fails NoPuzzle {
    stuck: 100,
    ..,
  }
}

test "an incidental piece may stand on drawn floor, and no other piece may" {
  boards = ["*@..", "*.@.", "*..@", "*@$.", "o$@."].map(board)
  (incidental, wins) = each(("@", 3), ("", 1))
  goal = tiles().goal("*@..", incidental)
  for index, played in boards { expect goal.is_met(played) == (index < wins) }
}

test "an incidental piece may stand on a drawn target, if its symbol lists it there" {
  goal = tiles().goal("*@o.", incidental: "@")
  expect goal.is_met(board("*.o@")) and goal.is_met(board("*.+."))
  expect not goal.is_met(board("+.o$"))

  only_on_floor = Legend<Tile>.new([
    ('.', [:floor, :target]),
    ('o', [:target]),
    ('@', [:keeper]),
    ('*', [:crate_on_target]),
  ])
  narrow = only_on_floor.goal("*@o.", incidental: "@")
  expect narrow.is_met(board("*.o@"))
  expect not narrow.is_met(board("*.+.")) and not narrow.is_met(board("+.o$"))
}

test "a goal that's built point by point accepts just the cells that it was given" {
  var goal = Goal<Tile>.new(4, 1)
  goal.want(Point { x: 0, y: 0 }, [:crate_on_target])
  goal.place(Point { x: 1, y: 0 }, :keeper)
  goal.want(Point { x: 2, y: 0 }, [:floor])
  expect goal.is_met(board("*@..")) and not goal.is_met(board("*.@."))
}

test "in a drawn room, it takes min_moves to put the crates home" {
  rules = pushing()
  goal = tiles().goal("......\n..*@..\n...*..\n......\n......", incidental: "@")
  (min_moves, max_moves) = each((5, 8), (15, 20))
  puzzle = generate(rules, goal, Options { min_moves, max_moves }, each(0..20))
  expect puzzle.solution.last() is some(step) and rules.moves[step.move].name == "push"
  expect fewest_moves(:pushing, drawn(puzzle.start)) is some(fewest) and fewest >= min_moves
}
