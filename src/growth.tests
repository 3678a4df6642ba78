import random
import ./draft { fill }
import ./samples { Tile, drawn_draft, large_goal, pushing, sliding, tiles }

fn grown(rules: Rules<Tile>, picture: Str, max_moves: Size, incidental: Str = "@") -> (Text, Int) {
  var rng = random.new(0)
  line = grow(rules, tiles().goal(picture, incidental), Aim { max_moves, breadth: 10 }, edit rng)
  (drawn_draft(line.start), line.solution.size)
}

test "cells that no move needs stay undecided" {
  expect grown(pushing(), "????@*??", 1) == ("???@$o??", 1)
}

test "a long line takes one more cell of a corridor for each move" {
  moves = each(2..=8)
  (picture, length) = grown(pushing(), "?????????@*??", moves)
  expect length == moves and picture.starts_with("{"?".repeat(9 - moves)}@")
  expect picture.ends_with("o??")
}

test "cells that no move can reach stay undecided, even when the rest is used up" {
  (rules, room) = each((pushing(), "?*@?"), (sliding(), "?+??"))
  (picture, moves) = grown(rules, "??#????\n??#{room}\n??#????\n??#????", 50)
  expect moves >= 3 and picture.lines().all(row => row.starts_with("??#"))
}

test "growth stops when the board is used up" {
  expect grown(pushing(), "??@*", 50).1 == 2
  expect grown(pushing(), "#@*?", 50) == ("#@*?", 0)
}

test "walking about on a solved board isn't counted" {
  expect grown(pushing(), "@??*", 1) == (".@$o", 1)
}

test "a move that takes its piece off the board can be undone" {
  var rules = Rules<Tile>.new(:floor, :wall)
  rules.add("leave", tiles().patch("@o", ".o"))
  expect grown(rules, "?.o", 5, incidental: "") == ("?@o", 1)
}

test "a line solves its start however the rest is filled, and only with its last step" {
  (rules, picture) = each(
    (pushing(), "?????\n?*???\n??@*?\n?????\n?????"),
    (sliding(), "??????\n??+???\n??????\n??????\n??????"),
  )

  goal = tiles().goal(picture, incidental: "@")
  var rng = random.new(each(0..10))
  line = grow(rules, goal, Aim { max_moves: 8, breadth: each(1, 20) }, edit rng)
  expect 1 <= line.solution.size <= 8
  for percent in [0, 50, 100] {
    var board = fill(rules, line.start, percent, edit rng)
    for step in line.solution {
      expect not goal.is_met(board)
      board = rules.apply(board, step) else panic("the step isn't allowed")
    }

    expect goal.is_met(board)
  }
}

test "on a roomy board, walking doesn't crowd out pushing" {
  (rules, goal) = (pushing(), large_goal(15, keeper: (6, 6), crates: [(7, 7)]))
  var rng = random.new(0), pushes = 0
  for _ in 0..10 {
    line = grow(rules, goal, Aim { max_moves: 20, breadth: 20 }, edit rng)
    pushes += line.solution.count(step => rules.moves[step.move].name == "push")
  }

  expect pushes >= 40
}

// After one pull, it would take 99 walks to reach max_moves.
test "growth doesn't use up the board to fill the last of max_moves with cheap steps" {
  (picture, length) = grown(pushing(push: 100), "{"?".repeat(60)}@*", 199)
  expect length == 11 and picture.starts_with("?".repeat(49))
  expect grown(pushing(push: 100), "{"?".repeat(60)}@*", 108).1 == 9
}

// The one undecided cell closes a ring, on which nothing is over 4 moves from the goal.
test "if a new cell opens a shortcut, the longer line is kept, on the board as it was" {
  expect grown(pushing(), "+?.\n.#.\n...", 50) == ("o?@\n.#.\n...", 6)
}

test "each name gets the same chance, however many moves share it" {
  var rules = Rules<Tile>.new(:floor, :wall), rng = random.new(0)
  rules.add("rare", tiles().patch("@.", ".@"), [:right])
  rules.add("common", tiles().patch("@.", ".@"), [:down, :left, :up])
  goal = tiles().goal("???\n?+?\n???")
  moves = List.filled_by(
    400,
    _ => grow(rules, goal, Aim { max_moves: 1, breadth: 10 }, edit rng).solution[0].move,
  )
  expect 160 <= moves.count(move => move == 0) <= 240
}
