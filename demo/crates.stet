// Prints Sokoban puzzles: the keeper (@) has to push each crate ($) onto a target (o).

import backward { Cell, Legend, Options, Rules }

pub table Tile     | symbol: Char {
  floor            | '.'
  wall             | '#'
  target           | 'o'
  keeper           | '@'
  keeper_on_target | '+'
  crate            | '$'
  crate_on_target  | '*'
}

pub Tile is Cell {
  fn terrain(self) -> Tile {
    match self {
      :floor | :keeper | :crate => :floor
      :target | :keeper_on_target | :crate_on_target => :target
      :wall => :wall
    }
  }
}

const solved = """
  ???????
  ????*??
  ??*@???
  ???????
  ???*???
  ???????
  """

fn main() {
  legend = Legend<Tile>.new([
    ('.', [:floor, :target]),
    ('@', [:keeper, :keeper_on_target]),
    ('$', [:crate, :crate_on_target]),
    ('*', [:crate_on_target]),
  ])

  var rules = Rules<Tile>.new(floor: :floor, obstacle: :wall)
  rules.add("walk", legend.patch("@.", ".@"))
  rules.add("push", legend.patch("@$.", ".@$"))
  goal = legend.goal(solved, incidental: "@")  // The keeper may finish anywhere.

  for seed in 0..3 {
    puzzle = backward.generate(rules, goal, Options { min_moves: 30, max_moves: 50 }, seed)
    Console.print(puzzle.start.draw(tile => tile.symbol))
    Console.print(puzzle.solution.map(step => rules.moves[step.move].direction.name).join(" "))
    Console.print(match puzzle.search.verdict {
      :shortest => "{puzzle.solution.size} moves, proved shortest\n"
      :at_least(moves) => "{puzzle.solution.size} moves, and it takes at least {moves}\n"
    })
  }
}
