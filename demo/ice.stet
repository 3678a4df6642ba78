// Prints ice puzzles: the skater (@) slides until a rock (#) or the edge stops it, and has to come
// to rest on the flag (F).

import backward { Cell, Goal, Legend, Options, Point, Rules }

const side = 10

table Tile       | symbol: Char {
  ice            | '.'
  rock           | '#'
  flag           | 'F'
  skater         | '@'
  skater_on_flag | '!'
}

Tile is Cell {
  fn terrain(self) -> Tile {
    match self {
      :ice | :skater => :ice
      :flag | :skater_on_flag => :flag
      :rock => :rock
    }
  }
}

fn main() {
  legend =
    Legend<Tile>.new([('.', [:ice, :flag]), ('#', [:rock]), ('@', [:skater, :skater_on_flag])])

  // Each length of slide is a patch of its own.
  var rules = Rules<Tile>.new(floor: :ice, obstacle: :rock)
  for distance in 1..side {
    gap = ".".repeat(distance)
    rules.add("slide", legend.patch("@{gap}#", "{gap}@#"))
  }

  var goal = Goal<Tile>.new(side, side)
  goal.want(Point { x: 6, y: 4 }, [:skater_on_flag])

  // Filling mostly with ice hides the route.
  options = Options { min_moves: 14, max_moves: 20, obstacle_percent: 20, only_shortest: true }
  for seed in 0..3 {
    puzzle = backward.generate(rules, goal, options, seed)
    Console.print(puzzle.start.draw(tile => tile.symbol))
    Console.print(puzzle.solution.map(step => rules.moves[step.move].direction.name).join(" "))
    Console.print("{puzzle.solution.size} moves, proved shortest\n")
  }
}
