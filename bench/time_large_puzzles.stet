// Times Sokoban puzzles of four crates, as the README reports them.

import backward { Cost, Goal, Options, Point }
import ../demo/crates { Tile }
import ./sokoban

// What to ask for. A push always costs 1.
table Request | walk_cost: Cost | min_moves: Size | max_moves: Size | min_away: Size {
  moves       | 1               | 60              | 100             | 0
  away        | 1               | 60              | 100             | 4
  pushes      | 0               | 12              | 20              | 4
}

fn main() -> u8 {
  arguments = Env.args()
  side_given = arguments.get(0)?.to_int()
  seeds_given = arguments.get(1)?.to_int()
  named = if arguments.get(2) is some(name) { Request.from_name(name) } else { Request.moves }
  (some(side), some(seeds), some(request)) = (side_given, seeds_given, named) else {
    Log.line("usage: time_large_puzzles SIDE SEEDS [moves|away|pushes]")
    return 2
  }

  rules = sokoban.rules(request.walk_cost)
  var goal = Goal<Tile>.new(side, side)
  center = Point { x: side / 2, y: side / 2 }
  goal.place(center, :keeper)
  for (x, y) in [(-2, -2), (0, -2), (-2, 1), (2, 2)] {
    goal.want(center.plus(Point { x, y }), [:crate_on_target])
  }

  options = Options {
    min_moves: request.min_moves,
    max_moves: request.max_moves,
    min_away: request.min_away,
  }

  for seed in 0..seeds {
    started = Clock.monotonic()
    puzzle = backward.generate(rules, goal, options, seed)
    elapsed = Clock.monotonic() - started

    is_solved = rules.play(puzzle.start, puzzle.solution) is some(end) and goal.is_met(end)
    if not is_solved { panic("the solution for seed {seed} doesn't win") }
    away = puzzle.start.cells.count(tile => tile is :crate)
    if away < request.min_away {
      panic("seed {seed} has only {away} crates off their targets")
    }

    Console.print(
      "seed {seed}: cost {puzzle.cost}, {away} away, {puzzle.search.verdict}, {elapsed.ms()} ms"
    )
  }

  0
}
