// Times Sokoban puzzles of four crates and 60 to 100 moves, as the README reports them.

import backward { Goal, Legend, Options, Point, Rules }
import ./crates { Tile }

fn main() -> u8 {
  [some(side), some(seeds)] = Env.args().map(argument => argument.to_int()) else {
    Log.line("usage: timing SIDE SEEDS")
    return 2
  }

  legend = Legend<Tile>.new([
    ('.', [:floor, :target]),
    ('@', [:keeper, :keeper_on_target]),
    ('$', [:crate, :crate_on_target]),
  ])

  var rules = Rules<Tile>.new(floor: :floor, obstacle: :wall)
  rules.add("walk", legend.patch("@.", ".@"))
  rules.add("push", legend.patch("@$.", ".@$"))

  var goal = Goal<Tile>.new(side, side)
  center = Point { x: side / 2, y: side / 2 }
  goal.place(center, :keeper)
  for (x, y) in [(-2, -2), (0, -2), (-2, 1), (2, 2)] {
    goal.want(center.plus(Point { x, y }), [:crate_on_target])
  }

  for seed in 0..seeds {
    started = Clock.monotonic()
    puzzle = backward.generate(rules, goal, Options { min_moves: 60, max_moves: 100 }, seed)
    elapsed = Clock.monotonic() - started

    is_solved = rules.play(puzzle.start, puzzle.solution) is some(end) and goal.is_met(end)
    if not is_solved { panic("the solution for seed {seed} doesn't win") }
    Console.print(
      "seed {seed}: {puzzle.solution.size} moves, {puzzle.search.verdict}, {elapsed.ms()} ms"
    )
  }

  0
}
