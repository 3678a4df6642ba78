// This file is only here for its proof. The package's users can't import it.

import ./backward { Cell, Goal, Grid, Options, Rules }

// The package's main promise, in terms of the calls that a user makes.
pub fn generate_and_play<C: Cell>(
  rules: Rules<C>,
  goal: Goal<C>,
  options: Options,
  seed: Int,
) -> Grid<C>? {
  claim if succeeds { result is some(end) and goal.is_met(end) }

  puzzle = backward.generate(rules, goal, options, seed)
  rules.play(puzzle.start, puzzle.solution)
}
