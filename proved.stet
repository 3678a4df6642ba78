// The package's promises, in terms of the calls that a user makes. This file is only here for its
// proofs, and users can't import it.

import ./backward { Cell, Goal, Grid, Options, Point, Rules, Step }
import ./src/draft { Draft }
import ./src/generator { is_start_of }
import ./src/goal { has_empty_homes }
import ./src/needs { has_only_needed_cells }
import ./src/search { has_more_boards }

// Playing the solution reaches the goal.
pub fn generate_and_play<C: Cell>(
  rules: Rules<C>,
  goal: Goal<C>,
  options: Options,
  seed: Int,
) -> Grid<C>? {
  claim if succeeds { result is some(end) and goal.is_met(end) }

  puzzle = backward.generate(rules, goal, options, seed)
  rules.play(puzzle.start, puzzle.solution)
}

// The goal isn't met at the start, or before the solution's last step.
pub proof fn only_last_step_wins<C: Cell>(
  rules: Rules<C>,
  goal: Goal<C>,
  options: Options,
  seed: Int,
  moves: Size,
) {
  claim if backward.generate(rules, goal, options, seed) returns puzzle {
    if moves < puzzle.solution.size
        and rules.play(puzzle.start, puzzle.solution[..moves]) is some(board) {
      not goal.is_met(board)
    }
  }
}

// Whatever steps a player wins with, they cost no less than the verdict says.
pub proof fn verdict_is_true<C: Cell>(
  rules: Rules<C>,
  goal: Goal<C>,
  options: Options,
  seed: Int,
  steps: List<Step>,
) {
  claim if backward.generate(rules, goal, options, seed) returns puzzle {
    if rules.play(puzzle.start, steps) is some(end) and goal.is_met(end) {
      match puzzle.search.verdict {
        :shortest => rules.cost_of(steps) >= rules.cost_of(puzzle.solution)
        :at_least(moves) => rules.cost_of(steps) >= moves
      }
    }
  }
}

// Nobody can win for less than `min_moves`, unless the caller asked to keep unproved puzzles.
pub proof fn min_moves_is_a_promise<C: Cell>(
  rules: Rules<C>,
  goal: Goal<C>,
  options: Options,
  seed: Int,
  steps: List<Step>,
) {
  require options.only_shortest or not options.keep_unproved
  claim if backward.generate(rules, goal, options, seed) returns puzzle {
    if rules.play(puzzle.start, steps) is some(end) and goal.is_met(end) {
      rules.cost_of(steps) >= options.min_moves
    }
  }
}

// The solution has the cost that's reported and was asked for, and is shortest unless the search
// ran out of room and the caller accepts that.
pub proof fn is_hard_enough<C: Cell>(rules: Rules<C>, goal: Goal<C>, options: Options, seed: Int) {
  claim if backward.generate(rules, goal, options, seed) returns puzzle {
    puzzle.cost == rules.cost_of(puzzle.solution)
      and options.min_moves <= puzzle.cost <= options.max_moves
  }

  claim if backward.generate(rules, goal, options, seed) returns puzzle {
    puzzle.search.verdict is :shortest
      or (puzzle.search.boards_seen == options.max_boards and not options.only_shortest)
  }
}

// Every puzzle starts with `min_away` empty homes, whatever the other options are.
pub proof fn min_away_is_a_promise<C: Cell>(
  rules: Rules<C>,
  goal: Goal<C>,
  options: Options,
  seed: Int,
) {
  claim if backward.generate(rules, goal, options, seed) returns puzzle {
    has_empty_homes(goal, puzzle.start, options.min_away)
  }
}

// The search only gives up at a bound if the boards within that cost don't fit in its room.
pub proof fn search_uses_its_room<C: Cell>(
  rules: Rules<C>,
  goal: Goal<C>,
  options: Options,
  seed: Int,
) {
  claim if backward.generate(rules, goal, options, seed) returns puzzle {
    if puzzle.search.verdict is :at_least(moves) {
      has_more_boards(rules, puzzle.start, moves, options.max_boards)
    }
  }
}

// A failure gives a reason for each of the attempts.
pub proof fn failure_counts_add_up<C: Cell>(
  rules: Rules<C>,
  goal: Goal<C>,
  options: Options,
  seed: Int,
) {
  claim if backward.generate(rules, goal, options, seed) fails counts {
    counts.stuck + counts.too_easy + counts.unproved + counts.at_home == options.max_attempts
  }
}

// Whatever steps a player takes, the board has the goal's size, and the terrain that the goal gave
// it.
pub proof fn terrain_is_kept<C: Cell>(
  rules: Rules<C>,
  goal: Goal<C>,
  options: Options,
  seed: Int,
  steps: List<Step>,
  at: Point,
) {
  claim if backward.generate(rules, goal, options, seed) returns puzzle {
    if rules.play(puzzle.start, steps) is some(board) {
      match goal.arrangement.get(at) {
        none => not board.has(at)
        some(none) => board.has(at)
        some(some(given)) => board.get(at) is some(cell) and cell.terrain() == given.terrain()
      }
    }
  }
}

// Each cell of a puzzle was given by the goal, needed by a move, or left for the fill. Of those
// left for the fill, `fill_pockets` changes just the ones that are in a pocket.
pub proof fn cells_are_only_fixed_for_moves<C: Cell>(
  rules: Rules<C>,
  goal: Goal<C>,
  options: Options,
  seed: Int,
) {
  claim if backward.generate(rules, goal, options, seed) returns puzzle {
    any draft: Draft<C> {
      has_only_needed_cells(rules, goal, draft) and is_start_of(rules, options, puzzle.start, draft)
    }
  }
}
