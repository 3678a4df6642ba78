// What it means for a move to need a cell. This is only here for growth's claims, and is never
// built.

import ./draft {
  Draft, completes, has_cells_for, has_terrain_for, is_held_up, is_in_range, keeps_cells,
  keeps_terrain, needs_cell, only_adds_terrain, shares_terrain,
}
import ./goal { Goal }
import ./grid { Grid, Point }
import ./line { always_solves, play_first_step, undo_extends_solution }
import ./patch { Cell }
import ./rules { Rules, Step }
import ./undos { Undo }

part proofs/needs

// Each cell that the goal left undecided still is, unless a move needed it.
pub spec fn has_only_needed_cells<C: Cell>(
  rules: Rules<C>,
  goal: Goal<C>,
  draft: Draft<C>,
) -> Bool {
  opaque
  every at: Point {
    if goal.arrangement.get(at) is some(none) and draft.get(at) is some(some(_)) {
      any need: Need<C> { need.explains(rules, goal, draft, at) }
    }
  }
}

// A position, how to win from it, and a step that couldn't be undone there yet.
spec data Need<C: Cell> { position: Draft<C>, to_goal: List<Step>, step: Step }

// The point is one of those that held the step up, and the draft has all that the step waited for.
spec fn Need.explains(self, rules: Rules<C>, goal: Goal<C>, draft: Draft<C>, at: Point) -> Bool {
  is_reached_backward(rules, goal, @position)
    and always_solves(rules, goal, @position, @to_goal)
    and is_held_up(rules, @position, @step)
    and needs_cell(rules, @step, at)
    and @position.get(at) is some(none)
    and keeps_terrain(goal.arrangement, @position)
    and keeps_terrain(@position, draft)
    and has_cells_for(rules, @position, @step, draft)
}

// Some steps lead from the draft to the very board that the goal shows, with terrain in its
// undecided cells.
spec fn is_reached_backward<C: Cell>(rules: Rules<C>, goal: Goal<C>, draft: Draft<C>) -> Bool {
  opaque
  any route: Route { route.joins(rules, draft, goal.arrangement) }
}

// Unlike a plain list, this has no limit on its size, so another step always fits.
spec data Route { steps: List<Step> }

spec fn Route.joins<C: Cell>(self, rules: Rules<C>, first: Draft<C>, last: Draft<C>) -> Bool {
  opaque
  every board: Grid<C> {
    if completes(rules, board, first) {
      rules.played(board, @steps) is some(end) and completes(rules, end, last)
    }
  }
}

// The start has just the terrain that's been fixed on the solved board so far, backward play can
// reach it, and the steps solve it.
pub spec fn is_line<C: Cell>(
  rules: Rules<C>,
  goal: Goal<C>,
  solved: Draft<C>,
  start: Draft<C>,
  steps: [Step],
) -> Bool {
  opaque
  goal.is_met_by_draft(solved)
    and shares_terrain(solved, start)
    and is_reached_backward(rules, goal, start)
    and always_solves(rules, goal, start, steps)
}

// The step is held up at the start of a line.
pub spec fn is_waiting<C: Cell>(
  rules: Rules<C>,
  goal: Goal<C>,
  solved: Draft<C>,
  step: Step,
) -> Bool {
  opaque
  any need: Need<C> { need.step == step and need.is_open(rules, goal, solved) }
}

spec fn Need.is_open(self, rules: Rules<C>, goal: Goal<C>, solved: Draft<C>) -> Bool {
  is_line(rules, goal, solved, @position, @to_goal) and is_held_up(rules, @position, @step)
}
