// A line of play from a start to the goal, and what the caller wants of one.

import ./draft { Draft, completes, keeps_terrain, shares_terrain }
import ./goal { Goal }
import ./grid { Grid }
import ./patch { Cell }
import ./rules { Rules, Step }
import ./search { has_no_early_win, solves }
import ./undos { Undo }

part proofs/line

// A starting position, the steps that lead from it to the goal, and what they cost.
pub data Line<C: Cell> { start: Draft<C>, solution: List<Step>, cost: Size }

// What a line should have. `breadth` is how many positions to follow at each distance.
pub data Aim { min_moves: Size = 1, max_moves: Size, min_away: Size = 0, breadth: Size }
  where min_moves >= 1, breadth >= 1

// Whether a line has all that was asked for.
pub fn Aim.is_met_by<C: Cell>(self, goal: Goal<C>, line: Line<C>) -> Bool {
  line.cost >= @min_moves and goal.empty_homes(line.start) >= @min_away
}

// The line wins for the cost that it says, within the limit, on the goal's own terrain.
pub spec fn Line.is_valid(self, rules: Rules<C>, goal: Goal<C>, max_moves: Int) -> Bool {
  always_solves(rules, goal, @start, @solution)
    and keeps_terrain(goal.arrangement, @start)
    and @cost == rules.cost_of(@solution)
    and @cost <= max_moves
}

// The last step reaches the goal and no earlier one does, whatever the undecided cells become.
pub spec fn always_solves<C: Cell>(
  rules: Rules<C>,
  goal: Goal<C>,
  start: Draft<C>,
  steps: [Step],
) -> Bool {
  every board: Grid<C> {
    if completes(rules, board, start) {
      solves(rules, goal, board, steps) and has_no_early_win(rules, goal, board, steps)
    }
  }
}
