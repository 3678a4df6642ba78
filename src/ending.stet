// Works out which steps could end a game, from the goal's terrain and the board's edge alone.

import ./draft { Draft }
import ./goal { Goal }
import ./grid { Grid, Point }
import ./patch { Cell, Change, Patch, Spot }
import ./rules { Rules, Step, lies_on, point_under }
import ./sums { can_cost }

part proofs/ending

// `accepted` has the cells that a win accepts at each point that it depends on.
type Ending<C: Cell> { rules: read Rules<C>, solved: read Draft<C>, accepted: Map<Point, List<C>> }

// Whether no move could be the winning one, or no sum of the costs is within the limits. Growth
// would use up the whole board before it found that out.
pub fn is_hopeless<C: Cell>(
  rules: Rules<C>,
  goal: Goal<C>,
  min_moves: Size,
  max_moves: Size,
) -> Bool {
  proved require min_moves >= 1
  claim never panics

  winning_steps(rules, goal, max_moves).is_empty() or not can_cost(rules, min_moves, max_moves)
}

// Returns the steps that cost at most `budget`, and that could turn some board into a win. It takes
// no account of which pieces the game has, or whether they could get there.
pub fn winning_steps<C: Cell>(rules: Rules<C>, goal: Goal<C>, budget: Size) -> List<Step> {
  claim never panics
  claim every step in result {
    step.move < rules.moves.size and goal.arrangement.has(step.at)
  }

  claim every board: Grid<C> {
    every step: Step {
      if is_winning(rules, goal, board, step) and rules.step_cost(step) <= budget {
        result.has(step)
      }
    }
  }

  ending = Ending<C> { rules, solved: goal.arrangement, accepted: goal.accepted() }
  var steps = List<Step>()
  for index, move in rules.moves {
    invariant every board: Grid<C> {
      every step: Step {
        if step.move < index and is_winning(rules, goal, board, step) {
          rules.step_cost(step) > budget or steps.has(step)
        }
      }
    }

    if move.cost > budget { continue }
    anchors = ending.anchors_of(move.patch)
    proof winning_steps_are_anchored(ending, goal, index, anchors)
    steps.extend(anchors.map(at => Step { move: index, at }))
  }

  steps
}

// Returns where a patch could go so that it puts right some point, and leaves none wrong.
fn Ending.anchors_of(self, patch: Patch<C>) -> List<Point> {
  proved require every at, _ in @accepted { @solved.has(at) }
  claim never panics
  claim @lists_anchors(patch, patch.spots, result) and every at in result { @solved.has(at) }

  var anchors = List<Point>()
  for done, spot in patch.spots {
    invariant @lists_anchors(patch, patch.spots[..done], anchors)

    for at, cells in @accepted {
      // The earlier spots keep their anchors.
      invariant @lists_anchors(patch, patch.spots[..done], anchors)

      // This spot has its anchor for each point that's done.
      invariant every other, its_cells in @accepted {
        _rest.has(other) or @lists_anchor(patch, spot, other, its_cells, anchors)
      }

      anchor = at.minus(spot.offset)
      if @puts_right(spot, at, cells) and @has_room_for(patch, anchor) { anchors.push(anchor) }
    }
  }

  anchors
}

fn Ending.puts_right(self, spot: Spot<C>, at: Point, accepted: [C]) -> Bool {
  spot.changes.any(change => not accepted.has(change.before) and @allows(at, change))
}

fn Ending.has_room_for(self, patch: Patch<C>, anchor: Point) -> Bool {
  proved require anchor.x.abs() <= 1 << 57, anchor.y.abs() <= 1 << 57
  claim never panics
  claim result == @fits(patch, anchor)

  for spot in patch.spots {
    at = anchor.plus(spot.offset)
    is_possible = if @solved.has(at) {
      spot.changes.any(change => @allows(at, change))
    } else {
      @rules.may_overhang(spot)
    }

    if not is_possible { return false }
  }

  true
}

// Whether a point could have the terrain of a change, and a win could have the cell that it leaves.
fn Ending.allows(self, at: Point, change: Change<C>) -> Bool {
  suits_terrain = match @solved.get(at) {
    none => false
    some(none) => @rules.terrain.has(change.after.terrain())
    some(some(given)) => given.terrain() == change.after.terrain()
  }

  suits_terrain and (@accepted.get(at)?.has(change.after) else true)
}

// The step wins on a board that wasn't won yet, and that could come up in a puzzle for this goal.
spec fn is_winning<C: Cell>(rules: Rules<C>, goal: Goal<C>, board: Grid<C>, step: Step) -> Bool {
  has_terrain_of(rules, board, goal.arrangement)
    and not goal.is_met(board)
    and rules.apply(board, step) is some(end)
    and goal.is_met(end)
}

spec fn has_terrain_of<C: Cell>(rules: Rules<C>, board: Grid<C>, draft: Draft<C>) -> Bool {
  board.width == draft.width and board.height == draft.height and every at: Point {
    match draft.get(at) {
      none => true
      some(none) => board.get(at) is some(cell) and rules.terrain.has(cell.terrain())
      some(some(given)) => board.get(at) is some(cell) and cell.terrain() == given.terrain()
    }
  }
}
