// Plays backward from a goal, and decides cells as it goes.
//
// Undoing moves at random mostly wanders, and leaves an open board with an easy solution. So growth
// works in rounds. Each gets as far from the goal as the decided cells allow, and only then fixes
// the cells for one more move, as far out as it can.

import random { Rng }
import ./draft { Draft, completes, fix_cells_for, keeps_terrain, leads_to, readiness, undo }
import ./goal { Goal }
import ./patch { Cell, has_piece }
import ./rules { Rules, Step }
import ./trail { PathId, Trail, empty_path }

// A starting position, and the steps that lead from it to the goal.
pub data Line<C: Cell> { start: Draft<C>, solution: List<Step> }

// The longest line that a round found, and the farthest steps that undecided cells held up.
type Round<C: Cell> { line: Line<C>, waiting: List<Step> }

type Visit<C: Cell> { draft: Draft<C>, path: PathId }

type Undo<C: Cell> { step: Step, earlier: Draft<C> }

// Returns the longest line that it can grow, of at most `max_moves` steps. It follows at most
// `breadth` positions at each distance from the goal.
pub fn grow<C: Cell>(
  rules: Rules<C>,
  goal: Goal<C>,
  max_moves: Size,
  breadth: Size,
  edit rng: Rng,
) -> Line<C> {
  require breadth >= 1

  var solved = copy goal.arrangement
  var longest = Line<C> { start: solved, solution: [] }
  while longest.solution.size < max_moves {
    round = rewind(rules, goal, solved, max_moves, breadth, edit rng)

    // New cells can open shortcuts, so the last round isn't always the best.
    if round.line.solution.size > longest.solution.size { longest = round.line }
    step = rng.choice(round.waiting) else break
    fix_cells_for(rules, edit solved, step, edit rng)
  }

  longest
}

// Searches backward, breadth first, without deciding any cell.
fn rewind<C: Cell>(
  rules: Rules<C>,
  goal: Goal<C>,
  solved: Draft<C>,
  max_moves: Size,
  breadth: Size,
  edit rng: Rng,
) -> Round<C> {
  require breadth >= 1

  var seen = winning_drafts(rules, goal, solved, breadth, edit rng)
  var layer = seen.map(draft => Visit { draft, path: empty_path })
  var trail = Trail.new(), farthest_waiting = List<Step>()
  for _ in 0..max_moves {
    var next = List<Visit<C>>(), waiting = List<Step>()
    for visit in layer {
      for undone in undo_each(rules, visit.draft, edit waiting, edit rng) {
        if goal.is_met_by_draft(undone.earlier) or not seen.add(undone.earlier) { continue }
        next.push(Visit { draft: undone.earlier, path: trail.extend(visit.path, undone.step) })
      }
    }

    if not waiting.is_empty() { farthest_waiting = waiting }
    if next.is_empty() { break }
    rng.shuffle(edit next)
    next.truncate(breadth)
    layer = next
  }

  line = Line { start: layer[0].draft, solution: trail.steps(layer[0].path).reversed() }
  Round { line, waiting: farthest_waiting }
}

// Returns `solved`, and the drafts that undos reach from it without leaving the goal, as when only
// the player moves. Distance is counted from all of these, since any of them ends the game.
fn winning_drafts<C: Cell>(
  rules: Rules<C>,
  goal: Goal<C>,
  solved: Draft<C>,
  breadth: Size,
  edit rng: Rng,
) -> Set<Draft<C>> {
  var found = Set<Draft<C>>(), position: Size = 0, ignored = List<Step>()
  found.add(solved)
  while position < min(found.size, breadth) {
    for undone in undo_each(rules, found.key_at(position), edit ignored, edit rng) {
      if goal.is_met_by_draft(undone.earlier) { found.add(undone.earlier) }
    }

    position += 1
  }

  found
}

// Undoes each step that's ready, and adds those that need more cells to `waiting`.
fn undo_each<C: Cell>(
  rules: Rules<C>,
  draft: Draft<C>,
  edit waiting: List<Step>,
  edit rng: Rng,
) -> List<Undo<C>> {
  var undos = List<Undo<C>>()
  for step in candidate_steps(rules, draft) {
    match readiness(rules, draft, step) {
      :impossible => {}
      :needs_cells => waiting.push(step)
      :ready => {
        earlier = undo(rules, draft, step, edit rng) else panic("a ready step can be undone")
        undos.push(Undo { step, earlier })
      }
    }
  }

  undos
}

// Returns a list that has every step that could have led to a draft. A move that always leaves a
// piece behind only has to be tried beside the pieces.
fn candidate_steps<C: Cell>(rules: Rules<C>, draft: Draft<C>) -> List<Step> {
  pieces = draft.points_where(decided => decided is some(cell) and has_piece(cell))
  var steps = List<Step>()
  for index, move in rules.moves {
    if move.patch.spots.first_where(spot => spot.leaves_piece()) is some(landing) {
      for piece in pieces {
        steps.push(Step { move: index, at: piece.minus(landing.offset) })
      }
    } else {
      for at in draft.points_where(_ => true) { steps.push(Step { move: index, at }) }
    }
  }

  steps
}
