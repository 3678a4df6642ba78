// Lists the steps that could have led to a draft, and undoes those that it has the cells for.

import random { Rng }
import ./draft {
  Draft, Origins, could_leave, is_held_up, is_in_range, leads_to, readiness, shares_terrain, undo,
}
import ./grid { Point }
import ./patch { Cell, Spot, has_piece }
import ./rules { Rules, Step, lies_on }

part proofs/undos

// A step, and the draft that it was played on.
pub data Undo<C: Cell> { step: Step, earlier: Draft<C> }

// Which undos backward play makes. `left_out` has the indexes of the moves that it doesn't try.
pub data Repertoire { left_out: Set<Size>, origins: Origins }

pub const every_undo = Repertoire { left_out: Set(), origins: :any_cell }

// Of the repertoire's steps that cost at most `budget`, undoes each that's ready, and adds those
// that need more cells to `waiting`.
pub fn undo_each<C: Cell>(
  rules: Rules<C>,
  repertoire: Repertoire,
  draft: Draft<C>,
  budget: Int,
  edit waiting: List<Step>,
  edit rng: Rng,
) -> List<Undo<C>> {
  claim never panics
  claim every undone in result { undone.undoes(rules, draft) }
  claim every undone in result {
    undone.step.move < rules.moves.size and rules.step_cost(undone.step) <= budget
  }

  claim every step in waiting { (old waiting).has(step) or is_held_up(rules, draft, step) }

  var undos = List<Undo<C>>()
  for step in candidate_steps(rules, draft) {
    if rules.moves[step.move].cost > budget or repertoire.left_out.has(step.move) { continue }
    match readiness(rules, draft, step) {
      :impossible => {}
      :needs_cells => waiting.push(step)
      :ready => {
        earlier = undo(rules, draft, step, edit rng, repertoire.origins)
          else panic("a ready step can be undone")
        undos.push(Undo { step, earlier })
      }
    }
  }

  undos
}

// Returns a list that has every step that could have led to a draft. A move that always leaves a
// piece behind only has to be tried beside the pieces.
fn candidate_steps<C: Cell>(rules: Rules<C>, draft: Draft<C>) -> List<Step> {
  claim never panics
  claim every step in result { is_in_range(rules, step) }
  claim every step: Step {
    if could_leave(rules, draft, step) { result.has(step) }
  }

  pieces = draft.points_where(decided => decided is some(cell) and has_piece(cell))
  var steps = List<Step>()
  for index, move in rules.moves {
    // No step of an earlier move was left out.
    invariant lists_steps_of(rules, draft, index, steps)

    if move.patch.spots.first_where(spot => spot.leaves_piece()) is some(landing) {
      for done, piece in pieces {
        invariant lists_steps_onto(pieces[..done], landing, index, steps)

        steps.push(Step { move: index, at: piece.minus(landing.offset) })
      }

      proof steps_land_on_pieces(rules, draft, index, landing, pieces, steps)
    } else {
      points = draft.points_where(_ => true)
      for done, at in points {
        invariant every i in 0..done { steps.has(Step { move: index, at: points[i] }) }

        steps.push(Step { move: index, at })
      }

      proof steps_start_on_board(rules, draft, index, points, steps)
    }
  }

  steps
}

pub spec fn Undo.undoes(self, rules: Rules<C>, draft: Draft<C>) -> Bool {
  opaque
  shares_terrain(draft, @earlier) and leads_to(rules, @earlier, @step, draft)
}
