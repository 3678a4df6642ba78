// Plays backward from a goal, and decides cells as it goes.
//
// Undoing moves at random mostly wanders, and leaves an open board with an easy solution. So growth
// works in rounds. Each gets as far from the goal as the decided cells allow, and only then fixes
// the cells for one more move, as far out as it can.

import random { Rng }
import ./draft { fix_cells_for, only_adds_terrain, undecided_count }
import ./ending { is_hopeless }
import ./goal { Goal }
import ./line { Aim, Line }
import ./needs {
  fixed_cells_are_needed, has_only_needed_cells, line_has_needed_cells, same_terrain_is_needed,
  waiting_step_can_be_fixed, waiting_step_fixes_a_cell,
}
import ./patch { Cell }
import ./retrace { retrace }
import ./round { Rewinder }
import ./rules { Rules }
import ./steering { Steering }
import ./sums { cost_unit }

// If costs differ widely, a line may take very many cheap steps to end at just `max_moves`. So
// growth only goes on for this many rounds once its line will do, and has no room for the dearest
// move.
const max_closing_rounds = 10

// On a tight board, most lines may fall short by chance. So this many have to, before growth takes
// it that a game needs its moves that use up a piece, which are far slower to grow with.
const max_sparing_lines = 20

// Returns a line that has all that's asked for, or else the nearest to it that growth found.
//
// Undoing a move that uses up a piece adds one, which backward play could do nearly anywhere. Those
// positions would crowd out the rest, and most would be no further from a win, since a player can
// leave the piece be. So if a game can do without such moves, they're only worked in afterward.
pub fn grow<C: Cell>(rules: Rules<C>, goal: Goal<C>, aim: Aim, edit rng: Rng) -> Line<C> {
  claim never panics
  claim result.is_valid(rules, goal, aim.max_moves)
  claim has_only_needed_cells(rules, goal, result.start)

  if rules.can_pile_up_pieces()
      and not is_hopeless(rules.without_using_up(), goal, aim.min_moves, aim.max_moves) {
    for _ in 0..max_sparing_lines {
      line = grow_in_rounds(rules, goal, aim, edit rng, is_sparing: true)
      if not aim.is_met_by(goal, line) { continue }
      retraced = retrace(rules, goal, aim, line, edit rng)
      proof same_terrain_is_needed(rules, goal, line.start, retraced.start)
      return retraced
    }
  }

  grow_in_rounds(rules, goal, aim, edit rng, is_sparing: false)
}

// Returns the best line that it can grow, as `Steering.rank` orders them. Length and distance are
// measured in cost, and no line costs more than `max_moves`.
fn grow_in_rounds<C: Cell>(
  rules: Rules<C>,
  goal: Goal<C>,
  aim: Aim,
  edit rng: Rng,
  is_sparing: Bool,
) -> Line<C> {
  claim never panics
  claim result.is_valid(rules, goal, aim.max_moves)
  claim has_only_needed_cells(rules, goal, result.start)

  var best = Line<C> { start: goal.arrangement, solution: [], cost: 0 }

  // If growth aimed for a cost that's no multiple of this, it would use up the board.
  unit = cost_unit(rules, aim.max_moves) else return best
  distances = aim.max_moves / unit
  var solved = copy goal.arrangement, steering = Steering.new(rules, goal, aim, edit rng)
  var long_enough = distances * unit, closing_rounds = 0
  while best.cost < long_enough or steering.away(best.start) < steering.away_wanted() {
    // The solved board has the goal's cells, and otherwise only those that a move needed.
    invariant only_adds_terrain(rules, goal.arrangement, solved)
      and has_only_needed_cells(rules, goal, solved)
    decreases undecided_count(solved)

    rewinder = Rewinder<C> { rules, goal, solved, aim, distances, steering, is_sparing }
    round = rewinder.play_round(edit rng)
    proof line_has_needed_cells(rules, goal, solved, round.line.start, round.line.solution)

    // New cells can open shortcuts, so the last round isn't always the best.
    if steering.rank(round.line.start, round.line.cost) > steering.rank(best.start, best.cost) {
      best = round.line
    }

    if is_nearly_done(rules, goal, aim, best) {
      if closing_rounds == max_closing_rounds { break }
      closing_rounds += 1
    }

    step = round.backlog.choose(edit rng) else break
    proof waiting_step_can_be_fixed(rules, goal, solved, step)
    spec before = solved
    fix_cells_for(rules, edit solved, step, edit rng)
    proof fixed_cells_are_needed(rules, goal, before, step, solved)
    proof waiting_step_fixes_a_cell(rules, goal, before, step, solved)

    // Once too many homes have been given up, all that's left to learn is whether it's stuck.
    steering.note_round(round.backlog)
    if steering.has_given_up { long_enough = min(long_enough, aim.min_moves) }
  }

  best
}

// Whether a line has all that was asked for, and is within one move of `max_moves`.
fn is_nearly_done<C: Cell>(rules: Rules<C>, goal: Goal<C>, aim: Aim, line: Line<C>) -> Bool {
  aim.is_met_by(goal, line)
    and rules.moves.any(move => aim.max_moves - line.cost < move.cost <= aim.max_moves)
}
