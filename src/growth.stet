// Plays backward from a goal, and decides cells as it goes.
//
// Undoing moves at random mostly wanders, and leaves an open board with an easy solution. So growth
// works in rounds. Each gets as far from the goal as the decided cells allow, and only then fixes
// the cells for one more move, as far out as it can.

import random { Rng }
import ./draft { fix_cells_for, only_adds_terrain, undecided_count }
import ./ending { is_hopeless }
import ./goal { Goal }
import ./line { Aim, Line }
import ./needs {
  fixed_cells_are_needed, has_only_needed_cells, line_has_needed_cells, same_terrain_is_needed,
  waiting_step_can_be_fixed, waiting_step_fixes_a_cell,
}
import ./patch { Cell }
import ./retrace { retrace }
import ./round { Rewinder }
import ./rules { Rules }
import ./steering { Steering }
import ./sums { cost_unit }
import ./undos { Repertoire, every_undo }
import ./using_up { can_pile_up_pieces, sparing_repertoire }

// If costs differ widely, a line may take very many cheap steps to end at just `max_moves`. So
// growth only goes on for this many rounds once it's closing.
const max_closing_rounds = 10

// On a tight board, most lines may fall short by chance. So this many have to, before growth takes
// it that a game needs its moves that use up a piece, which are far slower to grow with.
const max_sparing_lines = 20

// Returns a line that has all that's asked for, or else the nearest to it that growth found.
pub fn grow<C: Cell>(rules: Rules<C>, goal: Goal<C>, aim: Aim, edit rng: Rng) -> Line<C> {
  claim never panics
  claim result.is_valid(rules, goal, aim.max_moves)
  claim has_only_needed_cells(rules, goal, result.start)

  if can_pile_up_pieces(rules) and grow_sparingly(rules, goal, aim, edit rng) is some(line) {
    return line
  }

  grow_in_rounds(rules, goal, aim, every_undo, edit rng)
}

// Grows a line without using up a piece, and then works such moves in along it. Returns none if the
// game seems to need them, to have all that's asked for.
fn grow_sparingly<C: Cell>(rules: Rules<C>, goal: Goal<C>, aim: Aim, edit rng: Rng) -> Line<C>? {
  claim never panics
  claim if result is some(line) {
    line.is_valid(rules, goal, aim.max_moves) and has_only_needed_cells(rules, goal, line.start)
  }

  sparing = sparing_repertoire(rules)
  if is_hopeless(rules.without(sparing.left_out), goal, aim.min_moves, aim.max_moves) {
    return none
  }

  for _ in 0..max_sparing_lines {
    grown = grow_in_rounds(rules, goal, aim, sparing, edit rng)
    if not aim.is_met_by(goal, grown) { continue }
    retraced = retrace(rules, goal, aim, sparing, grown, edit rng)
    proof same_terrain_is_needed(rules, goal, grown.start, retraced.start)
    return retraced
  }

  none
}

// Returns the best line that it can grow, as `Steering.rank` orders them. None costs more than
// `max_moves`.
fn grow_in_rounds<C: Cell>(
  rules: Rules<C>,
  goal: Goal<C>,
  aim: Aim,
  repertoire: Repertoire,
  edit rng: Rng,
) -> Line<C> {
  claim never panics
  claim result.is_valid(rules, goal, aim.max_moves)
  claim has_only_needed_cells(rules, goal, result.start)

  var best = Line<C> { start: goal.arrangement, solution: [], cost: 0 }
  unit = cost_unit(rules, aim.max_moves) else return best
  distances = aim.max_moves / unit
  finish = Finish<C> { rules, goal, aim, unit }
  var solved = copy goal.arrangement, steering = Steering.new(rules, goal, aim, edit rng)
  var closing_rounds = 0
  while finish.stage_of(best, steering) is not :done {
    // The solved board has the goal's cells, and otherwise only those that a move needed.
    invariant only_adds_terrain(rules, goal.arrangement, solved)
      and has_only_needed_cells(rules, goal, solved)
    decreases undecided_count(solved)

    rewinder = Rewinder<C> { rules, goal, solved, aim, distances, steering, repertoire }
    round = rewinder.play_round(edit rng)
    proof line_has_needed_cells(rules, goal, solved, round.line.start, round.line.solution)

    // New cells can open shortcuts, so the last round isn't always the best.
    if steering.rank(goal, round.line.start, round.line.cost)
        > steering.rank(goal, best.start, best.cost) {
      best = round.line
    }

    if finish.stage_of(best, steering) is not :growing {
      if closing_rounds == max_closing_rounds { break }
      closing_rounds += 1
    }

    step = round.backlog.choose(edit rng) else break
    proof waiting_step_can_be_fixed(rules, goal, solved, step)
    spec before = solved
    fix_cells_for(rules, edit solved, step, edit rng)
    proof fixed_cells_are_needed(rules, goal, before, step, solved)
    proof waiting_step_fixes_a_cell(rules, goal, before, step, solved)
    steering.note_round(round.backlog)
  }

  best
}

// Growth is closing once its line will do, and has no room under `max_moves` for the dearest move.
type Stage = growing | closing | done

// Says when growth should stop. Every line costs a multiple of `unit`, so if growth aimed for any
// other cost, it would use up the board.
type Finish<C: Cell> { rules: read Rules<C>, goal: read Goal<C>, aim: Aim, unit: Size }

fn Finish.stage_of(self, best: Line<C>, steering: Steering) -> Stage {
  // Once too many homes have been given up, all that's left to learn is whether growth is stuck.
  if steering.has_given_up {
    return if best.cost >= @aim.min_moves { :done } else { :growing }
  }

  if not @aim.is_met_by(@goal, best) { return :growing }

  room = @aim.max_moves - best.cost
  if room < @unit { return :done }
  if @rules.moves.any(move => room < move.cost <= @aim.max_moves) { :closing } else { :growing }
}
