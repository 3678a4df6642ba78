// Works the moves that use up a piece into a line that was grown without them. The new pieces go on
// the line's own route, so the player meets each on the way.

import random { Rng }
import ./draft { Draft, completes, is_in_range, keeps_terrain, shares_terrain }
import ./goal { Goal }
import ./grid { Grid, Point }
import ./line { Aim, Line, always_solves, undo_extends_solution }
import ./patch { Cell, has_piece }
import ./rules { Rules, Step, has_same_terrain }
import ./undos { Repertoire, Undo, every_undo, undo_each }

part proofs/retrace

// The chance, in sixths, that a step adds a piece if it can. Each line draws its own, so that some
// stay as they were grown, in case the added pieces make a game easier.
const max_eagerness = 3

// `boards` has the old line's board before each of its `steps`, and `first_uses` has the first step
// whose patch covers each point. `line` is the new line so far, and `seen` has its positions.
type Tracer<C: Cell> {
  rules: read Rules<C>,
  goal: read Goal<C>,
  max_moves: Size,
  sparing: read Repertoire,
  steps: [Step],
  boards: List<Grid<C>>,
  first_uses: Map<Point, Size>,
  line: Line<C>,
  seen: Set<Draft<C>>,
} where boards.size > steps.size

// What an undo does to the number of pieces.
type Effect = adds_piece | adds_none

// Plays backward along a line again, and now and then undoes a move that uses up a piece, in place
// of one of its steps or just before it. Returns as much of the new line as has all that's asked
// for, or else the old one.
pub fn retrace<C: Cell>(
  rules: Rules<C>,
  goal: Goal<C>,
  aim: Aim,
  sparing: Repertoire,
  grown: Line<C>,
  edit rng: Rng,
) -> Line<C> {
  proved require grown.is_valid(rules, goal, aim.max_moves)
  claim never panics
  claim result.is_valid(rules, goal, aim.max_moves) and shares_terrain(grown.start, result.start)

  start = grown.start.map(decided => decided else rules.floor)
  prove completes(rules, start, grown.start)
  boards = boards_along(rules, start, grown.solution)
  win = decided_part(boards[grown.solution.size], grown.start)
  proof end_is_win(rules, goal, boards[grown.solution.size], win)
  var tracer = Tracer<C> {
    rules,
    goal,
    max_moves: aim.max_moves,
    sparing,
    steps: grown.solution,
    boards,
    first_uses: first_uses(rules, grown.solution),
    line: Line { start: win, solution: [], cost: 0 },
    seen: Set(),
  }

  var best = copy grown
  eagerness = rng.between(0, max_eagerness)
  for index in reverse 0..grown.solution.size {
    invariant tracer.line.is_valid(rules, goal, aim.max_moves)
      and shares_terrain(grown.start, tracer.line.start)
    invariant best.is_valid(rules, goal, aim.max_moves) and shares_terrain(grown.start, best.start)

    is_eager = rng.below(6) < eagerness
    if not tracer.step_back(index, is_eager, edit rng) { break }
    if aim.is_met_by(goal, tracer.line) { best = tracer.line }
  }

  best
}

// Extends the new line back to the old one's board at this index, or returns false if it can't. If
// it's eager, it tries to add a piece in place of the old line's step, or else just before it.
fn Tracer.step_back(edit self, index: Size, is_eager: Bool, edit rng: Rng) -> Bool {
  proved require index < @steps.size, @line.is_valid(@rules, @goal, @max_moves)
  claim never panics
  claim @line.is_valid(@rules, @goal, @max_moves)
  claim shares_terrain((old @line).start, @line.start)

  if is_eager and @choose_undo(index, :adds_piece, edit rng) is some(instead) {
    @extend(instead)
    return true
  }

  plain = @choose_undo(index, :adds_none, edit rng) else return false
  @extend(plain)
  if is_eager and @choose_undo(index, :adds_piece, edit rng) is some(extra) { @extend(extra) }
  true
}

// Picks an undo that has this effect, and leads back to the old line's board at this index.
fn Tracer.choose_undo(self, index: Size, wanted: Effect, edit rng: Rng) -> Undo<C>? {
  proved require index < @steps.size
  claim never panics
  claim if result is some(chosen) { @can_extend(chosen) }

  repertoire = match wanted {
    :adds_piece => every_undo
    :adds_none => @sparing
  }

  var ignored = List<Step>(), choices = List<Undo<C>>()
  (draft, budget) = (@line.start, @max_moves - @line.cost)
  pieces = piece_count(draft)
  for undone in undo_each(@rules, repertoire, draft, budget, edit ignored, edit rng) {
    if @goal.is_met_by_draft(undone.earlier) or @seen.has(undone.earlier) { continue }
    effect: Effect = if piece_count(undone.earlier) > pieces { :adds_piece } else { :adds_none }
    if effect == wanted and @keeps_to_line(undone, index) { choices.push(undone) }
  }

  rng.choice(choices)
}

// Puts a step at the front of the new line.
fn Tracer.extend(edit self, undone: Undo<C>) {
  proved require @line.is_valid(@rules, @goal, @max_moves), @can_extend(undone)
  claim never panics
  claim @line.is_valid(@rules, @goal, @max_moves)
  claim shares_terrain((old @line).start, @line.start)

  proof undo_extends_solution(@rules, @goal, @goal.arrangement, undone, @line.start, @line.solution)
  @seen.add(undone.earlier)
  @line = Line {
    start: undone.earlier,
    solution: [undone.step] + @line.solution,
    cost: @line.cost + @rules.moves[undone.step.move].cost,
  }
}

// Whether an undo leaves each of the old line's pieces where it was, and any others clear of its
// earlier steps. The piece that's about to move may differ, as a keeper does who has a key.
fn Tracer.keeps_to_line(self, undone: Undo<C>, index: Size) -> Bool {
  proved require index < @steps.size
  claim never panics

  board = @boards[index]
  for position, cell in board.cells {
    at = board.point_of(position)
    some(some(found)) = undone.earlier.get(at) else continue
    if found == cell or (at == undone.step.at and at == @steps[index].at) { continue }
    if has_piece(cell) or (@first_uses.get(at) is some(first) and first < index) { return false }
  }

  true
}

// Returns the start, and the board after each step.
fn boards_along<C: Cell>(rules: Rules<C>, start: Grid<C>, steps: [Step]) -> List<Grid<C>> {
  proved require rules.played(start, steps) is not none
  claim never panics
  claim result.size == steps.size + 1 and rules.played(start, steps) == result[steps.size]
  claim has_same_terrain(start, result[steps.size])
    and every step in steps { is_in_range(rules, step) }

  var boards: List<Grid<C>> = [start]
  for done, step in steps {
    invariant boards.size == done + 1 and rules.played(start, steps[..done]) == boards[done]
    invariant every i in 0..done { is_in_range(rules, steps[i]) }

    proof first_steps_can_be_played(rules, start, steps, done + 1)
    boards.push(rules.apply(boards[done], step) else panic("the steps can be played"))
  }

  boards
}

// Returns the board's cells at the points that the draft has decided.
fn decided_part<C: Cell>(board: Grid<C>, draft: Draft<C>) -> Draft<C> {
  proved require board.width == draft.width and board.height == draft.height
  claim never panics
  claim result.width == draft.width and result.height == draft.height
  claim every at: Point {
    if draft.get(at) is some(some(_)) {
      result.get(at) is some(found) and found == board.get(at)
    } else {
      result.get(at) == draft.get(at)
    }
  }

  var decided = copy draft
  for index, given in draft.cells {
    invariant every at: Point {
      is_done = draft.index_of(at) is some(position) and position < index
      if is_done and draft.get(at) is some(some(_)) {
        decided.get(at) is some(found) and found == board.get(at)
      } else {
        decided.get(at) == draft.get(at)
      }
    }

    at = draft.point_of(index)
    if given is not none { decided.put(at, board.get(at)) }
  }

  decided
}

fn first_uses<C: Cell>(rules: Rules<C>, steps: [Step]) -> Map<Point, Size> {
  proved require every step in steps { is_in_range(rules, step) }
  claim never panics

  var uses = Map<Point, Size>()
  for index, step in steps {
    for spot in rules.moves[step.move].patch.spots {
      _ = uses.get_or_insert(step.at.plus(spot.offset), index)
    }
  }

  uses
}

fn piece_count<C: Cell>(draft: Draft<C>) -> Size {
  draft.cells.count(decided => decided is some(cell) and has_piece(cell))
}
