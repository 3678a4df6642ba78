// Boards that still have undecided cells: undoing a move on one, and deciding its cells.

import random { Rng }
import ./grid { Grid, Point }
import ./patch { Cell, Spot, has_piece }
import ./rules { Rules, Step, covers, lies_on, point_under }

part proofs/draft

// An undecided cell is none.
pub type Draft<C: Cell> = Grid<C?>

pub type Percent = Int where 0 <= it <= 100

// Whether a step could be the one that led to a draft.
pub type Readiness = ready | needs_cells | impossible

pub fn readiness<C: Cell>(rules: Rules<C>, draft: Draft<C>, step: Step) -> Readiness {
  proved require is_in_range(rules, step)
  claim never panics
  claim (result is not :impossible) == could_leave(rules, draft, step)
  claim (result is :needs_cells) == is_held_up(rules, draft, step)

  var needs_cells = false
  for spot in rules.moves[step.move].patch.spots {
    is_possible = match draft.get(step.at.plus(spot.offset)) {
      none => rules.may_overhang(spot)
      some(some(cell)) => spot.can_leave(cell)
      some(none) if rules.may_stay_undecided(spot) => true
      some(none) => {
        needs_cells = true
        rules.terrain.any(terrain => spot.can_leave(terrain))
      }
    }

    if not is_possible { return :impossible }
  }

  if needs_cells { :needs_cells } else { :ready }
}

// Which cells an undo picks from, where several could have been there before. With `bare_first`, it
// only picks a piece if it has to.
pub type Origins = any_cell | bare_first

// Returns a draft from which the step leads to this one, or none if the step isn't ready.
pub fn undo<C: Cell>(
  rules: Rules<C>,
  draft: Draft<C>,
  step: Step,
  edit rng: Rng,
  origins: Origins = :any_cell,
) -> Draft<C>? {
  proved require is_in_range(rules, step)
  claim never panics
  claim if could_leave(rules, draft, step) and not is_held_up(rules, draft, step) {
    result is not none
  }

  claim if result is some(before) { shares_terrain(draft, before) }

  claim if result is some(before) { leads_to(rules, before, step, draft) }

  var earlier = copy draft
  spots = rules.moves[step.move].patch.spots
  for done, spot in spots {
    invariant shares_terrain(draft, earlier)
    invariant every i in 0..done { is_undone(rules, spots[i], step.at, earlier, draft) }
    invariant every other: Point {
      covers(spots[..done], step.at, other) or earlier.get(other) == draft.get(other)
    }

    at = step.at.plus(spot.offset)
    match draft.get(at) {
      none => if not rules.may_overhang(spot) { return none }
      some(none) => if not rules.may_stay_undecided(spot) { return none }
      some(some(cell)) => {
        var choices = spot.origins(cell)
        if origins is :bare_first and not choices.all(has_piece) {
          choices.retain(origin => not has_piece(origin))
        }

        earlier.put(at, try rng.choice(choices))
      }
    }
  }

  prove every board: Grid<C> {
    if completes(rules, board, earlier) {
      rules.apply(board, step) is some(next) and completes(rules, next, draft)
    }
  } by {
    undone_step_replays(rules, earlier, step, draft, board)
  }

  earlier
}

// Fixes the undecided cells that a step needs, as terrain that it could leave behind.
pub fn fix_cells_for<C: Cell>(rules: Rules<C>, edit draft: Draft<C>, step: Step, edit rng: Rng) {
  proved require is_in_range(rules, step), has_terrain_for(rules, draft, step)
  claim never panics
  claim only_adds_terrain(rules, old draft, draft) and has_cells_for(rules, old draft, step, draft)
  claim draft == old draft or undecided_count(draft) < undecided_count(old draft)
  claim every at: Point {
    needs_cell(rules, step, at) or draft.get(at) == (old draft).get(at)
  }

  spots = rules.moves[step.move].patch.spots
  for done, spot in spots {
    invariant only_adds_terrain(rules, old draft, draft)
    invariant draft == old draft or undecided_count(draft) < undecided_count(old draft)
    invariant every i in 0..done { has_cell_for(rules, spots[i], step.at, old draft, draft) }
    invariant every other: Point {
      (covers(spots[..done], step.at, other) and needs_cell(rules, step, other))
        or draft.get(other) == (old draft).get(other)
    }

    at = step.at.plus(spot.offset)
    if draft.get(at) is some(none) and not rules.may_stay_undecided(spot) {
      terrain = rng.choice(rules.terrain.filter(each => spot.can_leave(each)))
        else panic("cells are only fixed for a step that's possible")
      draft.put(at, terrain)
    }
  }
}

// Makes each cell that's still undecided an obstacle or floor.
pub fn fill<C: Cell>(
  rules: Rules<C>,
  draft: Draft<C>,
  obstacle_percent: Percent,
  edit rng: Rng,
) -> Grid<C> {
  claim is_fill_of(rules, obstacle_percent, result, draft)

  var board = draft.map(decided => decided else rules.floor)
  for index, decided in draft.cells {
    invariant every at: Point {
      if draft.get(at) is some(none) and draft.index_of(at) is some(position) {
        board.get(at) is some(cell)
          and if position < index {
            is_filler(rules, obstacle_percent, cell)
          } else {
            cell == rules.floor
          }
      }
    }

    if decided is none and rng.below(100) < obstacle_percent {
      board.put(draft.point_of(index), rules.obstacle)
    }
  }

  board
}

pub spec fn undecided_count<C: Cell>(draft: Draft<C>) -> Int {
  draft.cells.count(decided => decided is none)
}

// The step names a move, and is near enough to the board that adding an offset can't overflow.
pub spec fn is_in_range<C: Cell>(rules: Rules<C>, step: Step) -> Bool {
  step.move < rules.moves.size and step.at.x.abs() <= 1 << 57 and step.at.y.abs() <= 1 << 57
}

// The step could have left the draft as it is, if its undecided cells had the right terrain.
pub spec fn could_leave<C: Cell>(rules: Rules<C>, draft: Draft<C>, step: Step) -> Bool {
  step.move < rules.moves.size and every spot in rules.moves[step.move].patch.spots {
    spot_could_leave(rules, spot, step.at, draft)
  }
}

spec fn spot_could_leave<C: Cell>(
  rules: Rules<C>,
  spot: Spot<C>,
  anchor: Point,
  draft: Draft<C>,
) -> Bool {
  at = point_under(spot, anchor, draft) else return rules.may_overhang(spot)
  if draft.get(at) is some(some(cell)) {
    spot.can_leave(cell)
  } else {
    any terrain in rules.terrain { spot.can_leave(terrain) }
  }
}

// Only undecided cells keep the step from being undone.
pub spec fn is_held_up<C: Cell>(rules: Rules<C>, draft: Draft<C>, step: Step) -> Bool {
  could_leave(rules, draft, step) and any spot in rules.moves[step.move].patch.spots {
    point_under(spot, step.at, draft) is some(at)
      and draft.get(at) is some(none)
      and not rules.may_stay_undecided(spot)
  }
}

// The step could change the cell at this point, or be blocked by some terrain there.
pub spec fn needs_cell<C: Cell>(rules: Rules<C>, step: Step, at: Point) -> Bool {
  step.move < rules.moves.size and any spot in rules.moves[step.move].patch.spots {
    lies_on(spot, step.at, at)
      and ((any terrain in rules.terrain { spot.outcome(terrain) is none })
        or any change in spot.changes { change.before != change.after })
  }
}

// Some terrain would suit the step in each undecided cell under its patch.
pub spec fn has_terrain_for<C: Cell>(rules: Rules<C>, draft: Draft<C>, step: Step) -> Bool {
  step.move < rules.moves.size and every spot in rules.moves[step.move].patch.spots {
    if point_under(spot, step.at, draft) is some(at) and draft.get(at) is some(none) {
      spot_could_leave(rules, spot, step.at, draft)
    }
  }
}

// Each undecided cell that the step needs has, in the later draft, terrain that suits the step.
pub spec fn has_cells_for<C: Cell>(
  rules: Rules<C>,
  draft: Draft<C>,
  step: Step,
  later: Draft<C>,
) -> Bool {
  step.move < rules.moves.size and every spot in rules.moves[step.move].patch.spots {
    has_cell_for(rules, spot, step.at, draft, later)
  }
}

spec fn has_cell_for<C: Cell>(
  rules: Rules<C>,
  spot: Spot<C>,
  anchor: Point,
  draft: Draft<C>,
  later: Draft<C>,
) -> Bool {
  at = point_under(spot, anchor, draft) else return true
  draft.get(at) is not some(none)
    or rules.may_stay_undecided(spot)
    or (later.get(at) is some(some(cell))
      and rules.terrain.has(cell.terrain())
      and spot.can_leave(cell.terrain()))
}

// The board is the draft, with floor or an obstacle in each undecided cell.
pub spec fn is_fill_of<C: Cell>(
  rules: Rules<C>,
  obstacle_percent: Percent,
  board: Grid<C>,
  draft: Draft<C>,
) -> Bool {
  completes(rules, board, draft) and every at: Point {
    if draft.get(at) is some(none) {
      board.get(at) is some(cell) and is_filler(rules, obstacle_percent, cell)
    }
  }
}

spec fn is_filler<C: Cell>(rules: Rules<C>, obstacle_percent: Percent, cell: C) -> Bool {
  (cell == rules.obstacle and obstacle_percent > 0)
    or (cell == rules.floor and obstacle_percent < 100)
}

// The board has every cell that the draft has decided, and any of the rules' terrain in the others.
pub spec fn completes<C: Cell>(rules: Rules<C>, board: Grid<C>, draft: Draft<C>) -> Bool {
  board.width == draft.width and board.height == draft.height and every at: Point {
    match draft.get(at) {
      none => true
      some(none) => board.get(at) is some(cell) and rules.terrain.has(cell)
      some(some(cell)) => board.get(at) == cell
    }
  }
}

pub spec fn keeps_cells<C: Cell>(draft: Draft<C>, later: Draft<C>) -> Bool {
  later.width == draft.width and later.height == draft.height and every at: Point {
    if draft.get(at) is some(some(_)) { later.get(at) == draft.get(at) }
  }
}

pub spec fn only_adds_terrain<C: Cell>(rules: Rules<C>, draft: Draft<C>, later: Draft<C>) -> Bool {
  keeps_cells(draft, later) and every at: Point {
    if draft.get(at) is some(none) and later.get(at) is some(some(cell)) { rules.terrain.has(cell) }
  }
}

pub spec fn keeps_terrain<C: Cell>(draft: Draft<C>, other: Draft<C>) -> Bool {
  other.width == draft.width and other.height == draft.height and every at: Point {
    if draft.get(at) is some(some(cell)) {
      other.get(at) is some(some(kept)) and kept.terrain() == cell.terrain()
    }
  }
}

// The drafts have decided the same cells, and differ only in their pieces.
pub spec fn shares_terrain<C: Cell>(draft: Draft<C>, other: Draft<C>) -> Bool {
  keeps_terrain(draft, other) and keeps_terrain(other, draft)
}

// The step leads from one draft to the other, whatever their undecided cells become.
pub spec fn leads_to<C: Cell>(
  rules: Rules<C>,
  before: Draft<C>,
  step: Step,
  after: Draft<C>,
) -> Bool {
  every board: Grid<C> {
    if completes(rules, board, before) {
      rules.apply(board, step) is some(next) and completes(rules, next, after)
    }
  }
}
