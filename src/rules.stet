// A game's moves, and how they're played forward.

import ./grid { Grid, Point }
import ./patch { Cell, Direction, Patch, Spot, has_piece }

internal const max_cost = 1000

// What one step of a move adds to a solution's cost. A move of cost 0 is free.
pub type Cost = Int where 0 <= it <= max_cost

// A patch that has been turned to face one direction.
pub data Move<C: Cell> { name: Text, direction: Direction, patch: Patch<C>, cost: Cost = 1 }

// Plays `rules.moves[move]`, with the first piece of its "before" picture standing on `at`.
pub data Step { move: Size, at: Point }

pub type Rules<C: Cell> {
  pub readonly floor: C,
  pub readonly obstacle: C,
  // What a move may fix an undecided cell as.
  pub readonly terrain: List<C>,
  pub readonly moves: List<Move<C>>,
} where not has_piece(obstacle)
  claim every cell in @terrain { not has_piece(cell) }
  claim @terrain.has(@floor) and @terrain.has(@obstacle)

// A cell that was given as terrain has a piece on it.
pub data NotTerrain {}

NotTerrain is Shown {
  fn text(self) -> Text { "a cell that was given as terrain has a piece on it" }
}

// An undecided cell can only become one of the cells given here, so terrain such as a target stays
// where the goal put it. Everything beyond the board's edge counts as `obstacle`.
pub fn Rules.new(floor: C, obstacle: C, other_terrain: [C] = []) -> Rules<C> fails NotTerrain {
  var terrain: List<C> = [floor, obstacle]
  terrain.extend(other_terrain)
  if terrain.any(has_piece) { fail NotTerrain {} }
  Rules { floor, obstacle, terrain, moves: [] }
}

// Adds a move for each direction, by rotating a patch that was drawn facing right.
pub fn Rules.add(
  edit self,
  name: Str,
  patch: Patch<C>,
  directions: [Direction] = Direction.all,
  cost: Cost = 1,
) {
  for direction in directions {
    @moves.push(Move { name, direction, patch: patch.facing(direction), cost })
  }
}

pub fn Rules.allows(self, board: Grid<C>, step: Step) -> Bool {
  claim result
    == (@moves.get(step.move) is some(played)
      and every spot in played.patch.spots { @is_matched(spot, step.at, board) })

  move = @moves.get(step.move) else return false
  anchor = board.get(step.at) else return false
  has_piece(anchor) and move.patch.spots.all(spot => @fits(spot, board, step.at))
}

fn Rules.fits(self, spot: Spot<C>, board: Grid<C>, anchor: Point) -> Bool {
  cell = board.get(anchor.plus(spot.offset)) else return @may_overhang(spot)
  spot.outcome(cell) is not none
}

// A spot may lie beyond the edge if it would accept an obstacle there, and leave it alone.
internal fn Rules.may_overhang(self, spot: Spot<C>) -> Bool { spot.outcome(@obstacle) == @obstacle }

// A spot may lie on an undecided cell if it never changes anything, and would accept any terrain
// that the fill, or another move, could put there.
internal fn Rules.may_stay_undecided(self, spot: Spot<C>) -> Bool {
  spot.changes.all(change => change.before == change.after)
    and @terrain.all(terrain => spot.can_leave(terrain))
}

// Returns each cost that a move has, highest first.
internal fn Rules.costs(self) -> List<Cost> {
  claim every move in @moves { result.has(move.cost) }

  var costs = List<Cost>()
  for move in @moves { costs.push_unique(move.cost) }
  costs.sorted().reversed()
}

// Returns these rules without the moves at some indexes. The rest may change places, so a step of
// one game means nothing in the other.
internal fn Rules.without(self, left_out: Set<Size>) -> Rules<C> {
  var moves = List<Move<C>>()
  for index, move in @moves {
    if not left_out.has(index) { moves.push(move) }
  }

  Rules { ..self, moves }
}

pub fn Rules.legal_steps(self, board: Grid<C>) -> List<Step> {
  claim every step in result { @allows(board, step) }
  claim every step: Step {
    if @allows(board, step) { result.has(step) }
  }

  @legal_steps_costing(board, none)
}

// Returns the legal steps that have this cost, or all of them if it's none.
internal fn Rules.legal_steps_costing(self, board: Grid<C>, cost: Cost?) -> List<Step> {
  claim every step in result { @allows(board, step) and @has_cost(step.move, cost) }
  claim every step: Step {
    if @allows(board, step) and @has_cost(step.move, cost) { result.has(step) }
  }

  var steps = List<Step>()
  pieces = board.points_where(has_piece)
  for done, at in pieces {
    for move in 0..@moves.size {
      invariant every step: Step {
        was_tried = pieces[..done].has(step.at) or (step.at == at and step.move < move)
        if @allows(board, step) and @has_cost(step.move, cost) and was_tried { steps.has(step) }
      }

      step = Step { move, at }
      if @has_cost(move, cost) and @allows(board, step) { steps.push(step) }
    }
  }

  steps
}

fn Rules.has_cost(self, move: Size, cost: Cost?) -> Bool {
  cost is none or @moves.get(move)?.cost == cost
}

// Returns the board after a step, or none if the step isn't allowed.
pub fn Rules.apply(self, board: Grid<C>, step: Step) -> Grid<C>? {
  claim never panics
  claim (result is not none) == @allows(board, step)
  claim if result is some(after) { has_same_terrain(board, after) }

  // Each cell under the patch changes as its spot says, and no other cell changes.
  claim if result is some(after) {
    every spot in @moves[step.move].patch.spots { follows(spot, step.at, board, after) }
  }

  claim if result is some(after) {
    every at: Point {
      covers(@moves[step.move].patch.spots, step.at, at) or after.get(at) == board.get(at)
    }
  }

  if not @allows(board, step) { return none }
  var next = copy board
  spots = @moves[step.move].patch.spots
  for done, spot in spots {
    invariant has_same_terrain(board, next)
    invariant every i in 0..done { follows(spots[i], step.at, board, next) }

    at = step.at.plus(spot.offset)
    if board.get(at) is some(cell) {
      next.put(at, spot.outcome(cell) else panic("every spot of an allowed step fits"))
    }
  }

  next
}

// Returns the board after all of the steps, or none if one of them isn't allowed.
pub fn Rules.play(self, start: Grid<C>, steps: [Step]) -> Grid<C>? {
  claim result == @played(start, steps)
  claim if result is some(end) { has_same_terrain(start, end) }

  var board = copy start
  for done, step in steps {
    invariant @played(start, steps[..done]) == board
    invariant has_same_terrain(start, board)

    board = try @apply(board, step)
  }

  board
}

pub spec fn Rules.played(self, start: Grid<C>, steps: [Step]) -> Grid<C>? {
  last = steps.last() else return start
  @apply(try @played(start, steps[..steps.size - 1]), last)
}

pub spec fn Rules.cost_of(self, steps: [Step]) -> Int {
  claim result >= 0

  steps.sum(step => @step_cost(step))
}

// A step that names no move can't be played, so its cost doesn't matter.
pub spec fn Rules.step_cost(self, step: Step) -> Int { @moves.get(step.move)?.cost else 0 }

pub spec fn has_same_terrain<C: Cell>(a: Grid<C>, b: Grid<C>) -> Bool {
  a.width == b.width
    and a.height == b.height
    and every index, cell in a.cells { b.cells[index].terrain() == cell.terrain() }
}

internal spec fn lies_on<C: Cell>(spot: Spot<C>, anchor: Point, at: Point) -> Bool {
  at.x == anchor.x + spot.offset.x and at.y == anchor.y + spot.offset.y
}

// Returns the point that a spot lies on, or none if that's off the grid.
internal spec fn point_under<C: Cell, T: Copy + Owned>(
  spot: Spot<C>,
  anchor: Point,
  grid: Grid<T>,
) -> Point? {
  (x, y) = (anchor.x + spot.offset.x, anchor.y + spot.offset.y)
  if 0 <= x < grid.width and 0 <= y < grid.height { Point { x, y } } else { none }
}

internal spec fn covers<C: Cell>(spots: [Spot<C>], anchor: Point, at: Point) -> Bool {
  any spot in spots { lies_on(spot, anchor, at) }
}

// The spot lists the cell that's under it. Beyond the edge, that's an obstacle which can't change.
spec fn Rules.is_matched(self, spot: Spot<C>, anchor: Point, board: Grid<C>) -> Bool {
  any change in spot.changes {
    match point_under(spot, anchor, board) {
      some(at) => board.get(at) == change.before
      none => change.before == @obstacle and change.after == @obstacle
    }
  }
}

spec fn follows<C: Cell>(spot: Spot<C>, anchor: Point, before: Grid<C>, after: Grid<C>) -> Bool {
  every at: Point {
    if lies_on(spot, anchor, at) and before.get(at) is some(cell) {
      after.get(at) == spot.outcome(cell)
    }
  }
}
