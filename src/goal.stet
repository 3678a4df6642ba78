// The arrangement that wins, on a board whose other cells are undecided.

import ./grid { Grid, Point }
import ./patch { Cell, has_piece }

type Want<C: Cell> { at: Point, any_of: List<C> }

// A home is a point that a win depends on, and that has a piece on the solved board.
fn Want.is_home(self) -> Bool { @any_of.first() is some(solved) and has_piece(solved) }

fn Want.is_empty_home(self, draft: Grid<C?>) -> Bool {
  @is_home() and draft.get(@at) is some(some(cell)) and not @any_of.has(cell)
}

pub type Goal<C: Cell> {
  // The solved board that puzzles are grown from. An undecided cell is none.
  pub readonly arrangement: Grid<C?>,
  wants: List<Want<C>>,
}
  claim @is_met_by_draft(@arrangement)
  claim every want in @wants {
    want.any_of.first() is some(first)
      and @arrangement.get(want.at) is some(some(solved))
      and solved == first
  }
  claim every later in 0..@wants.size {
    every earlier in 0..later { @wants[earlier].at != @wants[later].at }
  }

pub type GoalError = off_board(Point) | already_decided(Point) | no_cells(Point)

GoalError is Shown {
  fn text(self) -> Text {
    match self {
      :off_board(at) => "{at} is off the board"
      :already_decided(at) => "the goal already has a cell at {at}"
      :no_cells(at) => "no cell could meet the goal at {at}"
    }
  }
}

// Returns a board on which every cell is undecided.
pub fn Goal.new(width: Size, height: Size) -> Goal<C> {
  claim every board: Grid<C> { result.is_met(board) }

  Goal { arrangement: Grid<C?>.filled(width, height, none), wants: [] }
}

// Says that a win needs one of these cells at a point. The solved board has the first of them.
pub fn Goal.want(edit self, at: Point, any_of: [C]) fails GoalError {
  claim succeeds == (not any_of.is_empty() and (old @arrangement).get(at) is some(none))
  claim if fails { identical(self, old self) }
  claim if succeeds {
    every board: Grid<C> {
      @is_met(board) == ((old self).is_met(board) and any cell in any_of { board.get(at) == cell })
    }
  }

  first = any_of.first() else fail :no_cells(at)
  @place(at, first)
  @wants.push(Want { at, any_of })
}

// Puts a cell on the solved board without making a win depend on it. That suits fixed scenery, and
// a piece such as the player, which may end up anywhere.
pub fn Goal.place(edit self, at: Point, cell: C) fails GoalError {
  claim succeeds == ((old @arrangement).get(at) is some(none))
  claim if fails { identical(self, old self) }
  claim every board: Grid<C> { @is_met(board) == (old self).is_met(board) }

  decided = @arrangement.get(at) else fail :off_board(at)
  if decided is not none { fail :already_decided(at) }
  @arrangement.put(at, cell)
}

pub fn Goal.is_met(self, board: Grid<C>) -> Bool {
  @wants.all(want => board.get(want.at) is some(cell) and want.any_of.has(cell))
}

// Whether the goal is met whatever the undecided cells become.
internal fn Goal.is_met_by_draft(self, draft: Grid<C?>) -> Bool {
  @wants.all(want => draft.get(want.at) is some(some(cell)) and want.any_of.has(cell))
}

// Returns the cells that a win accepts at each point that it depends on.
internal fn Goal.accepted(self) -> Map<Point, List<C>> {
  claim every at, _ in result { @arrangement.has(at) }
  claim every board: Grid<C> {
    @is_met(board) == every at, cells in result { board.get(at) is some(cell) and cells.has(cell) }
  }

  Map.of(@wants, want => (want.at, want.any_of))
}

internal fn Goal.homes(self) -> List<Point> {
  claim every at in result { @arrangement.has(at) }

  @wants.filter(want => want.is_home()).map(want => want.at)
}

// Counts the homes that have none of the cells that a win accepts there.
internal fn Goal.empty_homes(self, draft: Grid<C?>) -> Size {
  claim every board: Grid<C> {
    if has_cells_of(board, draft) { has_empty_homes(self, board, result) }
  }

  var count = 0
  spec var found = List<Point>()
  for done, want in @wants {
    invariant count == found.size and count <= done and are_distinct(found)
    invariant every at in found {
      any i in 0..done { @wants[i].at == at and @wants[i].is_empty_home(draft) }
    }

    if want.is_empty_home(draft) {
      count += 1
      spec found = found + [want.at]
    }
  }

  count
}

// Whether a home has a cell that a win accepts there.
internal fn Goal.is_filled(self, draft: Grid<C?>, home: Point) -> Bool {
  claim if result { draft.has(home) }

  draft.get(home) is some(some(cell))
    and @wants.any(want => want.at == home and want.any_of.has(cell))
}

// The board has every cell that the draft has decided.
pub spec fn has_cells_of<C: Cell>(board: Grid<C>, draft: Grid<C?>) -> Bool {
  every at: Point {
    if draft.get(at) is some(some(cell)) { board.get(at) == cell }
  }
}

pub spec fn has_empty_homes<C: Cell>(goal: Goal<C>, board: Grid<C>, count: Int) -> Bool {
  any homes: Homes { homes.points.size >= count and homes.are_empty(goal, board) }
}

// Unlike a plain list, this has no limit on its size.
spec data Homes { points: List<Point> }

// Each point has a piece on the solved board, and no win has the cell that this board has there.
// That's said without the code's own idea of a home, so that a slip in it can't hide.
spec fn Homes.are_empty<C: Cell>(self, goal: Goal<C>, board: Grid<C>) -> Bool {
  are_distinct(@points) and every at in @points {
    goal.arrangement.get(at) is some(some(solved)) and has_piece(solved) and every win: Grid<C> {
      if goal.is_met(win) { win.get(at) != board.get(at) }
    }
  }
}

spec fn are_distinct(points: [Point]) -> Bool {
  every later in 0..points.size {
    every earlier in 0..later { points[earlier] != points[later] }
  }
}
