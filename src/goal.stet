// The arrangement that wins, on a board whose other cells are undecided.

import ./grid { Grid, Point }
import ./patch { Cell, has_piece }

type Want<C: Cell> { at: Point, any_of: List<C> }

// A home is a point that a win depends on, and that has a piece on the solved board.
fn Want.is_home(self) -> Bool { @any_of.first() is some(solved) and has_piece(solved) }

fn Want.is_empty_home(self, draft: Grid<C?>) -> Bool {
  @is_home() and draft.get(@at) is some(some(cell)) and not @any_of.has(cell)
}

pub type Goal<C: Cell> {
  // The solved board that puzzles are grown from. An undecided cell is none.
  pub readonly arrangement: Grid<C?>,
  wants: List<Want<C>>,
}
  claim @is_met_by_draft(@arrangement)

pub type GoalError = off_board(Point) | already_decided(Point) | no_cells(Point)

GoalError is Shown {
  fn text(self) -> Text {
    match self {
      :off_board(at) => "{at} is off the board"
      :already_decided(at) => "the goal already has a cell at {at}"
      :no_cells(at) => "no cell could meet the goal at {at}"
    }
  }
}

// Returns a board on which every cell is undecided.
pub fn Goal.new(width: Size, height: Size) -> Goal<C> {
  claim every board: Grid<C> { result.is_met(board) }

  Goal { arrangement: Grid<C?>.filled(width, height, none), wants: [] }
}

// Says that a win needs one of these cells at a point. The solved board has the first of them.
pub fn Goal.want(edit self, at: Point, any_of: [C]) fails GoalError {
  claim succeeds == (not any_of.is_empty() and (old @arrangement).get(at) is some(none))
  claim if fails { identical(self, old self) }
  claim if succeeds {
    every board: Grid<C> {
      @is_met(board) == ((old self).is_met(board) and any cell in any_of { board.get(at) == cell })
    }
  }

  first = any_of.first() else fail :no_cells(at)
  @place(at, first)
  @wants.push(Want { at, any_of })
}

// Puts a cell on the solved board without making a win depend on it. That suits fixed scenery, and
// a piece such as the player, which may end up anywhere.
pub fn Goal.place(edit self, at: Point, cell: C) fails GoalError {
  claim succeeds == ((old @arrangement).get(at) is some(none))
  claim if fails { identical(self, old self) }
  claim every board: Grid<C> { @is_met(board) == (old self).is_met(board) }

  decided = @arrangement.get(at) else fail :off_board(at)
  if decided is not none { fail :already_decided(at) }
  @arrangement.put(at, cell)
}

pub fn Goal.is_met(self, board: Grid<C>) -> Bool {
  @wants.all(want => board.get(want.at) is some(cell) and want.any_of.has(cell))
}

// Whether the goal is met whatever the undecided cells become.
internal fn Goal.is_met_by_draft(self, draft: Grid<C?>) -> Bool {
  @wants.all(want => draft.get(want.at) is some(some(cell)) and want.any_of.has(cell))
}

internal fn Goal.homes(self) -> List<Point> {
  @wants.filter(want => want.is_home()).map(want => want.at)
}

// Counts the homes that have none of the cells that a win accepts there.
internal fn Goal.empty_homes(self, draft: Grid<C?>) -> Size {
  @wants.count(want => want.is_empty_home(draft))
}

// Whether a home has a cell that a win accepts there.
internal fn Goal.is_filled(self, draft: Grid<C?>, home: Point) -> Bool {
  not @wants.any(want => want.at == home and want.is_empty_home(draft))
}
