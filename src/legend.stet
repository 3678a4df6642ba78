// Reads pictures that are drawn as text, with a line for each row and a symbol for each square.

import ./goal { Goal }
import ./grid { Grid, UnevenRow }
import ./patch { Cell, Patch, PatchError }

// This marks a square that a picture says nothing about.
const blank: Char = '?'

// Says which cells each symbol stands for.
pub type Legend<C: Cell> { meanings: Map<Char, List<C>> }
  claim every symbol, cells in @meanings { cells.is_empty() == (symbol == blank) }

pub type SymbolError = unknown(Char) | taken(Char) | meaningless(Char)

SymbolError is Shown {
  fn text(self) -> Text {
    match self {
      :unknown(symbol) => "'{symbol}' isn't in the legend"
      :taken(symbol) => "'{symbol}' already has a meaning"
      :meaningless(symbol) => "'{symbol}' stands for no cell"
    }
  }
}

// A symbol may stand for several cells, such as a crate on each terrain that it can be pushed over.
pub fn Legend.new(entries: [(Char, List<C>)]) -> Legend<C> fails SymbolError {
  var meanings = Map<Char, List<C>>()
  meanings[blank] = []
  for (symbol, cells) in entries {
    invariant meanings.has(blank)

    if meanings.has(symbol) { fail :taken(symbol) }
    if cells.is_empty() { fail :meaningless(symbol) }
    meanings[symbol] = cells
  }

  Legend { meanings }
}

// Reads a move from two pictures, which are paired up as `Patch.new` says.
pub fn Legend.patch(self, before: Str, after: Str) -> Patch<C>
    fails SymbolError | UnevenRow | PatchError {
  Patch.new(@look_up(symbols_in(before)), @look_up(symbols_in(after)))
}

// Reads a solved board, on which ? is undecided and any other symbol is the first of its cells. A
// win has to match every symbol, apart from those that are listed in `incidental`. Their pieces may
// end up anywhere, so wherever a win accepts a bare cell, it accepts one of them on that terrain.
pub fn Legend.goal(self, picture: Str, incidental: Str = "") -> Goal<C>
    fails SymbolError | UnevenRow {
  claim if succeeds and symbols_in(picture) returns symbols {
    every board: Grid<C> {
      result.is_met(board) == every index, symbol in symbols.cells {
        @is_matched(symbol, board.get(symbols.point_of(index)), incidental.char_list())
      }
    }
  }

  symbols = symbols_in(picture)
  unwanted = incidental.char_list()
  @check_known(unwanted)

  var goal = Goal<C>.new(symbols.width, symbols.height)
  for index, cells in @look_up(symbols).cells {
    invariant every board: Grid<C> {
      goal.is_met(board) == every done in 0..index {
        @is_matched(symbols.cells[done], board.get(symbols.point_of(done)), unwanted)
      }
    }

    first = cells.first() else continue
    at = symbols.point_of(index)
    {
      if unwanted.has(symbols.cells[index]) {
        goal.place(at, first)
      } else {
        goal.want(at, @with_incidental(cells, unwanted))
      }
    } catch _ {
      panic("each square of the picture is on the board, and is decided once")
    }
  }

  goal
}

// Returns the cells, and then each that an incidental symbol stands for, if its terrain is among
// them.
fn Legend.with_incidental(self, cells: [C], incidental: [Char]) -> List<C> {
  claim every cell: C {
    result.has(cell)
      == (cells.has(cell) or (cells.has(cell.terrain()) and @is_incidental(cell, incidental)))
  }

  var accepted = copy cells
  for symbol in incidental {
    accepted.extend(@meanings[symbol].filter(cell => cells.has(cell.terrain())))
  }

  accepted
}

fn symbols_in(picture: Str) -> Grid<Char> {
  Grid.of_rows(picture.lines().map(line => line.char_list()))
}

fn Legend.look_up(self, symbols: Grid<Char>) -> Grid<List<C>> {
  @check_known(symbols.cells)
  symbols.map(symbol => copy @meanings[symbol])
}

fn Legend.check_known(self, symbols: [Char]) {
  for symbol in symbols {
    if not @meanings.has(symbol) { fail SymbolError.unknown(symbol) }
  }
}

// Whether what's found on a square will do for a win, if the goal has this symbol there.
spec fn Legend.is_matched(self, symbol: Char, found: C?, incidental: [Char]) -> Bool {
  if symbol == blank or incidental.has(symbol) { return true }
  cell = found else return false
  @stands_for(symbol, cell)
    or (@stands_for(symbol, cell.terrain()) and @is_incidental(cell, incidental))
}

spec fn Legend.is_incidental(self, cell: C, incidental: [Char]) -> Bool {
  any symbol in incidental { @stands_for(symbol, cell) }
}

spec fn Legend.stands_for(self, symbol: Char, cell: C) -> Bool {
  @meanings.get(symbol) is some(cells) and cells.has(cell)
}
