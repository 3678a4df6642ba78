// Reads pictures that are drawn as text, with a line for each row and a symbol for each square.

import ./grid { Grid, UnevenRow }
import ./patch { Cell, Patch, PatchError }

// This marks a square that a picture says nothing about.
const blank: Char = '?'

// Says which cells each symbol stands for.
pub type Legend<C: Cell> { meanings: Map<Char, List<C>> }

pub type SymbolError = unknown(Char) | taken(Char) | meaningless(Char)

SymbolError is Shown {
  fn text(self) -> Text {
    match self {
      :unknown(symbol) => "'{symbol}' isn't in the legend"
      :taken(symbol) => "'{symbol}' already has a meaning"
      :meaningless(symbol) => "'{symbol}' stands for no cell"
    }
  }
}

// A symbol may stand for several cells, such as a crate on each terrain that it can be pushed over.
pub fn Legend.new(entries: [(Char, List<C>)]) -> Legend<C> fails SymbolError {
  var meanings = Map<Char, List<C>>()
  meanings[blank] = []
  for (symbol, cells) in entries {
    if meanings.has(symbol) { fail :taken(symbol) }
    if cells.is_empty() { fail :meaningless(symbol) }
    meanings[symbol] = cells
  }

  Legend { meanings }
}

// Reads a move from two pictures, which are paired up as `Patch.new` says.
pub fn Legend.patch(self, before: Str, after: Str) -> Patch<C>
    fails SymbolError | UnevenRow | PatchError {
  Patch.new(@look_up(symbols_in(before)), @look_up(symbols_in(after)))
}

fn symbols_in(picture: Str) -> Grid<Char> {
  Grid.of_rows(picture.lines().map(line => line.char_list()))
}

fn Legend.look_up(self, symbols: Grid<Char>) -> Grid<List<C>> {
  if symbols.cells.first_where(symbol => not @meanings.has(symbol)) is some(stranger) {
    fail SymbolError.unknown(stranger)
  }

  symbols.map(symbol => copy @meanings[symbol])
}
