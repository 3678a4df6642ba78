// The cells and games that the tests share.

import ./legend { Legend }
import ./patch { Cell }

pub table Tile     | symbol: Char {
  floor            | '.'
  wall             | '#'
  target           | 'o'
  keeper           | '@'
  keeper_on_target | '+'
  crate            | '$'
  crate_on_target  | '*'
}

pub Tile is Cell {
  fn terrain(self) -> Tile {
    match self {
      :floor | :keeper | :crate => :floor
      :target | :keeper_on_target | :crate_on_target => :target
      :wall => :wall
    }
  }
}

pub fn tiles() -> Legend<Tile> {
  Legend<Tile>.new([
    ('.', [:floor, :target]),
    ('#', [:wall]),
    ('o', [:target]),
    ('@', [:keeper, :keeper_on_target]),
    ('+', [:keeper_on_target]),
    ('$', [:crate, :crate_on_target]),
    ('*', [:crate_on_target]),
    ('X', [:wall, :crate, :crate_on_target]),
    ('P', [:keeper, :crate]),
  ])
}
