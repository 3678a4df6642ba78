// Grows pushing and sliding puzzles by undoing moves from a solved board.

pub module

import ./src/grid

pub type Point = grid.Point
pub type Grid<T: Copy + Owned> = grid.Grid<T>
pub type UnevenRow = grid.UnevenRow
