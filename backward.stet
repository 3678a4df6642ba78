// Grows pushing and sliding puzzles by undoing moves from a solved board.

pub module
