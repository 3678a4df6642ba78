# backward

A Stet package that grows pushing and sliding puzzles by undoing moves from a solved board.
