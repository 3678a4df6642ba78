import ./samples { Tile, tiles }

test "a piece lands on whichever terrain it finds" {
  ahead = tiles().patch("@.", ".@").spots[1]
  expect ahead.outcome(:floor) == Tile.keeper
  expect ahead.outcome(:target) == Tile.keeper_on_target
  expect ahead.outcome(:wall) is none
}

test "terrain that the piece can't stand on prevents the move" {
  expect tiles().patch("@.", ".+").spots[1].outcome(:floor) is none
}

test "a cell that both pictures allow stays as it is" {
  cell = each(Tile.keeper, Tile.crate)
  expect tiles().patch("@.P", ".@P").spots[2].outcome(cell) == cell
}

test "offsets start at the first piece, skip blanks and turn clockwise" {
  patch = tiles().patch("#@\n?.", "#.\n?@")
  (direction, offsets) = each(
    (Direction.right, "(-1, 0) (0, 0) (0, 1)"),
    (Direction.down, "(0, -1) (0, 0) (-1, 0)"),
    (Direction.left, "(1, 0) (0, 0) (0, -1)"),
    (Direction.up, "(0, 1) (0, 0) (1, 0)"),
  )

  expect patch.facing(direction).spots.map(spot => "{spot.offset}").join(" ") == offsets
}

expect tiles().patch("@.", ".\n@") fails PatchError.different_sizes
expect tiles().patch("@.", ".@.") fails PatchError.different_sizes
expect tiles().patch("@.", ".@\n..") fails PatchError.different_sizes
expect tiles().patch("@#", ".@") fails PatchError.changes_terrain(Point { x: 1, y: 0 })
expect tiles().patch("@?", ".@") fails PatchError.changes_terrain(Point { x: 1, y: 0 })
expect tiles().patch("@$.", ".@?") fails PatchError.changes_terrain(Point { x: 2, y: 0 })
expect tiles().patch("@.", ".P") fails PatchError.ambiguous(Point { x: 1, y: 0 })
expect tiles().patch("X.", "X@") fails PatchError.no_piece
expect tiles().patch("", "") fails PatchError.no_piece
expect tiles().patch("@.", "@.") fails PatchError.changes_nothing
