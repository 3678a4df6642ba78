import ./samples { Tile, tiles }

expect Legend<Tile>.new([('.', [:floor]), ('.', [:target])]) fails :taken('.')
expect Legend<Tile>.new([('?', [:floor])]) fails :taken('?')
expect Legend<Tile>.new([('.', [])]) fails :meaningless('.')
expect tiles().patch("@ ", " @") fails SymbolError.unknown(' ')
expect tiles().patch("@.\n.", ".@\n.") fails UnevenRow { y: 1 }

test "a picture that's refused says why" {
  expect tiles().goal("*z") fails SymbolError(e) and "{e}" == "'z' isn't in the legend"
  expect tiles().goal("*@\n*") fails UnevenRow(e)
    and "{e}" == "the row at y = 1 isn't as long as the first"
  expect tiles().patch("@#", ".@") fails PatchError(e)
    and "{e}" == "the move would change the terrain at (1, 0)"
  expect tiles().patch("@.", "@.") fails PatchError(e) and "{e}" == "the move changes nothing"
}
