import ./samples { Tile, tiles }

expect Legend<Tile>.new([('.', [:floor]), ('.', [:target])]) fails :taken('.')
expect Legend<Tile>.new([('?', [:floor])]) fails :taken('?')
expect Legend<Tile>.new([('.', [])]) fails :meaningless('.')
expect tiles().patch("@ ", " @") fails SymbolError.unknown(' ')
expect tiles().patch("@.\n.", ".@\n.") fails UnevenRow { y: 1 }
