// Pockets, found directly on a picture. This uses none of the package's code.

import ./games { symbol_at }

// Returns the picture with a wall on each cell of a pocket. It floods each group of floor in turn,
// and then looks at what's round it.
pub fn without_pockets(picture: Str) -> Text {
  var rows = picture.lines().map(line => line.char_list()), flooded = Set<(Int, Int)>()
  for top in 0..rows.size {
    for left in 0..rows[top].size {
      if rows[top][left] != '.' or flooded.has((left, top)) { continue }
      var group = Set<(Int, Int)>.of([(left, top)]), border = Set<Char>(), next = 0
      while next < group.size {
        (x, y) = group.key_at(next)
        for (dx, dy) in [(1, 0), (0, 1), (-1, 0), (0, -1)] {
          symbol = symbol_at(rows, x + dx, y + dy)
          if symbol == '.' { group.add((x + dx, y + dy)) } else { border.add(symbol) }
        }

        next += 1
      }

      flooded.add_all(group)
      if border.all(symbol => symbol == '#') {
        for (x, y) in group { rows[y][x] = '#' }
      }
    }
  }

  rows.map(row => row.map(symbol => "{symbol}").join("")).join("\n")
}
