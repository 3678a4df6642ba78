// Which cells `fill_pockets` changes in invented games.

import backward { Options }
import random
import ../../src/models/pockets { without_pockets }
import ./games { Game, first_candidate, random_game }
import ./model { floor, wall }

// Counts the cells of pockets that were filled, and those that stayed.
data PocketCells { filled: Int = 0, fixed: Int = 0 }

fn check_pockets(seed: Int) -> PocketCells {
  var rng = random.new(seed)
  Game { rules, goal, .. } = random_game(edit rng)

  walled = backward.generate(rules, goal, first_candidate, seed) catch _ { return PocketCells {} }
  open = backward.generate(rules, goal, Options { ..first_candidate, obstacle_percent: 0 }, seed)
  mixed = Options { ..first_candidate, obstacle_percent: rng.between(0, 100) }
  off = backward.generate(rules, goal, mixed, seed).start
  on = backward.generate(rules, goal, Options { ..mixed, fill_pockets: true }, seed).start

  picture =
    off.draw(square => if square == floor { '.' } else if square == wall { '#' } else { 'o' })
  symbols = without_pockets(picture).replace("\n", "")
  var expected = copy off, counts = PocketCells {}
  for index, square in off.cells {
    if square != floor or symbols[index] != '#' { continue }
    if walled.start.cells[index] == open.start.cells[index] {
      counts.fixed += 1
    } else {
      expected.put(off.point_of(index), wall)
      counts.filled += 1
    }
  }

  expect on == expected
  counts
}

test "filling pockets changes just the cells of pockets that no move needed" (seed: Int) {
  _ = check_pockets(seed)
}

test "invented games have both spare and fixed floor in their pockets" {
  counts = List.filled_by(400, seed => check_pockets(seed))
  expect counts.sum(cells => cells.filled) >= 10 and counts.sum(cells => cells.fixed) >= 10
}
