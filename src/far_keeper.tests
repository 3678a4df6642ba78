// Goals whose incidental pieces are far from every home.

import ./generator { Options, Puzzle, generate }
import ./goal { Goal }
import ./grid { Point }
import ./samples { Tile, pushing }

fn open_cells(puzzle: Puzzle<Tile>) -> Int { puzzle.start.cells.count(tile => tile is not :wall) }

test "a short puzzle doesn't sprawl though the keeper is far from the crate" {
  (side, crate, walk, min_moves, max_moves) =
    each((50, 25, 1, 5, 10), (50, 25, 0, 3, 5), (40, 37, 1, 5, 10))
  var goal = Goal<Tile>.new(side, side)
  goal.want(Point { x: crate, y: crate }, [:crate_on_target])
  goal.place(Point { x: 0, y: 0 }, :keeper)
  puzzle = generate(pushing(walk), goal, Options { min_moves, max_moves }, each(0..10))
  expect open_cells(puzzle) < 200
}
