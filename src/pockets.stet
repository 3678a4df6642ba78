// Finds the floor that's walled in on all sides, and turns it into obstacles.

import ./draft { Draft }
import ./grid { Grid, Point }
import ./patch { Cell }
import ./rules { Rules }

// Puts an obstacle on each cell of a pocket that the draft left undecided. Floor that the draft has
// decided stays, since the goal drew it or a move relies on it.
pub fn fill_pockets<C: Cell>(rules: Rules<C>, draft: Draft<C>, edit board: Grid<C>) {
  pockets = find_pockets(rules, board)
  for index, is_pocket in pockets.cells {
    at = pockets.point_of(index)
    if is_pocket and draft.get(at) is some(none) { board.put(at, rules.obstacle) }
  }
}

// Marks the cells that are in pockets. It starts with all the bare floor, and takes away what's
// joined to a piece or to other terrain, so it visits no cell twice.
fn find_pockets<C: Cell>(rules: Rules<C>, board: Grid<C>) -> Grid<Bool> {
  var pockets = board.map(cell => cell == rules.floor and cell != rules.obstacle)
  var openings = board.points_where(cell => cell != rules.floor and cell != rules.obstacle)
  while openings.pop() is some(opening) {
    for side in sides_of(opening) {
      if pockets.get(side) == true {
        pockets.put(side, false)
        openings.push(side)
      }
    }
  }

  pockets
}

fn sides_of(at: Point) -> [Point; 4] {
  Point { x, y } = at
  [Point { x: x + 1, y }, Point { x, y: y + 1 }, Point { x: x - 1, y }, Point { x, y: y - 1 }]
}
