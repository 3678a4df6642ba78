// Finds the floor that's walled in on all sides, and turns it into obstacles.

import ./draft { Draft }
import ./grid { Grid, Point, sides_of }
import ./patch { Cell }
import ./rules { Rules }

part proofs/pockets

// Puts an obstacle on each cell of a pocket that the draft left undecided. Floor that the draft has
// decided stays, since the goal drew it or a move relies on it.
pub fn fill_pockets<C: Cell>(rules: Rules<C>, draft: Draft<C>, edit board: Grid<C>) {
  claim never panics
  claim is_pocket_fill_of(rules, draft, board, old board)

  pockets = find_pockets(rules, board)
  for index, is_pocket in pockets.cells {
    invariant every at: Point {
      is_done = pockets.index_of(at) is some(position) and position < index
      if is_done and pockets.get(at) == true and draft.get(at) is some(none) {
        board.get(at) == rules.obstacle
      } else {
        board.get(at) == (old board).get(at)
      }
    }

    at = pockets.point_of(index)
    if is_pocket and draft.get(at) is some(none) { board.put(at, rules.obstacle) }
  }
}

// Marks the cells that are in pockets. It starts with all the bare floor, and takes away what's
// joined to a piece or to other terrain, so it visits no cell twice.
fn find_pockets<C: Cell>(rules: Rules<C>, board: Grid<C>) -> Grid<Bool> {
  claim never panics
  claim result.width == board.width and result.height == board.height
  claim is_walled_in(rules, board, result) and has_every_pocket(rules, board, result)

  var pockets = board.map(cell => cell == rules.floor and cell != rules.obstacle)
  var openings = board.points_where(cell => cell != rules.floor and cell != rules.obstacle)
  while openings.pop() is some(opening) {
    invariant pockets.width == board.width and pockets.height == board.height
    invariant has_every_pocket(rules, board, pockets)
    invariant every at in openings { is_opening(rules, board, pockets, at) }
    invariant is_walled_in_but_for(rules, board, pockets, openings)
    decreases marked_count(pockets) + openings.size

    spec before = marked_count(pockets) + openings.size
    sides = sides_of(opening)
    for done, side in sides {
      invariant pockets.width == board.width and pockets.height == board.height
      invariant has_every_pocket(rules, board, pockets)
      invariant is_opening(rules, board, pockets, opening)
      invariant every at in openings { is_opening(rules, board, pockets, at) }
      invariant is_walled_in_but_for(rules, board, pockets, openings + [opening])
      invariant every i in 0..done { pockets.get(sides[i]) != true }
      invariant marked_count(pockets) + openings.size == before

      if pockets.get(side) == true {
        pockets.put(side, false)
        openings.push(side)
      }
    }
  }

  pockets
}

// The board is `before`, with an obstacle on each cell of a pocket that the draft left undecided.
pub spec fn is_pocket_fill_of<C: Cell>(
  rules: Rules<C>,
  draft: Draft<C>,
  board: Grid<C>,
  before: Grid<C>,
) -> Bool {
  board.width == before.width and board.height == before.height and every at: Point {
    if is_in_pocket(rules, before, at) and draft.get(at) is some(none) {
      board.get(at) == rules.obstacle
    } else {
      board.get(at) == before.get(at)
    }
  }
}

pub spec fn is_in_pocket<C: Cell>(rules: Rules<C>, board: Grid<C>, at: Point) -> Bool {
  any group: Grid<Bool> { group.get(at) == true and is_walled_in(rules, board, group) }
}

// The marked cells are bare floor, with only each other, bare obstacles and the edge beside them.
// So they make up whole pockets.
spec fn is_walled_in<C: Cell>(rules: Rules<C>, board: Grid<C>, group: Grid<Bool>) -> Bool {
  every at: Point {
    if group.get(at) == true {
      board.get(at) == rules.floor and every other: Point {
        if share_a_side(at, other) and board.get(other) is some(cell) {
          group.get(other) == true or cell == rules.obstacle
        }
      }
    }
  }
}

spec fn share_a_side(a: Point, b: Point) -> Bool { (a.x - b.x).abs() + (a.y - b.y).abs() == 1 }
