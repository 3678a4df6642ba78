// Leads incidental pieces to the homes, if the goal put them all far away. Until one gets there,
// every position is a win, so fixing cells at random would open up much of the board.

import ./ending { winning_steps }
import ./goal { Goal }
import ./grid { Grid, Point, sides_of }
import ./patch { Cell, has_piece }
import ./rules { Rules }

// A goal with an incidental piece this near a home isn't steered. Saved seeds depend on that.
const near = 5

// For each point that's joined to one where a winning step could start, how many cells away it is.
pub type Approach { gaps: Map<Point, Size> }

pub fn Approach.new<C: Cell>(rules: Rules<C>, goal: Goal<C>, max_moves: Size) -> Approach {
  claim never panics

  var gaps = Map<Point, Size>()
  homes = Set.of(goal.homes())
  if not is_far(goal, homes) { return Approach { gaps } }

  // A step that covers no home only clears a bare cell, which needn't have a piece to clear.
  for step in winning_steps(rules, goal, max_moves) {
    spots = rules.moves[step.move].patch.spots
    if spots.any(spot => homes.has(step.at.plus(spot.offset))) { gaps[step.at] = 0 }
  }

  for position in 0..goal.arrangement.cells.size {
    invariant every at, gap in gaps { goal.arrangement.has(at) and gap <= position }

    if position >= gaps.size { break }
    next_gap = gaps.value_at(position) + 1
    for side in sides_of(gaps.key_at(position)) {
      invariant every at, gap in gaps { goal.arrangement.has(at) and gap <= position + 1 }

      given = goal.arrangement.get(side) else continue
      is_blocked = homes.has(side) or given?.terrain() == rules.obstacle
      if not is_blocked { _ = gaps.get_or_insert(side, next_gap) }
    }
  }

  Approach { gaps }
}

// This is 0 everywhere if the goal isn't steered. Otherwise it's negative, and higher for a point
// that's nearer. A point that isn't joined comes last, since no gap is as large as their count.
pub fn Approach.score(self, at: Point) -> Int {
  if @gaps.get(at) is some(gap) { -1 - gap } else { -2 * @gaps.size }
}

// Whether the goal has incidental pieces, but none near a home, counting across plus down.
fn is_far<C: Cell>(goal: Goal<C>, homes: Set<Point>) -> Bool {
  proved require every home in homes { goal.arrangement.has(home) }
  claim never panics

  pieces = goal.arrangement.points_where(given => given is some(cell) and has_piece(cell))
  incidental = pieces.filter(at => not homes.has(at))
  not incidental.is_empty()
    and incidental.all(
      at => homes.all(home => (at.x - home.x).abs() + (at.y - home.y).abs() > near)
    )
}
