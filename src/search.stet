// A bounded search, cheapest boards first, for a solution that costs less than a known one.

import ./goal { Goal }
import ./grid { Grid }
import ./patch { Cell }
import ./rules { Cost, Rules, Step }
import ./trail { PathId, Trail, empty_path, keeps_paths }

part proofs/search

// With `at_least(n)`, the search ran out of room after ruling out every solution that costs under
// n.
pub type Verdict = shortest | at_least(Size)

// `saved` is how much less the shortcut costs than the known solution.
pub data SearchResult {
  verdict: Verdict,
  shortcut: List<Step>?,
  saved: Size = 0,
  boards_seen: Size,
}

// The cheapest way to a board.
type Arrival { path: PathId, cost: Size }

// The boards that the search holds, in order of cost.
type Seen<C: Cell> = Map<Grid<C>, Arrival>

// The moves of this cost have been tried on each board before `position`.
type Cursor { cost: Cost, position: Size }

// Looks for a solution that costs less than `known_cost`, among at most `max_boards` boards. The
// verdict is about the shortcut if there is one, and otherwise about the known solution.
//
// A move is only tried on a board once nothing cheaper is left to try. So the first way that's
// found to a board is its cheapest, and no room goes to boards that lie beyond the bound.
pub fn find_shortcut<C: Cell>(
  rules: Rules<C>,
  goal: Goal<C>,
  start: Grid<C>,
  known_cost: Size,
  max_boards: Size,
) -> SearchResult {
  require max_boards >= 1, not goal.is_met(start)
  claim result.boards_seen <= max_boards
  claim (result.shortcut is not none) == (result.saved > 0)
  claim if result.shortcut is some(steps) {
    rules.cost_of(steps) == known_cost - result.saved
      and solves(rules, goal, start, steps)
      and has_no_early_win(rules, goal, start, steps)
      and result.verdict is :shortest
  }

  claim match result.verdict {
    :shortest => needs_at_least(rules, goal, start, known_cost - result.saved)
    :at_least(cost) => needs_at_least(rules, goal, start, cost)
      and cost < known_cost
      and result.boards_seen == max_boards
  }

  // It only gives up if the boards that it had to look at don't fit.
  claim if result.verdict is :at_least(cost) { has_more_boards(rules, start, cost, max_boards) }

  var seen = Seen<C>(), trail = Trail.new()
  var cursors = rules.costs().map(cost => Cursor { cost, position: 0 })
  seen[start] = Arrival { path: empty_path, cost: 0 }
  spec var level = 0
  while cheapest_cursor(cursors, seen) is some(index) {
    invariant seen.size <= max_boards and holds(seen, start, 0) and is_in_order(seen)
    invariant is_sound(rules, goal, start, seen, trail, level)
    invariant has_expanded(rules, seen, cursors) and has_tried_below(seen, cursors, level)
    decreases cursors.sum(cursor => max_boards - cursor.position)

    cursor = cursors[index]
    from = seen.value_at(cursor.position)
    cost = from.cost + cursor.cost
    proof nothing_cheaper_is_left(seen, cursors, cursor)
    if cost >= known_cost { break }

    spec level = cost
    proof nothing_cheaper_wins(rules, goal, start, seen, cursors, cost)
    board = copy seen.key_at(cursor.position)
    legal = rules.legal_steps_costing(board, cursor.cost)
    for done, step in legal {
      invariant seen.size <= max_boards and holds(seen, start, 0) and is_in_order(seen)
      invariant is_sound(rules, goal, start, seen, trail, cost)
      invariant has_expanded(rules, seen, cursors) and has_tried_below(seen, cursors, cost)
      invariant cursor.position < seen.size
        and seen.key_at(cursor.position) == board
        and seen.value_at(cursor.position) == from
      invariant every i in 0..done { has_next(rules, seen, cursor.position, legal[i]) }

      next = rules.apply(board, step) else panic("a legal step can be played")
      if seen.has(next) { continue }
      spec earlier_trail = trail
      path = trail.extend(from.path, step)
      proof step_extends_path(rules, goal, start, earlier_trail.steps_on(from.path), step)
      if goal.is_met(next) {
        return SearchResult {
          verdict: :shortest,
          shortcut: trail.steps(path),
          saved: known_cost - cost,
          boards_seen: seen.size,
        }
      }

      if seen.size == max_boards {
        proof one_more_board(rules, goal, start, seen, trail, cost, next, path)
        return SearchResult { verdict: :at_least(cost), shortcut: none, boards_seen: seen.size }
      }

      arrival = Arrival { path, cost }
      spec before = seen
      spec added = next
      seen.put(next, arrival)
      proof new_board_is_sound(
        rules, goal, start, before, seen, earlier_trail, trail, added, arrival,
      )
      proof new_board_keeps_cursors(rules, before, seen, cursors, added, arrival)
    }

    cursors[index].position += 1
  }

  proof nothing_cheaper_wins(rules, goal, start, seen, cursors, known_cost)
  SearchResult { verdict: :shortest, shortcut: none, boards_seen: seen.size }
}

// Returns the index of the cursor whose next steps end at the lowest cost, or none if every move
// has been tried on every board. A tie goes to the first, so that a win by a paid move is found
// before free moves can use up the room.
fn cheapest_cursor<C: Cell>(cursors: [Cursor], seen: Seen<C>) -> Size? {
  claim match result {
    none => every cursor in cursors { cursor.position >= seen.size }
    some(index) => index < cursors.size and is_cheapest(cursors[index], cursors, seen)
  }

  var cheapest: Size? = none, lowest = 0
  for index, cursor in cursors {
    invariant match cheapest {
      none => every other in cursors[..index] { other.position >= seen.size }
      some(found) => found < index
        and is_cheapest(cursors[found], cursors[..index], seen)
        and lowest == seen.value_at(cursors[found].position).cost + cursors[found].cost
    }

    if cursor.position >= seen.size { continue }
    cost = seen.value_at(cursor.position).cost + cursor.cost
    if cheapest is none or cost < lowest {
      cheapest = index
      lowest = cost
    }
  }

  cheapest
}

pub spec fn solves<C: Cell>(rules: Rules<C>, goal: Goal<C>, start: Grid<C>, steps: [Step]) -> Bool {
  rules.played(start, steps) is some(end) and goal.is_met(end)
}

// The goal isn't met at the start, or after any step but the last.
pub spec fn has_no_early_win<C: Cell>(
  rules: Rules<C>,
  goal: Goal<C>,
  start: Grid<C>,
  steps: [Step],
) -> Bool {
  every moves in 0..steps.size { not solves(rules, goal, start, steps[..moves]) }
}

pub spec fn needs_at_least<C: Cell>(
  rules: Rules<C>,
  goal: Goal<C>,
  start: Grid<C>,
  cost: Int,
) -> Bool {
  every steps: List<Step> {
    if solves(rules, goal, start, steps) { rules.cost_of(steps) >= cost }
  }
}

// Play can reach more than `count` different boards, for at most `cost` each.
pub spec fn has_more_boards<C: Cell>(
  rules: Rules<C>,
  start: Grid<C>,
  cost: Int,
  count: Int,
) -> Bool {
  any sample: Sample<C> {
    sample.boards.size > count and sample.is_within(rules, start, cost)
  }
}

// Unlike plain lists, these have no limit on their sizes.
spec data Sample<C: Cell> { boards: List<Grid<C>> }
spec data Route { steps: List<Step> }

// No board is listed twice, and each can be reached for at most `cost`.
spec fn Sample.is_within(self, rules: Rules<C>, start: Grid<C>, cost: Int) -> Bool {
  every index, board in @boards {
    can_reach(rules, start, board, cost) and every earlier in 0..index { @boards[earlier] != board }
  }
}

spec fn can_reach<C: Cell>(rules: Rules<C>, start: Grid<C>, board: Grid<C>, cost: Int) -> Bool {
  any route: Route {
    rules.cost_of(route.steps) <= cost and rules.played(start, route.steps) == board
  }
}
