// A bounded breadth-first search for a solution that's shorter than a known one.

import ./goal { Goal }
import ./grid { Grid }
import ./patch { Cell }
import ./rules { Rules, Step }
import ./trail { PathId, Trail, empty_path }

part proofs/search

// With `at_least(n)`, the search ran out of room after ruling out every solution of under n moves.
pub type Verdict = shortest | at_least(Size)

pub data SearchResult { verdict: Verdict, shortcut: List<Step>?, boards_seen: Size }

// Looks for a solution of fewer than `known_moves` moves, among at most `max_boards` boards. The
// verdict is about the shortcut if there is one, and otherwise about the known solution.
pub fn find_shortcut<C: Cell>(
  rules: Rules<C>,
  goal: Goal<C>,
  start: Grid<C>,
  known_moves: Size,
  max_boards: Size,
) -> SearchResult {
  require max_boards >= 1, not goal.is_met(start)
  claim result.boards_seen <= max_boards
  claim if result.shortcut is some(steps) {
    steps.size < known_moves and solves(rules, goal, start, steps) and result.verdict is :shortest
  }

  claim match result.verdict {
    :shortest => needs_at_least(rules, goal, start, result.shortcut?.size else known_moves)
    :at_least(moves) => needs_at_least(rules, goal, start, moves)
      and moves < known_moves
      and result.boards_seen == max_boards
  }

  // It only gives up if the boards that it had to look at don't fit.
  claim if result.verdict is :at_least(moves) { has_more_boards(rules, start, moves, max_boards) }

  var seen = Map<Grid<C>, PathId>(), trail = Trail.new(), layer_start: Size = 0
  seen[start] = empty_path
  for moves in 1..known_moves {
    invariant seen.size <= max_boards and has_expanded(rules, seen, layer_start)
    invariant is_sound(rules, goal, start, seen, trail, moves, seen.size)
    invariant has_all_nearer(rules, start, seen, moves)

    proof nothing_nearer_wins(rules, goal, start, seen, moves)
    spec nearer = seen
    layer_end = seen.size
    for position in layer_start..layer_end {
      invariant seen.size <= max_boards and grew_from(seen, nearer)
      invariant has_expanded(rules, seen, position)
      invariant is_sound(rules, goal, start, seen, trail, moves, layer_end)

      board = copy seen.key_at(position)
      legal = rules.legal_steps(board)
      for done, step in legal {
        invariant seen.size <= max_boards and grew_from(seen, nearer)
        invariant has_expanded(rules, seen, position)
        invariant is_sound(rules, goal, start, seen, trail, moves, layer_end)
        invariant every i in 0..done { has_next(rules, seen, board, legal[i]) }

        next = rules.apply(board, step) else panic("a legal step can be played")
        if seen.has(next) { continue }
        path = trail.extend(seen.value_at(position), step)
        if goal.is_met(next) {
          return SearchResult {
            verdict: :shortest,
            shortcut: trail.steps(path),
            boards_seen: seen.size,
          }
        }

        if seen.size == max_boards {
          proof one_more_board(rules, goal, start, seen, trail, moves, layer_end, next, path)
          return SearchResult { verdict: :at_least(moves), shortcut: none, boards_seen: seen.size }
        }

        seen.put(next, path)
      }
    }

    proof layer_adds_a_move(rules, start, nearer, seen, moves)
    layer_start = layer_end
  }

  proof nothing_nearer_wins(rules, goal, start, seen, known_moves)
  SearchResult { verdict: :shortest, shortcut: none, boards_seen: seen.size }
}

pub spec fn solves<C: Cell>(rules: Rules<C>, goal: Goal<C>, start: Grid<C>, steps: [Step]) -> Bool {
  rules.played(start, steps) is some(end) and goal.is_met(end)
}

// The goal isn't met at the start, or after any step but the last.
pub spec fn has_no_early_win<C: Cell>(
  rules: Rules<C>,
  goal: Goal<C>,
  start: Grid<C>,
  steps: [Step],
) -> Bool {
  every moves in 0..steps.size { not solves(rules, goal, start, steps[..moves]) }
}

pub spec fn needs_at_least<C: Cell>(
  rules: Rules<C>,
  goal: Goal<C>,
  start: Grid<C>,
  moves: Int,
) -> Bool {
  every steps: List<Step> {
    if solves(rules, goal, start, steps) { steps.size >= moves }
  }
}

// Play can reach more than `count` different boards, in at most `moves` moves each.
pub spec fn has_more_boards<C: Cell>(
  rules: Rules<C>,
  start: Grid<C>,
  moves: Int,
  count: Int,
) -> Bool {
  any sample: Sample<C> {
    sample.boards.size > count and sample.is_within(rules, start, moves)
  }
}

// Unlike plain lists, these have no limit on their sizes.
spec data Sample<C: Cell> { boards: List<Grid<C>> }
spec data Route { steps: List<Step> }

// No board is listed twice, and each takes at most `moves` moves to reach.
spec fn Sample.is_within(self, rules: Rules<C>, start: Grid<C>, moves: Int) -> Bool {
  every index, board in @boards {
    can_reach(rules, start, board, moves)
      and every earlier in 0..index { @boards[earlier] != board }
  }
}

spec fn can_reach<C: Cell>(rules: Rules<C>, start: Grid<C>, board: Grid<C>, moves: Int) -> Bool {
  any route: Route {
    route.steps.size <= moves and rules.played(start, route.steps) == board
  }
}
