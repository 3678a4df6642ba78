// Grows candidates, and keeps the first that the search shows to be hard enough.

import random
import ./draft { Draft, Percent, fill, is_fill_of }
import ./ending { is_hopeless }
import ./goal { Goal, has_empty_homes }
import ./grid { Grid, Point }
import ./growth { grow }
import ./line { Aim }
import ./needs { has_only_needed_cells }
import ./patch { Cell }
import ./pockets { fill_pockets, is_pocket_fill_of }
import ./rules { Rules, Step }
import ./search {
  Verdict, find_shortcut, has_more_boards, has_no_early_win, needs_at_least, solves,
}

pub type Count = Size where it >= 1

// `min_moves` and `max_moves` count cost, which is the number of steps if every move costs 1.
pub data Options {
  // No puzzle can be solved for less than this, unless `keep_unproved` is set.
  min_moves: Count,
  // The most that a solution may cost. Leave room above `min_moves`, since the search may find a
  // shortcut.
  max_moves: Count,
  // The chance that a cell which no move needed becomes an obstacle, and not floor.
  obstacle_percent: Percent = 100,
  // How many boards each search for shortcuts may hold in memory.
  max_boards: Count = 100_000,
  // Whether to discard a puzzle whose solution wasn't proved shortest.
  only_shortest: Bool = false,
  // Whether to keep a puzzle that may cost under `min_moves`, because the search ran out of room
  // before it could tell. `only_shortest` overrides this.
  keep_unproved: Bool = false,
  // How many candidates to grow before giving up.
  max_attempts: Count = 100,
  // How many positions backward play follows at each distance from the goal. More takes longer, but
  // leaves fewer shortcuts.
  breadth: Count = 100,
  // How many homes the start must leave empty. A home is a point that a win depends on, and that
  // has a piece on the solved board.
  min_away: Size = 0,
  // Whether floor that's walled in on all sides becomes obstacles. Floor that the goal drew, or
  // that a move needed, stays.
  fill_pockets: Bool = false,
} where min_moves <= max_moves

// Whether the search proved enough to keep a candidate that it didn't find too easy.
fn Options.accepts(self, verdict: Verdict) -> Bool {
  match verdict {
    :shortest => true
    :at_least(moves) => not @only_shortest and (moves >= @min_moves or @keep_unproved)
  }
}

pub type Puzzle<C: Cell> {
  pub readonly start: Grid<C>,
  // The cheapest solution that's known, which is the shortcut if the search found one.
  pub readonly solution: List<Step>,
  // The sum of the costs of the solution's steps.
  pub readonly cost: Size,
  pub readonly search: SearchReport,
}

Puzzle is Equal

pub data SearchReport {
  verdict: Verdict,
  // How much cost a shortcut took off the solution that was grown, or 0 if none was found.
  moves_saved: Size,
  boards_seen: Size,
}

// Every candidate was discarded. Each field counts those that were discarded for one reason.
pub data NoPuzzle {
  // Backward play never reached a cost from `min_moves` to `max_moves`, or plainly couldn't.
  stuck: Int = 0,
  // The search found a solution that costs less than `min_moves`.
  too_easy: Int = 0,
  // The search reached `max_boards` before it proved that the puzzle takes `min_moves`, or, with
  // `only_shortest`, that its solution is shortest.
  unproved: Int = 0,
  // Backward play reached a cost within the limits, but not with `min_away` empty homes. Or the
  // goal doesn't have that many homes.
  at_home: Int = 0,
}

NoPuzzle is Shown {
  fn text(self) -> Text {
    advice = if @unproved == 0 { "" } else { "; raising max_boards may help" }
    homes = if @at_home == 0 {
      ""
    } else {
      "; {@at_home} more left too few homes empty, so lowering min_away may help"
    }

    "no puzzle within max_attempts: {@stuck} didn't grow to min_moves, {@too_easy} had a "
      + "shortcut below min_moves, and {@unproved} reached max_boards before the search could "
      + "rule out a shortcut{advice}{homes}"
  }
}

pub fn generate<C: Cell>(rules: Rules<C>, goal: Goal<C>, options: Options, seed: Int) -> Puzzle<C>
    fails NoPuzzle {
  claim never panics

  // Playing the solution forward reaches the goal, but only with its last step.
  claim if succeeds { solves(rules, goal, result.start, result.solution) }
  claim if succeeds { has_no_early_win(rules, goal, result.start, result.solution) }

  // The board has the goal's size, and the goal's terrain is where the goal put it.
  claim if succeeds {
    result.start.width == goal.arrangement.width and result.start.height == goal.arrangement.height
  }

  claim if succeeds {
    every at: Point {
      if goal.arrangement.get(at) is some(some(given)) {
        result.start.get(at) is some(cell) and cell.terrain() == given.terrain()
      }
    }
  }

  // The fill got every cell that no move needed.
  claim if succeeds {
    any draft: Draft<C> {
      has_only_needed_cells(rules, goal, draft) and is_start_of(rules, options, result.start, draft)
    }
  }

  claim if succeeds { result.cost == rules.cost_of(result.solution) }
  claim if succeeds { has_empty_homes(goal, result.start, options.min_away) }

  // No solution at all costs less than the verdict says.
  claim if succeeds {
    match result.search.verdict {
      :shortest => needs_at_least(rules, goal, result.start, result.cost)
      :at_least(moves) => needs_at_least(rules, goal, result.start, moves)
    }
  }

  // A puzzle can only be too easy if the search used all of its room, and the caller accepts that.
  claim if succeeds { options.min_moves <= result.cost <= options.max_moves }

  claim if succeeds and result.search.verdict is not :shortest {
    result.search.boards_seen == options.max_boards and not options.only_shortest
  }

  claim if succeeds and result.search.verdict is :at_least(moves) {
    moves >= options.min_moves or options.keep_unproved
  }

  claim if succeeds and (options.only_shortest or not options.keep_unproved) {
    needs_at_least(rules, goal, result.start, options.min_moves)
  }

  // The search only gave up because the boards within its bound don't fit in `max_boards`.
  claim if succeeds and result.search.verdict is :at_least(moves) {
    has_more_boards(rules, result.start, moves, options.max_boards)
  }

  // Nothing that the search found is hidden. So a shortcut is the solution, and has `min_moves`.
  claim if succeeds {
    not goal.is_met(result.start) and reports_search(rules, goal, options, result)
  }

  // A failure gives a reason for each of the attempts.
  claim if fails NoPuzzle(counts) {
    counts.stuck + counts.too_easy + counts.unproved + counts.at_home == options.max_attempts
  }

  if options.min_away > goal.homes().size { fail NoPuzzle { at_home: options.max_attempts } }
  if is_hopeless(rules, goal, options.min_moves, options.max_moves) {
    fail NoPuzzle { stuck: options.max_attempts }
  }

  aim = Aim {
    min_moves: options.min_moves,
    max_moves: options.max_moves,
    min_away: options.min_away,
    breadth: options.breadth,
  }

  var discarded = NoPuzzle {}, rng = random.new(seed)
  for _ in 0..options.max_attempts {
    line = grow(rules, goal, aim, edit rng)
    if line.cost < options.min_moves {
      discarded.stuck += 1
      continue
    }

    if goal.empty_homes(line.start) < options.min_away {
      discarded.at_home += 1
      continue
    }

    // Pockets are filled before the search, since a move such as a hop can reach into one.
    var start = fill(rules, line.start, options.obstacle_percent, edit rng)
    if options.fill_pockets { fill_pockets(rules, line.start, edit start) }

    // The search needs a start that isn't a win, and no line wins before its first step.
    prove not solves(rules, goal, start, line.solution[..0])
    found = find_shortcut(rules, goal, start, line.cost, options.max_boards)
    cost = line.cost - found.saved
    if cost < options.min_moves {
      discarded.too_easy += 1
    } else if not options.accepts(found.verdict) {
      discarded.unproved += 1
    } else {
      search = SearchReport {
        verdict: found.verdict,
        moves_saved: found.saved,
        boards_seen: found.boards_seen,
      }

      return Puzzle { start, solution: found.shortcut else line.solution, cost, search }
    }
  }

  fail discarded
}

// The start is a fill of the draft. Its pockets are then filled, just if the options ask for that.
pub spec fn is_start_of<C: Cell>(
  rules: Rules<C>,
  options: Options,
  start: Grid<C>,
  draft: Draft<C>,
) -> Bool {
  if not options.fill_pockets {
    return is_fill_of(rules, options.obstacle_percent, start, draft)
  }

  any filled: Grid<C> {
    is_fill_of(rules, options.obstacle_percent, filled, draft)
      and is_pocket_fill_of(rules, draft, start, filled)
  }
}

// The puzzle says just what a search of its start finds, when given the cost that was grown.
spec fn reports_search<C: Cell>(
  rules: Rules<C>,
  goal: Goal<C>,
  options: Options,
  puzzle: Puzzle<C>,
) -> Bool {
  grown_cost = puzzle.cost + puzzle.search.moves_saved
  found = find_shortcut(rules, goal, puzzle.start, grown_cost, options.max_boards)
  found.verdict == puzzle.search.verdict
    and found.boards_seen == puzzle.search.boards_seen
    and found.saved == puzzle.search.moves_saved
    and found.shortcut == if puzzle.search.moves_saved > 0 { puzzle.solution } else { none }
}
