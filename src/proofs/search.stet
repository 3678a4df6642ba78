part of search

// Every board that has been seen is unsolved, and its path leads to it for its cost, past no win.
// That cost is at most `level`.
spec fn is_sound<C: Cell>(
  rules: Rules<C>,
  goal: Goal<C>,
  start: Grid<C>,
  seen: Seen<C>,
  trail: Trail,
  level: Int,
) -> Bool {
  every position in 0..seen.size {
    arrival = seen.value_at(position)
    not goal.is_met(seen.key_at(position))
      and trail.has(arrival.path)
      and rules.played(start, trail.steps_on(arrival.path)) == seen.key_at(position)
      and has_no_early_win(rules, goal, start, trail.steps_on(arrival.path))
      and rules.cost_of(trail.steps_on(arrival.path)) == arrival.cost
      and arrival.cost <= level
  }
}

spec fn is_in_order<C: Cell>(seen: Seen<C>) -> Bool {
  every later in 0..seen.size {
    every earlier in 0..later { seen.value_at(earlier).cost <= seen.value_at(later).cost }
  }
}

// The board has been seen, for at most this cost.
spec fn holds<C: Cell>(seen: Seen<C>, board: Grid<C>, cost: Int) -> Bool {
  seen.get(board) is some(arrival) and arrival.cost <= cost
}

spec fn has_next<C: Cell>(rules: Rules<C>, seen: Seen<C>, position: Int, step: Step) -> Bool {
  if 0 <= position < seen.size and rules.apply(seen.key_at(position), step) is some(next) {
    holds(seen, next, seen.value_at(position).cost + rules.step_cost(step))
  } else {
    true
  }
}

// Every move has a cursor, and each step that a cursor has passed leads to a board that's been
// seen.
spec fn has_expanded<C: Cell>(rules: Rules<C>, seen: Seen<C>, cursors: [Cursor]) -> Bool {
  (every move in rules.moves {
    any cursor in cursors { cursor.cost == move.cost }
  })
    and every cursor in cursors {
      cursor.position <= seen.size and every position in 0..cursor.position {
        every step: Step {
          if rules.step_cost(step) == cursor.cost { has_next(rules, seen, position, step) }
        }
      }
    }
}

// No step that's left to try ends at a cost under `level`.
spec fn has_tried_below<C: Cell>(seen: Seen<C>, cursors: [Cursor], level: Int) -> Bool {
  every cursor in cursors {
    every position in cursor.position..seen.size {
      seen.value_at(position).cost + cursor.cost >= level
    }
  }
}

// Every board that can be reached for less than `level` has been seen.
proof fn cheaper_board_is_seen<C: Cell>(
  rules: Rules<C>,
  start: Grid<C>,
  seen: Seen<C>,
  cursors: [Cursor],
  level: Int,
  steps: [Step],
) {
  require holds(seen, start, 0), has_expanded(rules, seen, cursors)
  require has_tried_below(seen, cursors, level), rules.cost_of(steps) < level
  claim if rules.played(start, steps) is some(end) { holds(seen, end, rules.cost_of(steps)) }

  // Without its last step, the path ends on a board that has been seen, and tried with that step.
  last = steps.last() else return
  rest = steps[..steps.size - 1]
  prove rules.cost_of(steps) == rules.cost_of(rest) + rules.step_cost(last)
  cheaper_board_is_seen(rules, start, seen, cursors, level, rest)
  if rules.played(start, rest) is some(board) and seen.position(board) is some(position) {
    prove has_next(rules, seen, position, last)
  }
}

proof fn nothing_cheaper_wins<C: Cell>(
  rules: Rules<C>,
  goal: Goal<C>,
  start: Grid<C>,
  seen: Seen<C>,
  cursors: [Cursor],
  level: Int,
) {
  require holds(seen, start, 0), has_expanded(rules, seen, cursors)
  require has_tried_below(seen, cursors, level)
  require every position in 0..seen.size { not goal.is_met(seen.key_at(position)) }
  claim needs_at_least(rules, goal, start, level)

  prove every steps: List<Step> {
    if rules.cost_of(steps) < level { not solves(rules, goal, start, steps) }
  } by {
    cheaper_board_is_seen(rules, start, seen, cursors, level, steps)
  }
}

// The boards that have been seen, and a new one, are more than `seen` holds.
proof fn one_more_board<C: Cell>(
  rules: Rules<C>,
  goal: Goal<C>,
  start: Grid<C>,
  seen: Seen<C>,
  trail: Trail,
  level: Int,
  next: Grid<C>,
  path: PathId,
) {
  require is_sound(rules, goal, start, seen, trail, level), not seen.has(next)
  require rules.played(start, trail.steps_on(path)) == next
  require rules.cost_of(trail.steps_on(path)) <= level
  claim has_more_boards(rules, start, level, seen.size)

  prove Sample<C> { boards: seen.keys() + [next] }.is_within(rules, start, level)
}
