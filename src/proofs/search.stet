part of search

// The board is unsolved, and the arrival's path leads to it for its cost, past no win.
spec fn is_way_to<C: Cell>(
  rules: Rules<C>,
  goal: Goal<C>,
  start: Grid<C>,
  trail: Trail,
  board: Grid<C>,
  arrival: Arrival,
) -> Bool {
  not goal.is_met(board)
    and trail.has(arrival.path)
    and rules.played(start, trail.steps_on(arrival.path)) == board
    and has_no_early_win(rules, goal, start, trail.steps_on(arrival.path))
    and rules.cost_of(trail.steps_on(arrival.path)) == arrival.cost
}

// Every board that has been seen has a way to it, which costs at most `level`.
spec fn is_sound<C: Cell>(
  rules: Rules<C>,
  goal: Goal<C>,
  start: Grid<C>,
  seen: Seen<C>,
  trail: Trail,
  level: Int,
) -> Bool {
  every position in 0..seen.size {
    is_way_to(rules, goal, start, trail, seen.key_at(position), seen.value_at(position))
      and seen.value_at(position).cost <= level
  }
}

spec fn is_in_order<C: Cell>(seen: Seen<C>) -> Bool {
  every later in 0..seen.size {
    every earlier in 0..later { seen.value_at(earlier).cost <= seen.value_at(later).cost }
  }
}

// The board has been seen, for at most this cost.
spec fn holds<C: Cell>(seen: Seen<C>, board: Grid<C>, cost: Int) -> Bool {
  seen.get(board) is some(arrival) and arrival.cost <= cost
}

spec fn has_next<C: Cell>(rules: Rules<C>, seen: Seen<C>, position: Int, step: Step) -> Bool {
  if 0 <= position < seen.size and rules.apply(seen.key_at(position), step) is some(next) {
    holds(seen, next, seen.value_at(position).cost + rules.step_cost(step))
  } else {
    true
  }
}

// Every move has a cursor, and each step that a cursor has passed leads to a board that's been
// seen.
spec fn has_expanded<C: Cell>(rules: Rules<C>, seen: Seen<C>, cursors: [Cursor]) -> Bool {
  (every move in rules.moves {
    any cursor in cursors { cursor.cost == move.cost }
  })
    and every cursor in cursors {
      cursor.position <= seen.size and every position in 0..cursor.position {
        every step: Step {
          if rules.step_cost(step) == cursor.cost { has_next(rules, seen, position, step) }
        }
      }
    }
}

// No step that's left to try ends at a cost under `level`.
spec fn has_tried_below<C: Cell>(seen: Seen<C>, cursors: [Cursor], level: Int) -> Bool {
  every cursor in cursors {
    every position in cursor.position..seen.size {
      seen.value_at(position).cost + cursor.cost >= level
    }
  }
}

spec fn is_cheapest<C: Cell>(cursor: Cursor, cursors: [Cursor], seen: Seen<C>) -> Bool {
  cursor.position < seen.size and every other in cursors {
    other.position >= seen.size
      or seen.value_at(other.position).cost + other.cost
        >= seen.value_at(cursor.position).cost + cursor.cost
  }
}

proof fn nothing_cheaper_is_left<C: Cell>(seen: Seen<C>, cursors: [Cursor], cursor: Cursor) {
  require is_in_order(seen), is_cheapest(cursor, cursors, seen)
  claim has_tried_below(seen, cursors, seen.value_at(cursor.position).cost + cursor.cost)
}

proof fn step_extends_path<C: Cell>(
  rules: Rules<C>,
  goal: Goal<C>,
  start: Grid<C>,
  steps: [Step],
  step: Step,
) {
  require has_no_early_win(rules, goal, start, steps), not solves(rules, goal, start, steps)
  claim has_no_early_win(rules, goal, start, steps + [step])
  claim rules.cost_of(steps + [step]) == rules.cost_of(steps) + rules.step_cost(step)
}

// `later` is `seen` with one more board.
spec fn adds_board<C: Cell>(
  seen: Seen<C>,
  later: Seen<C>,
  board: Grid<C>,
  arrival: Arrival,
) -> Bool {
  later.size == seen.size + 1
    and later.key_at(seen.size) == board
    and later.value_at(seen.size) == arrival
    and every position in 0..seen.size {
      later.key_at(position) == seen.key_at(position)
        and later.value_at(position) == seen.value_at(position)
    }
}

proof fn new_board_is_sound<C: Cell>(
  rules: Rules<C>,
  goal: Goal<C>,
  start: Grid<C>,
  seen: Seen<C>,
  later: Seen<C>,
  trail: Trail,
  later_trail: Trail,
  board: Grid<C>,
  arrival: Arrival,
) {
  require is_sound(rules, goal, start, seen, trail, arrival.cost), is_in_order(seen)
  require adds_board(seen, later, board, arrival), keeps_paths(trail, later_trail)
  require is_way_to(rules, goal, start, later_trail, board, arrival)
  claim is_sound(rules, goal, start, later, later_trail, arrival.cost) and is_in_order(later)
}

proof fn new_board_keeps_cursors<C: Cell>(
  rules: Rules<C>,
  seen: Seen<C>,
  later: Seen<C>,
  cursors: [Cursor],
  board: Grid<C>,
  arrival: Arrival,
) {
  require adds_board(seen, later, board, arrival)
  require has_expanded(rules, seen, cursors), has_tried_below(seen, cursors, arrival.cost)
  claim has_expanded(rules, later, cursors) and has_tried_below(later, cursors, arrival.cost)
  claim holds(later, board, arrival.cost)
  claim every other: Grid<C> {
    if seen.has(other) { later.get(other) == seen.get(other) }
  }

  claim every position in 0..seen.size {
    every step: Step {
      if has_next(rules, seen, position, step) { has_next(rules, later, position, step) }
    }
  }

  prove every other: Grid<C> {
    if seen.has(other) { later.get(other) == seen.get(other) }
  }
}

// Every board that can be reached for less than `level` has been seen.
proof fn cheaper_board_is_seen<C: Cell>(
  rules: Rules<C>,
  start: Grid<C>,
  seen: Seen<C>,
  cursors: [Cursor],
  level: Int,
  steps: [Step],
) {
  require holds(seen, start, 0), has_expanded(rules, seen, cursors)
  require has_tried_below(seen, cursors, level), rules.cost_of(steps) < level
  claim if rules.played(start, steps) is some(end) { holds(seen, end, rules.cost_of(steps)) }

  // Without its last step, the path ends on a board that has been seen, and tried with that step.
  last = steps.last() else return
  rest = steps[..steps.size - 1]
  cheaper_board_is_seen(rules, start, seen, cursors, level, rest)
  if rules.played(start, rest) is some(board) and seen.position(board) is some(position) {
    prove has_next(rules, seen, position, last)
  }
}

proof fn nothing_cheaper_wins<C: Cell>(
  rules: Rules<C>,
  goal: Goal<C>,
  start: Grid<C>,
  seen: Seen<C>,
  cursors: [Cursor],
  level: Int,
) {
  require holds(seen, start, 0), has_expanded(rules, seen, cursors)
  require has_tried_below(seen, cursors, level)
  require every position in 0..seen.size { not goal.is_met(seen.key_at(position)) }
  claim needs_at_least(rules, goal, start, level)

  prove every steps: List<Step> {
    if rules.cost_of(steps) < level { not solves(rules, goal, start, steps) }
  } by {
    cheaper_board_is_seen(rules, start, seen, cursors, level, steps)
  }
}

// The boards that have been seen, and a new one, are more than `seen` holds.
proof fn one_more_board<C: Cell>(
  rules: Rules<C>,
  goal: Goal<C>,
  start: Grid<C>,
  seen: Seen<C>,
  trail: Trail,
  level: Int,
  next: Grid<C>,
  path: PathId,
) {
  require is_sound(rules, goal, start, seen, trail, level), not seen.has(next)
  require rules.played(start, trail.steps_on(path)) == next
  require rules.cost_of(trail.steps_on(path)) <= level
  claim has_more_boards(rules, start, level, seen.size)

  prove Sample<C> { boards: seen.keys() + [next] }.is_within(rules, start, level)
}
