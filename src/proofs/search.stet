part of search

// Every board that has been seen is unsolved, and its path leads to it in at most `moves` moves.
// For those before `layer_end`, it takes fewer.
spec fn is_sound<C: Cell>(
  rules: Rules<C>,
  goal: Goal<C>,
  start: Grid<C>,
  seen: Map<Grid<C>, PathId>,
  trail: Trail,
  moves: Int,
  layer_end: Int,
) -> Bool {
  every position in 0..seen.size {
    path = seen.value_at(position)
    not goal.is_met(seen.key_at(position))
      and trail.has(path)
      and rules.played(start, trail.steps_on(path)) == seen.key_at(position)
      and trail.steps_on(path).size <= if position < layer_end { moves - 1 } else { moves }
  }
}

spec fn has_next<C: Cell>(
  rules: Rules<C>,
  seen: Map<Grid<C>, PathId>,
  board: Grid<C>,
  step: Step,
) -> Bool {
  if rules.apply(board, step) is some(next) { seen.has(next) } else { true }
}

// Every step from each of the first `count` boards leads to a board that has been seen.
spec fn has_expanded<C: Cell>(rules: Rules<C>, seen: Map<Grid<C>, PathId>, count: Int) -> Bool {
  count <= seen.size and every position in 0..count {
    every step: Step { has_next(rules, seen, seen.key_at(position), step) }
  }
}

// Every board that's fewer than `moves` moves from the start has been seen.
spec fn has_all_nearer<C: Cell>(
  rules: Rules<C>,
  start: Grid<C>,
  seen: Map<Grid<C>, PathId>,
  moves: Int,
) -> Bool {
  every steps: List<Step> {
    if steps.size < moves and rules.played(start, steps) is some(end) { seen.has(end) }
  }
}

spec fn grew_from<C: Cell>(seen: Map<Grid<C>, PathId>, before: Map<Grid<C>, PathId>) -> Bool {
  before.size <= seen.size
    and every position in 0..before.size { seen.key_at(position) == before.key_at(position) }
}

proof fn layer_adds_a_move<C: Cell>(
  rules: Rules<C>,
  start: Grid<C>,
  before: Map<Grid<C>, PathId>,
  seen: Map<Grid<C>, PathId>,
  moves: Int,
) {
  require moves >= 1, has_all_nearer(rules, start, before, moves)
  require grew_from(seen, before), has_expanded(rules, seen, before.size)
  claim has_all_nearer(rules, start, seen, moves + 1)

  prove every steps: List<Step> {
    if steps.size <= moves and rules.played(start, steps) is some(end) { seen.has(end) }
  } by {
    // Without its last step, the path ends on a board that had been seen, and is now expanded.
    if steps.last() is some(last) and rules.played(start, steps[..steps.size - 1]) is some(board) {
      prove before.has(board)
      prove has_next(rules, seen, board, last)
    }
  }
}

proof fn nothing_nearer_wins<C: Cell>(
  rules: Rules<C>,
  goal: Goal<C>,
  start: Grid<C>,
  seen: Map<Grid<C>, PathId>,
  moves: Int,
) {
  require has_all_nearer(rules, start, seen, moves)
  require every position in 0..seen.size { not goal.is_met(seen.key_at(position)) }
  claim needs_at_least(rules, goal, start, moves)
}

// The boards that have been seen, and a new one, are more than `seen` holds.
proof fn one_more_board<C: Cell>(
  rules: Rules<C>,
  goal: Goal<C>,
  start: Grid<C>,
  seen: Map<Grid<C>, PathId>,
  trail: Trail,
  moves: Int,
  layer_end: Int,
  next: Grid<C>,
  path: PathId,
) {
  require is_sound(rules, goal, start, seen, trail, moves, layer_end), not seen.has(next)
  require rules.played(start, trail.steps_on(path)) == next, trail.steps_on(path).size <= moves
  claim has_more_boards(rules, start, moves, seen.size)

  prove Sample<C> { boards: seen.keys() + [next] }.is_within(rules, start, moves)
}
