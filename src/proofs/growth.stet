part of growth

// The draft has just the terrain that's been fixed so far, and the steps solve it.
spec fn Grower.is_line(self, start: Draft<C>, steps: [Step]) -> Bool {
  opaque
  @goal.is_met_by_draft(@solved)
    and keeps_terrain(@solved, start)
    and keeps_terrain(start, @solved)
    and always_solves(@rules, @goal, start, steps)
}

spec fn Grower.are_wins(self, wins: Set<Draft<C>>) -> Bool {
  every position in 0..wins.size { @is_line(wins.key_at(position), []) }
}

spec fn Grower.are_lines(self, visits: [Visit<C>], trail: Trail, moves: Int) -> Bool {
  every visit in visits {
    trail.has(visit.path)
      and trail.steps_on(visit.path).size <= moves
      and @is_line(visit.draft, trail.steps_on(visit.path).reversed())
  }
}

spec fn Undo.undoes(self, rules: Rules<C>, draft: Draft<C>) -> Bool {
  opaque
  keeps_terrain(draft, @earlier)
    and keeps_terrain(@earlier, draft)
    and leads_to(rules, @earlier, @step, draft)
}

proof fn play_first_step<C: Cell>(rules: Rules<C>, board: Grid<C>, first: Step, rest: [Step]) {
  claim if rules.apply(board, first) is some(next) {
    rules.played(board, [first] + rest) == rules.played(next, rest)
  }

  if rest.size > 0 { play_first_step(rules, board, first, rest[..rest.size - 1]) }
}

proof fn step_adds_no_early_win<C: Cell>(
  rules: Rules<C>,
  goal: Goal<C>,
  board: Grid<C>,
  first: Step,
  rest: [Step],
) {
  require not goal.is_met(board)
  require rules.apply(board, first) is some(next) and has_no_early_win(rules, goal, next, rest)
  claim has_no_early_win(rules, goal, board, [first] + rest)

  prove every moves in 1..rest.size + 1 {
    not solves(rules, goal, board, ([first] + rest)[..moves])
  } by {
    prove ([first] + rest)[..moves] == [first] + rest[..moves - 1]
    play_first_step(rules, board, first, rest[..moves - 1])
  }
}

proof fn undo_extends_line<C: Cell>(
  grower: Grower<C>,
  undone: Undo<C>,
  draft: Draft<C>,
  steps: [Step],
) {
  require grower.is_line(draft, steps), undone.undoes(grower.rules, draft)
  claim grower.goal.is_met_by_draft(undone.earlier)
    or grower.is_line(undone.earlier, [undone.step] + steps)

  if grower.goal.is_met_by_draft(undone.earlier) { return }
  prove keeps_terrain(grower.solved, undone.earlier)
  prove every board: Grid<C> {
    if completes(board, undone.earlier) {
      solves(grower.rules, grower.goal, board, [undone.step] + steps)
        and has_no_early_win(grower.rules, grower.goal, board, [undone.step] + steps)
    }
  } by {
    // Every cell that the goal looks at is decided, so the board is no more a win than the draft.
    prove not grower.goal.is_met(board)
    play_first_step(grower.rules, board, undone.step, steps)
    step_adds_no_early_win(grower.rules, grower.goal, board, undone.step, steps)
  }
}

proof fn undo_finds_win<C: Cell>(
  grower: Grower<C>,
  undone: Undo<C>,
  draft: Draft<C>,
  steps: [Step],
) {
  require grower.is_line(draft, steps), undone.undoes(grower.rules, draft)
  claim if grower.goal.is_met_by_draft(undone.earlier) { grower.is_line(undone.earlier, []) }
}
