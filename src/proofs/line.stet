part of line

pub proof fn play_first_step<C: Cell>(rules: Rules<C>, board: Grid<C>, first: Step, rest: [Step]) {
  claim if rules.apply(board, first) is some(next) {
    rules.played(board, [first] + rest) == rules.played(next, rest)
  }

  if rest.size > 0 { play_first_step(rules, board, first, rest[..rest.size - 1]) }
}

proof fn step_adds_no_early_win<C: Cell>(
  rules: Rules<C>,
  goal: Goal<C>,
  board: Grid<C>,
  first: Step,
  rest: [Step],
) {
  require not goal.is_met(board)
  require rules.apply(board, first) is some(next) and has_no_early_win(rules, goal, next, rest)
  claim has_no_early_win(rules, goal, board, [first] + rest)

  prove every moves in 1..rest.size + 1 {
    not solves(rules, goal, board, ([first] + rest)[..moves])
  } by {
    play_first_step(rules, board, first, rest[..moves - 1])
  }
}

pub proof fn undo_extends_solution<C: Cell>(
  rules: Rules<C>,
  goal: Goal<C>,
  solved: Draft<C>,
  undone: Undo<C>,
  draft: Draft<C>,
  steps: [Step],
) {
  require goal.is_met_by_draft(solved), keeps_terrain(solved, draft)
  require always_solves(rules, goal, draft, steps)
  require undone.undoes(rules, draft), not goal.is_met_by_draft(undone.earlier)
  claim always_solves(rules, goal, undone.earlier, [undone.step] + steps)
  claim shares_terrain(draft, undone.earlier)

  prove every board: Grid<C> {
    if completes(rules, board, undone.earlier) {
      solves(rules, goal, board, [undone.step] + steps)
        and has_no_early_win(rules, goal, board, [undone.step] + steps)
    }
  } by {
    // Every cell that the goal looks at is decided, so the board is no more a win than the draft.
    prove not goal.is_met(board)
    play_first_step(rules, board, undone.step, steps)
    step_adds_no_early_win(rules, goal, board, undone.step, steps)
  }
}
