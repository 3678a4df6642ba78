part of growth

// The draft has just the terrain that's been fixed so far, and the steps solve it.
spec fn Grower.is_line(self, start: Draft<C>, steps: [Step]) -> Bool {
  opaque
  keeps_terrain(@solved, start)
    and keeps_terrain(start, @solved)
    and always_solves(@rules, @goal, start, steps)
}

spec fn Grower.are_wins(self, wins: Set<Draft<C>>) -> Bool {
  every position in 0..wins.size { @is_line(wins.key_at(position), []) }
}

spec fn Grower.are_lines(self, visits: [Visit<C>], trail: Trail, moves: Int) -> Bool {
  every visit in visits {
    trail.has(visit.path)
      and trail.steps_on(visit.path).size <= moves
      and @is_line(visit.draft, trail.steps_on(visit.path).reversed())
  }
}

spec fn Undo.undoes(self, rules: Rules<C>, draft: Draft<C>) -> Bool {
  opaque
  keeps_terrain(draft, @earlier)
    and keeps_terrain(@earlier, draft)
    and leads_to(rules, @earlier, @step, draft)
}

proof fn play_first_step<C: Cell>(rules: Rules<C>, board: Grid<C>, first: Step, rest: [Step]) {
  claim if rules.apply(board, first) is some(next) {
    rules.played(board, [first] + rest) == rules.played(next, rest)
  }

  if rest.size > 0 { play_first_step(rules, board, first, rest[..rest.size - 1]) }
}

proof fn undo_extends_line<C: Cell>(
  grower: Grower<C>,
  undone: Undo<C>,
  draft: Draft<C>,
  steps: [Step],
) {
  require grower.is_line(draft, steps), undone.undoes(grower.rules, draft)
  claim grower.is_line(undone.earlier, [undone.step] + steps)

  prove every board: Grid<C> {
    if completes(board, undone.earlier) {
      solves(grower.rules, grower.goal, board, [undone.step] + steps)
    }
  } by {
    play_first_step(grower.rules, board, undone.step, steps)
  }
}

proof fn undo_finds_win<C: Cell>(
  grower: Grower<C>,
  undone: Undo<C>,
  draft: Draft<C>,
  steps: [Step],
) {
  require grower.is_line(draft, steps), undone.undoes(grower.rules, draft)
  claim if grower.goal.is_met_by_draft(undone.earlier) { grower.is_line(undone.earlier, []) }
}
