part of draft

spec fn is_undone<C: Cell>(
  rules: Rules<C>,
  spot: Spot<C>,
  anchor: Point,
  before: Draft<C>,
  after: Draft<C>,
) -> Bool {
  any at: Point {
    lies_on(spot, anchor, at) and match after.get(at) {
      none => rules.may_overhang(spot)
      some(none) => before.get(at) is some(none) and rules.may_stay_undecided(spot)
      some(some(left)) => before.get(at) is some(some(found)) and spot.outcome(found) == left
    }
  }
}

proof fn undone_step_replays<C: Cell>(
  rules: Rules<C>,
  before: Draft<C>,
  step: Step,
  after: Draft<C>,
  board: Grid<C>,
) {
  require step.move < rules.moves.size, completes(rules, board, before)
  require before.width == after.width, before.height == after.height
  require every spot in rules.moves[step.move].patch.spots {
    is_undone(rules, spot, step.at, before, after)
  }

  require every at: Point {
    covers(rules.moves[step.move].patch.spots, step.at, at) or before.get(at) == after.get(at)
  }

  claim rules.apply(board, step) is some(next) and completes(rules, next, after)

  prove board.get(step.at) is some(anchor) and has_piece(anchor)
  prove rules.apply(board, step) is not none
}
