part of retrace

// The undo leads to the new line's start from a draft that isn't a win, and fits in `max_moves`.
spec fn Tracer.can_extend(self, undone: Undo<C>) -> Bool {
  undone.undoes(@rules, @line.start)
    and not @goal.is_met_by_draft(undone.earlier)
    and undone.step.move < @rules.moves.size
    and @line.cost + @rules.step_cost(undone.step) <= @max_moves
}

proof fn first_steps_can_be_played<C: Cell>(
  rules: Rules<C>,
  start: Grid<C>,
  steps: [Step],
  count: Int,
) {
  require rules.played(start, steps) is not none, 0 <= count <= steps.size
  claim rules.played(start, steps[..count]) is not none

  if count < steps.size {
    first_steps_can_be_played(rules, start, steps[..steps.size - 1], count)
  }
}

proof fn end_is_win<C: Cell>(rules: Rules<C>, goal: Goal<C>, end: Grid<C>, win: Draft<C>) {
  require goal.is_met(end), keeps_terrain(goal.arrangement, win)
  require every at: Point {
    if win.get(at) is some(some(cell)) { end.get(at) == cell }
  }

  claim always_solves(rules, goal, win, [])
}
