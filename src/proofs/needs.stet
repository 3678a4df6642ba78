part of needs

pub proof fn solved_board_is_line<C: Cell>(rules: Rules<C>, goal: Goal<C>, solved: Draft<C>) {
  require only_adds_terrain(rules, goal.arrangement, solved)
  claim is_line(rules, goal, solved, solved, [])

  prove Route { steps: [] }.joins(rules, solved, goal.arrangement)
}

proof fn undo_extends_route<C: Cell>(
  rules: Rules<C>,
  undone: Undo<C>,
  draft: Draft<C>,
  route: Route,
  last: Draft<C>,
) {
  require route.joins(rules, draft, last), undone.undoes(rules, draft)
  claim Route { steps: [undone.step] + route.steps }.joins(rules, undone.earlier, last)

  prove every board: Grid<C> {
    if completes(rules, board, undone.earlier) {
      rules.played(board, [undone.step] + route.steps) is some(end) and completes(rules, end, last)
    }
  } by {
    play_first_step(rules, board, undone.step, route.steps)
  }
}

proof fn undo_is_reached<C: Cell>(
  rules: Rules<C>,
  goal: Goal<C>,
  undone: Undo<C>,
  draft: Draft<C>,
) {
  require is_reached_backward(rules, goal, draft), undone.undoes(rules, draft)
  claim is_reached_backward(rules, goal, undone.earlier)

  prove every route: Route {
    if route.joins(rules, draft, goal.arrangement) {
      is_reached_backward(rules, goal, undone.earlier)
    }
  } by {
    undo_extends_route(rules, undone, draft, route, goal.arrangement)
  }
}

pub proof fn undo_extends_line<C: Cell>(
  rules: Rules<C>,
  goal: Goal<C>,
  solved: Draft<C>,
  undone: Undo<C>,
  draft: Draft<C>,
  steps: [Step],
) {
  require is_line(rules, goal, solved, draft, steps), undone.undoes(rules, draft)
  claim goal.is_met_by_draft(undone.earlier)
    or is_line(rules, goal, solved, undone.earlier, [undone.step] + steps)

  if goal.is_met_by_draft(undone.earlier) { return }
  undo_is_reached(rules, goal, undone, draft)
  undo_extends_solution(rules, goal, solved, undone, draft, steps)
}

pub proof fn undo_finds_win<C: Cell>(
  rules: Rules<C>,
  goal: Goal<C>,
  solved: Draft<C>,
  undone: Undo<C>,
  draft: Draft<C>,
  steps: [Step],
) {
  require is_line(rules, goal, solved, draft, steps), undone.undoes(rules, draft)
  claim if goal.is_met_by_draft(undone.earlier) { is_line(rules, goal, solved, undone.earlier, []) }

  undo_is_reached(rules, goal, undone, draft)
}

pub proof fn held_up_steps_wait<C: Cell>(
  rules: Rules<C>,
  goal: Goal<C>,
  solved: Draft<C>,
  position: Draft<C>,
  to_goal: [Step],
) {
  require is_line(rules, goal, solved, position, to_goal)
  claim every step: Step {
    if is_held_up(rules, position, step) { is_waiting(rules, goal, solved, step) }
  } by {
    prove Need<C> { position, to_goal, step }.is_open(rules, goal, solved)
  }
}

// A cell's reason still holds after pieces have moved, or more cells have been fixed.
proof fn need_lasts<C: Cell>(
  rules: Rules<C>,
  goal: Goal<C>,
  draft: Draft<C>,
  later: Draft<C>,
  at: Point,
) {
  require keeps_terrain(draft, later), any need: Need<C> { need.explains(rules, goal, draft, at) }
  claim any need: Need<C> { need.explains(rules, goal, later, at) }
}

pub proof fn same_terrain_is_needed<C: Cell>(
  rules: Rules<C>,
  goal: Goal<C>,
  draft: Draft<C>,
  other: Draft<C>,
) {
  require has_only_needed_cells(rules, goal, draft), shares_terrain(draft, other)
  claim has_only_needed_cells(rules, goal, other)

  prove every at: Point {
    if goal.arrangement.get(at) is some(none) and other.get(at) is some(some(_)) {
      any need: Need<C> { need.explains(rules, goal, other, at) }
    }
  } by {
    need_lasts(rules, goal, draft, other, at)
  }
}

pub proof fn line_has_needed_cells<C: Cell>(
  rules: Rules<C>,
  goal: Goal<C>,
  solved: Draft<C>,
  start: Draft<C>,
  steps: [Step],
) {
  require is_line(rules, goal, solved, start, steps), has_only_needed_cells(rules, goal, solved)
  claim has_only_needed_cells(rules, goal, start)

  same_terrain_is_needed(rules, goal, solved, start)
}

pub proof fn fixed_cells_are_needed<C: Cell>(
  rules: Rules<C>,
  goal: Goal<C>,
  solved: Draft<C>,
  step: Step,
  later: Draft<C>,
) {
  require keeps_cells(goal.arrangement, solved), has_only_needed_cells(rules, goal, solved)
  require is_waiting(rules, goal, solved, step),
    keeps_cells(solved, later),
    has_cells_for(rules, solved, step, later)
  require every at: Point {
    needs_cell(rules, step, at) or later.get(at) == solved.get(at)
  }

  claim has_only_needed_cells(rules, goal, later)

  prove every at: Point {
    if goal.arrangement.get(at) is some(none) and later.get(at) is some(some(_)) {
      any need: Need<C> { need.explains(rules, goal, later, at) }
    }
  } by {
    if solved.get(at) is some(none) {
      prove every need: Need<C> {
        if need.step == step and need.is_open(rules, goal, solved) {
          need.explains(rules, goal, later, at)
        }
      }
    } else {
      need_lasts(rules, goal, solved, later, at)
    }
  }
}

pub proof fn waiting_step_fixes_a_cell<C: Cell>(
  rules: Rules<C>,
  goal: Goal<C>,
  solved: Draft<C>,
  step: Step,
  later: Draft<C>,
) {
  require is_waiting(rules, goal, solved, step), has_cells_for(rules, solved, step, later)
  claim later != solved
}

pub proof fn waiting_step_can_be_fixed<C: Cell>(
  rules: Rules<C>,
  goal: Goal<C>,
  solved: Draft<C>,
  step: Step,
) {
  require is_waiting(rules, goal, solved, step)
  claim is_in_range(rules, step) and has_terrain_for(rules, solved, step)
}
