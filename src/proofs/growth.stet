part of growth

// The draft has just the terrain that's been fixed so far, backward play can reach it, and the
// steps solve it.
spec fn Grower.is_line(self, start: Draft<C>, steps: [Step]) -> Bool {
  opaque
  @goal.is_met_by_draft(@solved)
    and shares_terrain(@solved, start)
    and is_reached_backward(@rules, @goal, start)
    and always_solves(@rules, @goal, start, steps)
}

spec fn Grower.has_grown(self, line: Line<C>) -> Bool {
  @is_line(line.start, line.solution)
    and line.cost == @rules.cost_of(line.solution)
    and line.cost <= @aim.max_moves
}

spec fn Grower.are_wins(self, wins: Set<Draft<C>>) -> Bool {
  every position in 0..wins.size { @is_line(wins.key_at(position), []) }
}

// The visit's path, reversed, solves its draft.
spec fn Grower.is_visit(self, visit: Visit<C>, trail: Trail) -> Bool {
  trail.has(visit.path)
    and @is_line(visit.draft, trail.steps_on(visit.path).reversed())
    and @rules.cost_of(trail.steps_on(visit.path)) == visit.distance
    and visit.distance <= @aim.max_moves
}

spec fn Grower.are_lines(self, visits: [Visit<C>], trail: Trail, distance: Int) -> Bool {
  every visit in visits { @is_visit(visit, trail) and visit.distance == distance }
}

// What a search has found is true, and its arrivals lie beyond `distance`.
spec fn Grower.is_sound(self, progress: Progress<C>, distance: Int) -> Bool {
  @is_visit(progress.best, progress.trail)
    and @has_backlog(progress.backlog)
    and every key, visits in progress.arrivals {
      distance < key <= @aim.max_moves and @are_lines(visits, progress.trail, key)
    }
}

spec fn Grower.free_room_left(self, progress: Progress<C>) -> Int {
  max(max(free_room_per_breadth * @aim.breadth, @solved.cells.size) - progress.free_count, 0)
}

// The step is held up at the start of a line.
spec fn Grower.is_waiting(self, step: Step) -> Bool {
  opaque
  any need: Need<C> { need.step == step and @has_need(need) }
}

spec fn Grower.has_need(self, need: Need<C>) -> Bool {
  @is_line(need.position, need.to_goal) and is_held_up(@rules, need.position, need.step)
}

spec fn Grower.has_backlog(self, backlog: Backlog) -> Bool {
  every step: Step {
    if backlog.has(step) { @is_waiting(step) }
  }
}

proof fn solved_board_is_line<C: Cell>(grower: Grower<C>) {
  require only_adds_terrain(grower.rules, grower.goal.arrangement, grower.solved)
  claim grower.is_line(grower.solved, [])

  prove Route { steps: [] }.joins(grower.rules, grower.solved, grower.goal.arrangement)
}

proof fn undo_extends_route<C: Cell>(
  rules: Rules<C>,
  undone: Undo<C>,
  draft: Draft<C>,
  route: Route,
  last: Draft<C>,
) {
  require route.joins(rules, draft, last), undone.undoes(rules, draft)
  claim Route { steps: [undone.step] + route.steps }.joins(rules, undone.earlier, last)

  prove every board: Grid<C> {
    if completes(rules, board, undone.earlier) {
      rules.played(board, [undone.step] + route.steps) is some(end) and completes(rules, end, last)
    }
  } by {
    play_first_step(rules, board, undone.step, route.steps)
  }
}

proof fn undo_is_reached<C: Cell>(
  rules: Rules<C>,
  goal: Goal<C>,
  undone: Undo<C>,
  draft: Draft<C>,
) {
  require is_reached_backward(rules, goal, draft), undone.undoes(rules, draft)
  claim is_reached_backward(rules, goal, undone.earlier)

  prove every route: Route {
    if route.joins(rules, draft, goal.arrangement) {
      is_reached_backward(rules, goal, undone.earlier)
    }
  } by {
    undo_extends_route(rules, undone, draft, route, goal.arrangement)
  }
}

proof fn undo_extends_line<C: Cell>(
  grower: Grower<C>,
  undone: Undo<C>,
  draft: Draft<C>,
  steps: [Step],
) {
  require grower.is_line(draft, steps), undone.undoes(grower.rules, draft)
  claim grower.goal.is_met_by_draft(undone.earlier)
    or grower.is_line(undone.earlier, [undone.step] + steps)

  if grower.goal.is_met_by_draft(undone.earlier) { return }
  undo_is_reached(grower.rules, grower.goal, undone, draft)
  undo_extends_solution(grower.rules, grower.goal, grower.solved, undone, draft, steps)
}

proof fn undo_finds_win<C: Cell>(
  grower: Grower<C>,
  undone: Undo<C>,
  draft: Draft<C>,
  steps: [Step],
) {
  require grower.is_line(draft, steps), undone.undoes(grower.rules, draft)
  claim if grower.goal.is_met_by_draft(undone.earlier) { grower.is_line(undone.earlier, []) }

  undo_is_reached(grower.rules, grower.goal, undone, draft)
}

proof fn held_up_steps_wait<C: Cell>(grower: Grower<C>, position: Draft<C>, to_goal: [Step]) {
  require grower.is_line(position, to_goal)
  claim every step: Step {
    if is_held_up(grower.rules, position, step) { grower.is_waiting(step) }
  } by {
    prove grower.has_need(Need<C> { position, to_goal, step })
  }
}

// A cell's reason still holds after pieces have moved, or more cells have been fixed.
proof fn need_lasts<C: Cell>(
  rules: Rules<C>,
  goal: Goal<C>,
  draft: Draft<C>,
  later: Draft<C>,
  at: Point,
) {
  require keeps_terrain(draft, later), any need: Need<C> { need.explains(rules, goal, draft, at) }
  claim any need: Need<C> { need.explains(rules, goal, later, at) }
}

proof fn same_terrain_is_needed<C: Cell>(
  rules: Rules<C>,
  goal: Goal<C>,
  draft: Draft<C>,
  other: Draft<C>,
) {
  require has_only_needed_cells(rules, goal, draft), shares_terrain(draft, other)
  claim has_only_needed_cells(rules, goal, other)

  prove every at: Point {
    if goal.arrangement.get(at) is some(none) and other.get(at) is some(some(_)) {
      any need: Need<C> { need.explains(rules, goal, other, at) }
    }
  } by {
    need_lasts(rules, goal, draft, other, at)
  }
}

proof fn line_has_needed_cells<C: Cell>(grower: Grower<C>, start: Draft<C>, steps: [Step]) {
  require grower.is_line(start, steps),
    has_only_needed_cells(grower.rules, grower.goal, grower.solved)
  claim has_only_needed_cells(grower.rules, grower.goal, start)

  same_terrain_is_needed(grower.rules, grower.goal, grower.solved, start)
}

proof fn fixed_cells_are_needed<C: Cell>(grower: Grower<C>, step: Step, later: Draft<C>) {
  spec rules = grower.rules
  spec goal = grower.goal
  spec solved = grower.solved

  require keeps_cells(goal.arrangement, solved), has_only_needed_cells(rules, goal, solved)
  require grower.is_waiting(step),
    keeps_cells(solved, later),
    has_cells_for(rules, solved, step, later)
  require every at: Point {
    needs_cell(rules, step, at) or later.get(at) == solved.get(at)
  }

  claim has_only_needed_cells(rules, goal, later)

  prove every at: Point {
    if goal.arrangement.get(at) is some(none) and later.get(at) is some(some(_)) {
      any need: Need<C> { need.explains(rules, goal, later, at) }
    }
  } by {
    if solved.get(at) is some(none) {
      prove every need: Need<C> {
        if need.step == step and grower.has_need(need) { need.explains(rules, goal, later, at) }
      }
    } else {
      need_lasts(rules, goal, solved, later, at)
    }
  }
}

proof fn waiting_step_fixes_a_cell<C: Cell>(grower: Grower<C>, step: Step, later: Draft<C>) {
  require grower.is_waiting(step), has_cells_for(grower.rules, grower.solved, step, later)
  claim later != grower.solved
}

proof fn waiting_step_can_be_fixed<C: Cell>(grower: Grower<C>, step: Step) {
  require grower.is_waiting(step)
  claim is_in_range(grower.rules, step) and has_terrain_for(grower.rules, grower.solved, step)
}
