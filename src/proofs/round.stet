part of round

spec fn Rewinder.is_line(self, start: Draft<C>, steps: [Step]) -> Bool {
  is_line(@rules, @goal, @solved, start, steps)
}

spec fn Rewinder.has_grown(self, line: Line<C>) -> Bool {
  @is_line(line.start, line.solution)
    and line.cost == @rules.cost_of(line.solution)
    and line.cost <= @aim.max_moves
}

spec fn Rewinder.are_wins(self, wins: Set<Draft<C>>) -> Bool {
  every position in 0..wins.size { @is_line(wins.key_at(position), []) }
}

// The visit's path, reversed, solves its draft.
spec fn Rewinder.is_visit(self, visit: Visit<C>, trail: Trail) -> Bool {
  trail.has(visit.path)
    and @is_line(visit.draft, trail.steps_on(visit.path).reversed())
    and @rules.cost_of(trail.steps_on(visit.path)) == visit.distance
    and visit.distance <= @aim.max_moves
}

spec fn Rewinder.are_lines(self, visits: [Visit<C>], trail: Trail, distance: Int) -> Bool {
  every visit in visits { @is_visit(visit, trail) and visit.distance == distance }
}

// What a search has found is true, and its arrivals lie beyond `distance`.
spec fn Rewinder.is_sound(self, progress: Progress<C>, distance: Int) -> Bool {
  @is_visit(progress.best, progress.trail)
    and @has_backlog(progress.backlog)
    and every key, visits in progress.arrivals {
      distance < key <= @aim.max_moves and @are_lines(visits, progress.trail, key)
    }
}

spec fn Rewinder.free_room_left(self, progress: Progress<C>) -> Int {
  max(max(free_room_per_breadth * @aim.breadth, @solved.cells.size) - progress.free_count, 0)
}

spec fn Rewinder.has_backlog(self, backlog: Backlog) -> Bool {
  every step: Step {
    if backlog.has(step) { is_waiting(@rules, @goal, @solved, step) }
  }
}
