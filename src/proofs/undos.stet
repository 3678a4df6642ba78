part of undos

// The list has every step of the first `moves` moves that could have led to the draft.
spec fn lists_steps_of<C: Cell>(
  rules: Rules<C>,
  draft: Draft<C>,
  moves: Int,
  steps: [Step],
) -> Bool {
  every step: Step {
    if step.move < moves and could_leave(rules, draft, step) { steps.has(step) }
  }
}

// The list has every step of a move that puts one of its spots on one of the points.
spec fn lists_steps_onto<C: Cell>(
  points: [Point],
  spot: Spot<C>,
  move: Int,
  steps: [Step],
) -> Bool {
  every at in points {
    every step: Step {
      if step.move == move and lies_on(spot, step.at, at) { steps.has(step) }
    }
  }
}

proof fn steps_land_on_pieces<C: Cell>(
  rules: Rules<C>,
  draft: Draft<C>,
  move: Size,
  landing: Spot<C>,
  pieces: [Point],
  steps: [Step],
) {
  require move < rules.moves.size,
    rules.moves[move].patch.spots.has(landing),
    landing.leaves_piece()
  require every index, decided in draft.cells {
    if decided is some(cell) and has_piece(cell) { pieces.has(draft.point_of(index)) }
  }

  require lists_steps_of(rules, draft, move, steps), lists_steps_onto(pieces, landing, move, steps)
  claim lists_steps_of(rules, draft, move + 1, steps)
}

proof fn steps_start_on_board<C: Cell>(
  rules: Rules<C>,
  draft: Draft<C>,
  move: Size,
  points: [Point],
  steps: [Step],
) {
  require every index in 0..draft.cells.size { points.has(draft.point_of(index)) }
  require lists_steps_of(rules, draft, move, steps),
    every at in points { steps.has(Step { move, at }) }
  claim lists_steps_of(rules, draft, move + 1, steps)

  prove every step: Step {
    if step.move == move and could_leave(rules, draft, step) { steps.has(step) }
  } by {
    prove draft.index_of(step.at) is some(index) and draft.point_of(index) == step.at
  }
}
