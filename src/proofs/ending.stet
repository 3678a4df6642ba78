part of ending

// The list has each anchor at which one of these spots puts a point right, and the patch has room.
spec fn Ending.lists_anchors(self, patch: Patch<C>, spots: [Spot<C>], anchors: [Point]) -> Bool {
  every spot in spots {
    every at, cells in @accepted { @lists_anchor(patch, spot, at, cells, anchors) }
  }
}

spec fn Ending.lists_anchor(
  self,
  patch: Patch<C>,
  spot: Spot<C>,
  at: Point,
  cells: List<C>,
  anchors: [Point],
) -> Bool {
  if not @solved.has(at) { return true }
  anchor = at.minus(spot.offset)
  not (@puts_right(spot, at, cells) and @fits(patch, anchor)) or anchors.has(anchor)
}

spec fn Ending.fits(self, patch: Patch<C>, anchor: Point) -> Bool {
  every spot in patch.spots {
    match point_under(spot, anchor, @solved) {
      some(at) => any change in spot.changes { @allows(at, change) }
      none => @rules.may_overhang(spot)
    }
  }
}

spec fn Ending.is_for(self, goal: Goal<C>) -> Bool {
  @solved == goal.arrangement and every board: Grid<C> {
    goal.is_met(board)
      == every at, cells in @accepted { board.get(at) is some(cell) and cells.has(cell) }
  }
}

proof fn winning_step_has_room<C: Cell>(
  ending: Ending<C>,
  goal: Goal<C>,
  board: Grid<C>,
  step: Step,
) {
  require ending.is_for(goal), is_winning(ending.rules, goal, board, step)
  claim ending.fits(ending.rules.moves[step.move].patch, step.at)
}

proof fn winning_step_puts_right<C: Cell>(
  ending: Ending<C>,
  goal: Goal<C>,
  board: Grid<C>,
  step: Step,
) {
  require ending.is_for(goal), is_winning(ending.rules, goal, board, step)
  claim any at, cells in ending.accepted {
    any spot in ending.rules.moves[step.move].patch.spots {
      ending.solved.has(at) and lies_on(spot, step.at, at) and ending.puts_right(spot, at, cells)
    }
  }
}

proof fn winning_steps_are_anchored<C: Cell>(
  ending: Ending<C>,
  goal: Goal<C>,
  move: Size,
  anchors: [Point],
) {
  require ending.is_for(goal), move < ending.rules.moves.size
  require ending.lists_anchors(
    ending.rules.moves[move].patch,
    ending.rules.moves[move].patch.spots,
    anchors,
  )

  claim every board: Grid<C> {
    every step: Step {
      if step.move == move and is_winning(ending.rules, goal, board, step) { anchors.has(step.at) }
    }
  } by {
    winning_step_has_room(ending, goal, board, step)
    winning_step_puts_right(ending, goal, board, step)
  }
}
