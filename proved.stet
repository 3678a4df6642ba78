// Generic code is only proved for the types that something calls it with, so this file calls it
// with a cell that can stand for any other. The package's users can't import it.

import random
import ./backward { Cell, Goal, Grid, Rules, Step }
import ./src/draft
import ./src/search

// Any terrain, with any piece or none.
pub data AnyCell { ground: Int, piece: Int? }

AnyCell is Cell {
  fn terrain(self) -> AnyCell { AnyCell { ground: @ground, piece: none } }
}

pub fn legal_steps(rules: Rules<AnyCell>, board: Grid<AnyCell>) -> List<Step> {
  rules.legal_steps(board)
}

pub fn play(rules: Rules<AnyCell>, start: Grid<AnyCell>, steps: [Step]) -> Grid<AnyCell>? {
  rules.play(start, steps)
}

pub fn find_shortcut(
  rules: Rules<AnyCell>,
  goal: Goal<AnyCell>,
  start: Grid<AnyCell>,
) -> search.SearchResult {
  search.find_shortcut(rules, goal, start, 10, 1000)
}

pub fn undo_and_fill(
  rules: Rules<AnyCell>,
  edit solved: Grid<AnyCell?>,
  step: Step,
) -> Grid<AnyCell>? {
  var rng = random.new(0)
  draft.fix_cells_for(rules, edit solved, step, edit rng)
  earlier = try draft.undo(rules, solved, step, edit rng)
  draft.fill(rules, earlier, 50, edit rng)
}
