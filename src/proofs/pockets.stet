part of pockets

spec fn marked_count(marks: Grid<Bool>) -> Int { marks.cells.count(is_marked => is_marked) }

// Rules may have one cell as both floor and obstacle, and then there's nothing to fill.
spec fn has_every_pocket<C: Cell>(rules: Rules<C>, board: Grid<C>, marks: Grid<Bool>) -> Bool {
  every at: Point {
    if is_in_pocket(rules, board, at) { marks.get(at) == true or board.get(at) == rules.obstacle }
  }
}

// The cell isn't marked, and isn't a bare obstacle, so no floor beside it is in a pocket.
spec fn is_opening<C: Cell>(rules: Rules<C>, board: Grid<C>, marks: Grid<Bool>, at: Point) -> Bool {
  board.get(at) is some(cell) and cell != rules.obstacle and marks.get(at) == false
}

// The marked cells are bare floor, and each opening that's beside one is listed.
spec fn is_walled_in_but_for<C: Cell>(
  rules: Rules<C>,
  board: Grid<C>,
  marks: Grid<Bool>,
  openings: [Point],
) -> Bool {
  every at: Point {
    if marks.get(at) == true {
      board.get(at) == rules.floor and rules.floor != rules.obstacle and every other: Point {
        if share_a_side(at, other) and is_opening(rules, board, marks, other) {
          openings.has(other)
        }
      }
    }
  }
}
