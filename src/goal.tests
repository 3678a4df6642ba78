import ./legend { SymbolError }
import ./samples { board, drawn_draft, tiles }

test "a win ignores incidental and undecided cells" {
  goal = tiles().goal("?@*", incidental: "@")
  expect drawn_draft(goal.arrangement) == "?@*"
  expect goal.is_met(board("#@*")) and goal.is_met(board("@.*"))
  expect not goal.is_met(board("@$o")) and not goal.is_met(board("@*"))
}

test "any of a symbol's cells wins" {
  goal = tiles().goal("P?")
  expect goal.is_met(board("@.")) and goal.is_met(board("$."))
  expect not goal.is_met(board(".@"))
}

test "a home is a point where a win needs a piece, and any cell that wins there fills it" {
  goal = tiles().goal("*P@o#?", incidental: "@")
  expect goal.homes().size == 2
  for (picture, empty) in [("*@$o#.", 0), ("*$@o#.", 0), ("+$.*#.", 1), ("o..+#$", 2)] {
    expect goal.empty_homes(tiles().goal(picture).arrangement) == empty
  }
}

test "a cell that's refused leaves the goal as it was" {
  var goal = tiles().goal("*?")
  expect goal.want(Point { x: 0, y: 0 }, [:wall]) fails :already_decided(_)
  expect goal.want(Point { x: 1, y: 0 }, []) fails :no_cells(_)
  expect goal.want(Point { x: 2, y: 0 }, [:wall]) fails :off_board(_)
  expect goal == tiles().goal("*?")
}

expect tiles().goal("?@*", incidental: "z") fails SymbolError.unknown('z')
