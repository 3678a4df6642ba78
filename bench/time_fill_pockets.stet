// Times `fill_pockets` on a square board that's nearly all one pocket, or nearly all open floor.

import backward { Options }
import ./sokoban

fn main() -> u8 {
  side = Env.args().get(0)?.to_int() else 0
  if side < 4 {
    Log.line("usage: time_fill_pockets SIDE, which is at least 4")
    return 2
  }

  rules = sokoban.rules()
  for (name, second_row, open_cells) in [("pocket", "####", 3), ("open", "##.#", side * side - 4)] {
    rest = "?".repeat(side - 4)
    solved = "*@.#{rest}\n{second_row}{rest}" + "\n????{rest}".repeat(side - 2)
    goal = sokoban.legend().goal(solved, incidental: ".#@")
    for fill_pockets in [false, true] {
      options = Options { min_moves: 1, max_moves: 1, obstacle_percent: 0, fill_pockets }
      started = Clock.monotonic()
      puzzle = backward.generate(rules, goal, options, seed: 0)
      elapsed = Clock.monotonic() - started

      if fill_pockets and puzzle.start.cells.count(tile => tile is not :wall) != open_cells {
        panic("the {name} board has the wrong walls")
      }

      Console.print("{name}, {if fill_pockets { "on" } else { "off" }}: {elapsed.ms()} ms")
    }
  }

  0
}
