// Times Sokoban requests that are awkward for growth, on a square board: one whose keeper is far
// from the crate, and three that have no puzzle.

import backward { Cost, Goal, Options, Point }
import ../demo/crates { Tile }
import ./sokoban

table Request | walk: Cost | push: Cost | min_moves: Size | max_moves: Size {
  far         | 1          | 1          | 5               | 10
  walled_in   | 1          | 1          | 5               | 10
  dear_push   | 1          | 100        | 30              | 50
  no_sum      | 999        | 1000       | 997_001         | 997_001
}

fn main() -> u8 {
  arguments = Env.args()
  side_given = arguments.get(0)?.to_int()
  named = if arguments.get(1) is some(name) { Request.from_name(name) } else { none }
  (some(side), some(request)) = (side_given, named) else {
    Log.line("usage: time_awkward_requests SIDE far|walled_in|dear_push|no_sum")
    return 2
  }

  rules = sokoban.rules(request.walk, request.push)
  var goal = Goal<Tile>.new(side, side)
  center = Point { x: side / 2, y: side / 2 }
  goal.want(center, [:crate_on_target])
  goal.place(Point { x: 0, y: 0 }, :keeper)
  if request is :walled_in {
    for (x, y) in [(1, 0), (0, 1), (-1, 0), (0, -1)] {
      goal.place(center.plus(Point { x, y }), :wall)
    }
  }

  options = Options { min_moves: request.min_moves, max_moves: request.max_moves }
  started = Clock.monotonic()
  puzzle = backward.generate(rules, goal, options, seed: 0) catch counts {
    Console.print("{counts.stuck} stuck, {(Clock.monotonic() - started).ms()} ms")
    return 0
  }

  open = puzzle.start.cells.count(tile => tile is not :wall)
  Console.print("{open} open cells, {(Clock.monotonic() - started).ms()} ms")
  0
}
