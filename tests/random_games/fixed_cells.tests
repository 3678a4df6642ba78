// Which cells growth fixes in invented games.

import backward { Cell, Options }
import random
import ./games { Game, first_candidate, random_game }
import ./model { are_all_used }

// Returns how many cells were fixed in the game that the seed invents.
fn check_fixed_cells(seed: Int) -> Int {
  var rng = random.new(seed)
  Game { drawings, rules, goal, .. } = random_game(edit rng)

  // The cells that were left for the fill are those that depend on obstacle_percent.
  walled = backward.generate(rules, goal, first_candidate, seed) catch _ { return 0 }
  open = backward.generate(rules, goal, Options { ..first_candidate, obstacle_percent: 0 }, seed)
  undecided = goal.arrangement.points_where(given => given is none)
  spare = undecided.filter(at => walled.start.get(at) != open.start.get(at))
  fixed = undecided.filter(at => not spare.has(at))

  var solved = walled.start.map(square => square.terrain())
  for index, given in goal.arrangement.cells {
    if given is some(square) { solved.put(solved.point_of(index), square) }
  }

  expect are_all_used(drawings, solved, spare, fixed)
  fixed.size
}

test "each cell that's fixed could have blocked a move on some way to the goal" (seed: Int) {
  _ = check_fixed_cells(seed)
}

test "invented games fix several cells each" {
  expect List.filled_by(30, seed => check_fixed_cells(seed)).sum() > 90
}
