// Goals whose incidental pieces are far from every home.

import random { Rng }
import ./generator { Options, generate }
import ./goal { Goal }
import ./grid { Point }
import ./samples { Tile, large_goal, open_cells, pushing }

test "a short puzzle doesn't sprawl though the keeper is far from the crate" {
  (size, crate, walk, min_moves, max_moves) =
    each((50, 25, 1, 5, 10), (50, 25, 0, 3, 5), (40, 37, 1, 5, 10))
  goal = large_goal(size, keeper: (0, 0), crates: [(crate, crate)])
  puzzle = generate(pushing(walk), goal, Options { min_moves, max_moves }, each(0..10))
  expect open_cells(puzzle) < 200
}

test "a short puzzle is found though the goal's keeper is far from the crate" {
  var goal = large_goal(20, keeper: (0, 0), crates: [(17, 17)])
  for at in goal.arrangement.points_where(given => given is none) { goal.place(at, :floor) }

  expect generate(pushing(), goal, Options { min_moves: 2, max_moves: 3 }, 0).solution.size >= 2
}

const side = 24

// The keeper is near the top, and one or two crates are near the bottom. There may be a wall
// between them with one gap, a nearer crate that's walled in, and floor by the keeper that has to
// end bare.
fn far_goal(edit rng: Rng) -> Goal<Tile> {
  var goal = Goal<Tile>.new(side, side)
  keeper = Point { x: rng.below(side), y: rng.below(3) }
  goal.place(keeper, :keeper)
  for x in rng.sample(List.filled_by(side, x => x), rng.between(1, 2)) {
    goal.want(Point { x, y: rng.between(17, 20) }, [:crate_on_target])
  }

  if rng.below(2) == 0 {
    gap = rng.below(side)
    for x in 0..side {
      if x != gap { goal.place(Point { x, y: 13 }, :wall) }
    }
  }

  if rng.below(2) == 0 {
    goal.want(Point { x: 0, y: 9 }, [:crate_on_target])
    for (x, y) in [(0, 8), (1, 9), (0, 10)] { goal.place(Point { x, y }, :wall) }
  }

  if rng.below(2) == 0 { goal.want(Point { ..keeper, y: 3 }, [:floor, :keeper]) }
  goal
}

// The way to a crate is at most three sides long, and 8 moves need fewer cells than one more.
test "wherever a far keeper is, growth opens little more than its way to a crate" {
  seed = each(0..40)
  var rng = random.new(seed)
  (rules, goal) = (pushing(), far_goal(edit rng))
  options = Options { min_moves: 4, max_moves: 8 }
  expect open_cells(generate(rules, goal, options, seed)) <= 4 * side
}

// If growth also fixed cells to pull the loose crates about, there would be too many wins to
// follow.
test "loose crates beside a far keeper don't distract growth" {
  var goal = large_goal(side, keeper: (0, 0), crates: [(18, 18)])
  for (x, y) in [(1, 0), (0, 2), (3, 3)] { goal.place(Point { x, y }, :crate) }

  options = Options { min_moves: 5, max_moves: 10 }
  expect open_cells(generate(pushing(), goal, options, each(0..5))) <= 2 * side
}
