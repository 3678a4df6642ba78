// Requests that plainly have no puzzle.

import random { Rng }
import ./generator { NoPuzzle, Options, generate }
import ./models/sums { has_sum_within }
import ./rules { Cost, Rules }
import ./samples { Tile, large_goal, pushing, tiles }

test "a crate that's walled in is refused at once, but too few homes come first" {
  goal = large_goal(20, keeper: (5, 5), crates: [(0, 0)], walls: [(1, 0), (0, 1)])
  (min_away, counts) = each((0, NoPuzzle { stuck: 100 }), (2, NoPuzzle { at_home: 100 }))
  expect generate(
    pushing(),
    goal,
    Options { min_moves: 5, max_moves: 10, min_away },
    0,
  ) fails NoPuzzle(found) and found == counts
}

test "limits that the costs can't meet are refused at once, but too few homes come first" {
  goal = large_goal(20, keeper: (11, 10), crates: [(10, 10)])
  (rules, min_moves, max_moves) = each((pushing(push: 100), 30, 50), (pushing(3, 5), 7, 7))
  (min_away, counts) = each((0, NoPuzzle { stuck: 100 }), (2, NoPuzzle { at_home: 100 }))
  expect generate(rules, goal, Options { min_moves, max_moves, min_away }, 0) fails NoPuzzle(found)
    and found == counts
}

data Request { rules: Rules<Tile>, min_moves: Size, max_moves: Size }

// The costs are small, or near the highest, or share a factor. The limits are close together, and
// may be of any size.
fn random_request(edit rng: Rng) -> Request {
  var rules = Rules<Tile>.new(:floor, :wall)
  (low, high, factor) = [(0, 12, 1), (990, 1000, 1), (0, 9, rng.between(2, 100))][rng.below(3)]
  for _ in 0..rng.between(1, if low == 0 { 3 } else { 2 }) {
    rules.add("walk", tiles().patch("@.", ".@"), cost: Cost(factor * rng.between(low, high)))
  }

  min_moves = rng.between(1, [20, 3000, 1_200_000, 1 << 55][rng.below(4)])
  Request { rules, min_moves, max_moves: min_moves + rng.below(4) }
}

fn Request.has_sum(self) -> Bool {
  has_sum_within(Set.of(@rules.moves.map(move => Int(move.cost))).keys(), @min_moves, @max_moves)
}

// Returns false if some sum of the costs is within the limits.
fn check_unmeetable_limits(seed: Int) -> Bool {
  var rng = random.new(seed)
  request = random_request(edit rng)
  if request.has_sum() { return false }

  // A call that made its attempts would never end.
  Request { rules, min_moves, max_moves } = request
  options = Options { min_moves, max_moves, max_attempts: 1 << 56 }
  expect generate(rules, tiles().goal("?+?"), options, seed) fails NoPuzzle(counts)
    and counts == NoPuzzle { stuck: 1 << 56 }
  true
}

test "if no sum of the costs is within the limits, no attempt is made" (seed: Int) {
  _ = check_unmeetable_limits(seed)
}

test "many random limits have no sum within them" {
  expect List.filled_by(100, seed => check_unmeetable_limits(seed)).count(has_none => has_none)
    >= 30
}
