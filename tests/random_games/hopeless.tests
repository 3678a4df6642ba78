// Invented games in which no move could be the winning one.

import backward { Cost, NoPuzzle, Options }
import random
import ./games { Game, cramped_goal, random_game }
import ./model { could_be_winning }

// Returns false if the game that the seed invents has a move that could be the winning one.
fn check_unwinnable_game(seed: Int) -> Bool {
  var rng = random.new(seed)
  costs = List.filled_by(3, _ => Cost(rng.below(6)))
  Game { drawings, rules, .. } = random_game(edit rng, costs)
  goal = cramped_goal(edit rng)

  // A call that made its attempts would never end.
  options = Options { min_moves: 1, max_moves: rng.between(1, 4), max_attempts: 1 << 56 }
  for index, drawing in drawings {
    if costs[index] <= options.max_moves and could_be_winning(drawing, goal) { return false }
  }

  expect backward.generate(rules, goal, options, seed) fails NoPuzzle(counts)
    and counts == NoPuzzle { stuck: 1 << 56 }
  true
}

test "if no move within max_moves could be the winning one, no attempt is made" (seed: Int) {
  _ = check_unwinnable_game(seed)
}

test "many invented games have no winning move" {
  expect List.filled_by(200, seed => check_unwinnable_game(seed)).count(has_none => has_none) >= 50
}
