import random
import ./draft { fill }
import ./growth { grow }
import ./samples { pushing, scattered, sliding, tiles }

// This tries the claim on `play_round`.
test "a round's work is limited, whichever pieces a win leaves free" {
  var rng = random.new(each(0..4))
  goal = tiles().goal(scattered("+$$$*?#", '.', 7, edit rng), incidental: each("$.", "+$.", "$*."))
  rules = each(pushing(), sliding())
  line = grow(rules, goal, Aim { max_moves: 20, breadth: 30 }, edit rng)
  start = fill(rules, line.start, 50, edit rng)
  expect rules.play(start, line.solution) is some(end) and goal.is_met(end)
}
