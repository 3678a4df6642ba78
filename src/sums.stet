// Works out what a game's steps could cost in all, from the moves' costs alone.

import ./patch { Cell }
import ./rules { Rules, Step, max_cost }

part proofs/sums

// From here up, every multiple of the costs' common factor is a sum of them, by Schur's bound for
// the coin problem.
const gapless_from = max_cost * max_cost

// Whether some sum of the moves' costs is from `least` to `most`.
pub fn can_cost<C: Cell>(rules: Rules<C>, least: Size, most: Size) -> Bool {
  proved require least >= 1
  claim never panics
  claim result or never_costs(rules, least, most)

  unit = cost_unit(rules, most) else return false
  proof sums_are_multiples(rules, unit, least, most)
  if most / unit * unit < least { return false }
  if least >= gapless_from { return true }

  costs = rules.costs()
  var is_sum: List<Bool> = [true]
  for total in 1..most + 1 {
    // No lower total that some steps add up to has been missed.
    invariant is_sum.size == total and marks_sums(rules, is_sum)

    is_reached = costs.any(cost => 0 < cost <= total and is_sum[total - cost])
    if is_reached and total >= least { return true }
    proof next_sum_is_marked(rules, is_sum, is_reached)
    is_sum.push(is_reached)
  }

  false
}

// Returns the largest number that every line's cost is a multiple of, or none if every line is
// free.
pub fn cost_unit<C: Cell>(rules: Rules<C>, max_moves: Size) -> Size? {
  claim if result is some(unit) { 1 <= unit <= max_moves }
  claim every move in rules.moves {
    move.cost > max_moves
      or if result is some(unit) { move.cost % unit == 0 } else { move.cost == 0 }
  }

  var unit = 0
  for done, move in rules.moves {
    invariant 0 <= unit <= max_moves
    invariant every earlier in rules.moves[..done] {
      earlier.cost > max_moves
        or if unit > 0 { earlier.cost % unit == 0 } else { earlier.cost == 0 }
    }

    if move.cost <= max_moves { unit = unit.gcd(move.cost) }
  }

  if unit == 0 { none } else { unit }
}

spec fn never_costs<C: Cell>(rules: Rules<C>, least: Int, most: Int) -> Bool {
  every steps: List<Step> { not (least <= rules.cost_of(steps) <= most) }
}
