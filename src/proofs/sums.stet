part of sums

// Each cost that some steps add up to is marked, as far as the list goes.
spec fn marks_sums<C: Cell>(rules: Rules<C>, is_sum: [Bool]) -> Bool {
  every steps: List<Step> { is_sum.get(rules.cost_of(steps)) != false }
}

proof fn next_sum_is_marked<C: Cell>(rules: Rules<C>, is_sum: [Bool], is_reached: Bool) {
  require is_sum.size >= 1, marks_sums(rules, is_sum)
  require is_reached or every move in rules.moves {
    move.cost == 0 or is_sum.get(is_sum.size - move.cost) != true
  }

  claim every steps: List<Step> { rules.cost_of(steps) != is_sum.size or is_reached } by {
    last_paid_step_follows_a_sum(rules, is_sum, steps)
  }
}

proof fn last_paid_step_follows_a_sum<C: Cell>(rules: Rules<C>, is_sum: [Bool], steps: List<Step>) {
  require is_sum.size >= 1, marks_sums(rules, is_sum)
  claim rules.cost_of(steps) != is_sum.size or any move in rules.moves {
    move.cost > 0 and is_sum.get(is_sum.size - move.cost) == true
  }

  if steps.size > 0 {
    last_paid_step_follows_a_sum(rules, is_sum, steps[..steps.size - 1])
  }
}

proof fn sums_are_multiples<C: Cell>(rules: Rules<C>, unit: Int, least: Int, most: Int) {
  require unit >= 1,
    most >= 0,
    every move in rules.moves { move.cost > most or move.cost % unit == 0 }
  claim every steps: List<Step> {
    rules.cost_of(steps) > most or rules.cost_of(steps) <= most / unit * unit
  } by {
    sum_is_multiple(rules, unit, most, steps)
  }
}

proof fn sum_is_multiple<C: Cell>(rules: Rules<C>, unit: Int, most: Int, steps: [Step]) {
  require unit >= 1, every move in rules.moves { move.cost > most or move.cost % unit == 0 }
  claim rules.cost_of(steps) > most or rules.cost_of(steps) % unit == 0

  if steps.size > 0 { sum_is_multiple(rules, unit, most, steps[..steps.size - 1]) }
}
