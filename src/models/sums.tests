// What some steps can cost in all. This uses none of the package's code.

// Whether some number of steps at each of these costs adds up to a total within the limits. It
// tries each count for all but the last cost. A count of `last` or more is never needed, since that
// many steps cost the same as some at the last cost.
pub fn has_sum_within(costs: [Int], least: Int, most: Int) -> Bool {
  paid = costs.filter(cost => cost > 0).sorted().reversed()
  last = paid.last() else return false
  var totals = Set<Int>.of([0])
  for cost in paid[..paid.size - 1] {
    for total in totals.keys() {
      totals.extend(List.filled_by(last, count => total + count * cost))
    }
  }

  totals.any(total => total <= most and total + (most - total) / last * last >= least)
}
