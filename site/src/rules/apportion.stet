// Shares out whole households in proportion to some weights, by the largest remainders.
import ./groups { Count }

part proofs/apportion

// How far a count falls short of its exact share, times the sum of the weights.
spec fn shortfall(counts: [Count], total: Int, weights: [Count], at: Int) -> Int {
  weights[at] * total - counts[at] * weights.sum()
}

// Every household is counted, and each count is less than one from its exact share. Moving a
// household to another band would bring the two no nearer, and the earlier band has it in a tie.
pub spec fn is_apportioned(counts: [Count], total: Int, weights: [Count]) -> Bool {
  weight_sum = weights.sum()
  counts.size == weights.size and counts.sum() == total and every to in 0..weights.size {
    -weight_sum < shortfall(counts, total, weights, to) < weight_sum
      and every from in 0..weights.size {
        gap = shortfall(counts, total, weights, to) - shortfall(counts, total, weights, from)
        gap < weight_sum or (gap == weight_sum and from < to)
      }
  }
}

pub fn apportion(total: Count, weights: [Count]) -> List<Count> {
  require weights.sum() > 0
  claim is_apportioned(result, total, weights)

  // No household is made up for a band that has none, or taken from one whose share is whole.
  claim every at, weight in weights {
    if weight * total % weights.sum() == 0 { result[at] * weights.sum() == weight * total }
  }

  weight_sum = weights.sum()
  var counts: List<Count> = weights.map(weight => weight * total / weight_sum)
  var shortfalls = weights.map(weight => weight * total % weight_sum)
  proof shortfalls_add_up(counts, shortfalls, total, weights, weights.size)
  for counted in counts.sum()..total {
    invariant counts.size == weights.size and shortfalls.size == weights.size
    invariant counts.sum() == counted and shortfalls.sum() == (total - counted) * weight_sum
    invariant every at in 0..weights.size {
      shortfalls[at] == shortfall(counts, total, weights, at)
    }

    invariant are_fair(shortfalls, weight_sum)

    neediest = first_largest(shortfalls)
    prove shortfalls[neediest] > 0
    counts[neediest] += 1
    shortfalls[neediest] -= weight_sum
  }

  counts
}

fn first_largest(numbers: [Int]) -> Size {
  require not numbers.is_empty()
  claim result < numbers.size
  claim every at, number in numbers {
    number < numbers[result] or (number == numbers[result] and result <= at)
  }

  var best: Size = 0
  for at, number in numbers {
    if number > numbers[best] { best = at }
  }

  best
}
