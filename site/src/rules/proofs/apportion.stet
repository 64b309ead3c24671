part of apportion

// What `is_apportioned` asks of the shortfalls, which holds while households are still left over.
spec fn are_fair(shortfalls: [Int], weight_sum: Int) -> Bool {
  every to in 0..shortfalls.size {
    -weight_sum < shortfalls[to] < weight_sum and every from in 0..shortfalls.size {
      gap = shortfalls[to] - shortfalls[from]
      gap < weight_sum or (gap == weight_sum and from < to)
    }
  }
}

proof fn shortfalls_add_up(
  counts: [Count],
  shortfalls: [Int],
  total: Int,
  weights: [Count],
  upto: Size,
) {
  require upto <= weights.size, counts.size == weights.size, shortfalls.size == weights.size
  require every at in 0..weights.size { shortfalls[at] == shortfall(counts, total, weights, at) }
  claim shortfalls[..upto].sum()
    == weights[..upto].sum() * total - counts[..upto].sum() * weights.sum()

  if upto > 0 {
    shortfalls_add_up(counts, shortfalls, total, weights, upto - 1)
  }
}
