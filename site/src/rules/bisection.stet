// The first number from `lowest` to `highest` that isn't too low, or `highest` if they all are.
pub fn bisect(lowest: Int, highest: Int, is_too_low: fn(Int) -> Bool) -> Int {
  require lowest <= highest
  claim lowest <= result <= highest

  var low = lowest, high = highest
  while low < high {
    middle = low + (high - low) / 2
    if is_too_low(middle) { low = middle + 1 } else { high = middle }
  }

  low
}

expect [-5, 0, 4, 9, 50].map(wanted => bisect(0, 9, it => it < wanted)) == [0, 0, 4, 9, 9]
