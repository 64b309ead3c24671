expect apportion(1001, [3000, 7000]) == [300, 701]
expect apportion(0, [3000, 7000]) == [0, 0]

test "a share is of the weights' own sum" {
  expect apportion(3000, List.filled(3, each(3300, 3366))) == [1000, 1000, 1000]
}

test "the earlier band wins a tie, and a band with no weight gets nobody" {
  expect apportion(5, [0, 3333, 3333, 3333]) == [0, 2, 2, 1]
  expect apportion(10, [1500, 2500, 6000]) == [2, 2, 6]
}

test "a hundred bands share ten billion households" {
  expect apportion(10_000_000_000, [10_000] + List.filled(99, 1))
    == [9_901_970_493] + List.filled(4, 990_198) + List.filled(95, 990_197)
}

// Tries every way to fill three bands, and keeps the nearest, with the earlier bands fullest.
fn nearest_by_search(total: Int, weights: [Count]) -> List<Int> {
  var ways = List<List<Int>>()
  for first in reverse 0..=total {
    for second in reverse 0..=total - first { ways.push([first, second, total - first - second]) }
  }

  ways.sorted_by(
    way => [0, 1, 2].sum(at => (way[at] * weights.sum() - weights[at] * total).pow(2))
  )[0]
}

test "no other whole counts are nearer, in any small table" {
  for total in 0..12 {
    for digits in 1..216 {
      weights: List<Count> = [digits / 36, digits / 6 % 6, digits % 6]
      expect apportion(total, weights).map(it => Int(it)) == nearest_by_search(total, weights)
    }
  }
}
