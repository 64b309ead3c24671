type Few = Int where 0 <= it <= 6

fn one_each(incomes: [Int]) -> List<Group> { incomes.map(earns => Group { households: 1, earns }) }

expect gini_of(one_each([7, 7, 7])) == 0
expect gini_of(one_each([0, 0, 0, 9])) == 7500
expect gini_of(one_each([1, 2, 3, 4, 5])) == 2667
expect gini_of([]) == 0

// This one is 0.03125 exactly.
expect gini_of(one_each([15, 17])) == 313

test "it equals half the relative mean difference" (drawn: List<(Few, u16)>) {
  sorted = drawn.map(((households, earns)) => Group { households, earns }).sorted_by(it => it.earns)
  var differences = 0
  for a in sorted {
    for b in sorted {
      differences += a.households * b.households * (a.earns - b.earns).abs()
    }
  }

  divisor = 2 * sorted.sum(it => it.households) * sorted.sum(it => it.households * it.earns)
  if divisor > 0 {
    expect gini_of(sorted) == (differences * 10_000 + divisor / 2) / divisor
  }
}
