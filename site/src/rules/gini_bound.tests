import random
import ./cut_offs { Placing }
import ./findings { Finding, gini_index }
import ../helpers/surveys { incomes, survey_of, unlimited }
import ./shape { Shape }
import ./survey { Published }

// What "Highest Gini" draws.
fn highest_gini_curve(table: [Published]) -> Curve {
  shapes = List.filled(table.size, Shape.split)
  Curve.shaped(survey_of(table), shapes, List.filled(table.size, Placing.for_highest_gini))
}

test "the bound counts in whole households" {
  shown = highest_gini_curve(unlimited([(3, 300_00), (2, 800_00)]))
  expect incomes(shown.everyone) == [0, 150_00, 150_00, 150_00, 650_00]
  expect gini_index(shown) == Finding { lowest: 3273, estimate: 4727, highest: 4727 }
}

expect gini_bound(survey_of(unlimited([(2, 200_00), (3, 300_00)]))) == 0

// Its bands may have any size up to the page's limits, and any step from one average to the next.
fn large_table(seed: u32) -> List<Published> {
  var rng = random.new(seed), table = List<Published>()
  bands = 2 + rng.below([2, 9, 99][rng.below(3)])
  (count_digits, step_digits) = (1 + rng.below(10), 1 + rng.below(16))
  is_uneven = rng.below(2) == 0
  var earns = [0, 99_00, 100_00][rng.below(3)]
  for _ in 0..bands {
    step = 10.pow(if is_uneven { rng.below(step_digits + 1) } else { step_digits })
    earns += rng.below(min(step, 10.pow(16) / (3 * bands)))
    count = 10.pow(if is_uneven { 1 + rng.below(count_digits) } else { count_digits })
    households = min(rng.below(count), min(10.pow(10) / bands, 10.pow(16) / (earns + 1)))
    income = households * earns + rng.below(max(households, 1))
    earns += 1
    under = if rng.below(8) == 0 { some(earns + 1 + rng.below(step) / (2 * bands)) } else { none }
    earns = under else earns
    table.push(Published { from: none, under, households, income })
  }

  table
}

test "with an average of 100 or more, the most unequal curve is within 0.0001 of the bound" (
  seed: u32,
) {
  table = large_table(seed)
  if table.all(row => row.income == 0) { return }

  shown = highest_gini_curve(table)
  found = gini_index(shown)
  expect found.estimate <= found.highest <= 10_000
  if shown.survey.income >= 100_00 * shown.survey.households {
    expect found.highest - found.estimate <= 1
  }
}
