import ./gini { gini_of }
import ./groups { income_of_poorest }
import ../helpers/surveys { Small, band_of, expect_fit, incomes }

const town = Band { households: 50_000, income: 70_000_000_000, least: 1_000_000, most: 1_999_999 }

test "an average in the middle of the band spreads the households uniformly" {
  band = Band { households: 5, income: 750, least: 100, most: 200 }
  expect incomes(smoothest(band)) == [110, 130, 150, 170, 190]
}

test "a band with no ceiling is exponential, and so has a Gini index of a half" {
  band = Band {
    households: 1_000_000,
    income: 1_000_000_000_000,
    least: 0,
    most: 1_000_000_000_000,
  }

  expect gini_of(smoothest(band)) == 5000
}

test "taking hold of the smooth curve doesn't make it jump" {
  rank = each(5000, 25_000, 41_000)
  free = smoothest(town)
  held = smoothest_through(town, Mark { rank, income: income_of_poorest(free, rank) })
  for other in 0..50_000 by 1000 {
    moved = income_of_poorest(held, other) - income_of_poorest(free, other)
    expect moved.abs() < town.income / 100_000
  }
}

test "it passes through any point of a real population's curve" (extras: List<Small>) {
  band = band_of(3, extras)
  for rank in 1..extras.size {
    income = extras.sorted()[..rank].sum(extra => extra + 3)
    shared = smoothest_through(band, Mark { rank, income })
    expect_fit(shared, band)
    expect incomes(shared)[..rank].sum() == income
  }
}
