import ../helpers/surveys { Small, band_of, expect_fit, incomes }

// At its 400th household, the curve may be anywhere from 400,000 to 560,000. Its corner is at 600.
const town = Band { households: 1000, income: 1_400_000, least: 1000, most: 2000 }

fn reached(rank: Count, income: F64) -> Int {
  income_of_poorest(Shape.toward(town, rank, income).spread(town), rank)
}

expect reached(400, 440_000.0) == 440_000
expect reached(400, 9e9) == 560_000
expect reached(400, -9e9) == 400_000
expect Shape.toward(town, 610, 0.0) == :split
expect rank_near(town, -0.05) == 1
expect Shape.split.nudged(town, 0, -500) == :pulled(Pull { along: 6000, depth: 9500 })
expect Shape.even.nudged(town, 500, 0) == :pulled(Pull { along: 5500, depth: 0 })

test "a band bends unless its extremes are the same" (extras: List<Small>) {
  band = band_of(5, extras)
  expect can_bend(band) == (incomes(band.even()) != incomes(band.split()))
}

test "every shape fits every band" (shape: Shape, least: Small, extras: List<Small>) {
  band = band_of(least, extras)
  expect_fit(shape.spread(band), band)
}

test "nothing overflows in the largest bands" (shape: Shape) {
  (count, income) = (each(2, 777, 10_000_000_000), each(1, 10_000_000_000_000_000))
  band = Band { households: count, income, least: 0, most: 10_000_000_000_000_000 }
  expect income_of_poorest(shape.spread(band), count) == income
}
