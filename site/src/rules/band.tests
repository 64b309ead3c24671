import ./groups { income_of_poorest }
import ../helpers/surveys { Small, band_of, expect_fit, incomes }

const five = Band { households: 5, income: 73, least: 10, most: 20 }

expect incomes(five.even()) == [14, 14, 15, 15, 15]
expect incomes(five.split()) == [10, 10, 13, 20, 20]
expect income_of_poorest(five.split(), 4) == 53

test "a total at either limit leaves one way to share it" {
  earns = each(10, 20)
  band = Band { households: 3, income: 3 * earns, least: 10, most: 20 }
  expect incomes(band.split()) == [earns, earns, earns]
  expect incomes(band.even()) == [earns, earns, earns]
}

test "marks that are possible are followed exactly" (least: Small, extras: List<Small>) {
  wanted = extras.sorted().map(extra => Int(least + extra))
  marks = List.filled_by(wanted.size, rank => Mark { rank, income: wanted[..rank].sum() })
  expect incomes(band_of(least, extras).follow(marks)) == wanted
}

test "any marks give households that fit" (extras: List<Small>, marks: List<(Small, u16)>) {
  band = band_of(5, extras)
  expect_fit(band.follow(marks.map(((rank, income)) => Mark { rank, income })), band)
}

test "real households lie between the extremes" (least: Small, extras: List<Small>) {
  band = band_of(least, extras)
  actual = extras.sorted().map(extra => Int(least + extra))
  for rank in 0..=actual.size {
    held = actual[..rank].sum()
    expect income_of_poorest(band.split(), rank) <= held <= income_of_poorest(band.even(), rank)
  }
}
