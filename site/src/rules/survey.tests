pub fn row(from: Cents, under: Cents?, households: Count, income: Cents) -> Published {
  Published { from, under, households, income }
}

expect contradictions([row(0, 10, 2, 9), row(10, none, 3, 90)], 5) == []
expect contradictions([row(0, 10, 2, 9), row(10, none, 3, 90)], 6) == [:wrong_total]
expect contradictions([], 0) == [:no_income]

// An average may equal the band's floor, but has to be under its ceiling.
expect contradictions([row(10, 20, 2, 20)], 2) == []
expect contradictions([row(10, 20, 2, 19)], 2) == [:too_little(0)]
expect contradictions([row(10, 20, 2, 38)], 2) == []
expect contradictions([row(10, 20, 2, 39)], 2) == [:too_much(0)]

expect contradictions([row(10, 10, 0, 0), row(10, 20, 1, 15)], 1) == [:backwards(0)]
expect contradictions([row(0, 10, 1, 5), row(10, none, 0, 50)], 1) == [:too_much(1)]
expect contradictions([row(0, 11, 1, 5), row(10, 20, 1, 15)], 2) == [:clash(0, 1)]

test "an open band clashes with every band after it" {
  table = [row(0, none, 1, 5), row(10, 20, 1, 15), row(20, 30, 1, 25)]
  expect contradictions(table, 3) == [:clash(0, 1), :clash(0, 2)]
  expect Survey.of(table, 3) is none
}

test "a gap between bands, or a band with nobody in it, contradicts nothing" {
  survey = Survey.of([row(0, 10, 1, 5), row(20, 30, 0, 0), row(30, none, 2, 70)], 3)
  expect survey?.income == 75
}
