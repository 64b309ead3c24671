import ../helpers/surveys { row, survey_of, unlimited }

expect contradictions([row(0, 10, 2, 9), row(10, none, 3, 90)], 5) == []
expect contradictions([row(0, 10, 2, 9), row(10, none, 3, 90)], 6) == [:wrong_total]
expect contradictions([], 0) == [:no_income]

// An average may equal the band's floor, but has to be under its ceiling.
expect contradictions([row(10, 20, 2, 20)], 2) == []
expect contradictions([row(10, 20, 2, 19)], 2) == [:too_little(0)]
expect contradictions([row(10, 20, 2, 38)], 2) == []
expect contradictions([row(10, 20, 2, 39)], 2) == [:too_much(0)]

expect contradictions([row(10, 10, 0, 0), row(10, 20, 1, 15)], 1) == [:backwards(0)]
expect contradictions([row(0, 10, 1, 5), row(10, none, 0, 50)], 1) == [:too_much(1)]
expect contradictions([row(0, 11, 1, 5), row(10, 20, 1, 15)], 2) == [:clash(0, 1)]

test "a limit that's given on one side serves for both" {
  table = [row(none, none, 1, 5), row(10, 20, 1, 15), row(none, 30, 1, 25)]
  expect limits_of(table) == [(0, 9), (10, 19), (20, 29)]
  expect contradictions([row(0, none, 1, 10), row(10, 20, 1, 15)], 2) == [:too_much(0)]
  expect contradictions([row(0, 10, 1, 5), row(none, 20, 1, 9)], 2) == [:too_little(1)]
}

test "a band that ends too late clashes with every band that it reaches" {
  table = [row(0, 99, 1, 5), row(10, 20, 1, 15), row(20, 30, 1, 25)]
  expect contradictions(table, 3) == [:clash(0, 1), :clash(0, 2)]
  expect Survey.of(table, 3) is none
}

test "a gap between bands, or a band with nobody in it, contradicts nothing" {
  survey = Survey.of([row(0, 10, 1, 5), row(20, 30, 0, 0), row(30, none, 2, 70)], 3)
  expect survey?.income == 75
}

fn limits_of(table: [Published]) -> List<(Int, Int)> {
  survey_of(table).bands.map(it => (Int(it.least), Int(it.most)))
}

test "past an unknown cut-off, a band reaches to the next average, in whole cents" {
  table = unlimited([(2, 21), (0, 0), (2, 61), (2, 100), (0, 0)])
  expect limits_of(table) == [(0, 30), (11, 30), (11, 50), (31, 100), (50, 100)]
}

// Neighbors may earn the same, but an average of a cent and a half needs both a 1 and a 2.
expect contradictions(unlimited([(2, 200), (3, 300)]), 5) == []
expect contradictions(unlimited([(2, 3), (2, 3)]), 4) == [:no_cut_off(0, 1)]
expect contradictions(unlimited([(2, 600), (0, 0), (2, 400)]), 4) == [:no_cut_off(0, 2)]
expect contradictions(unlimited([(2, 200), (0, 900), (2, 400)]), 4) == [:too_much(1)]

test "an empty band's limit binds the bands beyond its unknown cut-off" {
  expect limits_of([row(none, none, 2, 8), row(none, 10, 0, 0)]) == [(0, 9), (4, 9)]
  expect contradictions([row(none, none, 1, 10), row(none, 10, 0, 0)], 1) == [:no_cut_off(0, 1)]
  expect contradictions([row(10, none, 0, 0), row(none, none, 1, 9)], 1) == [:no_cut_off(0, 1)]
}
