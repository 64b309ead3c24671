import ../helpers/surveys { row, survey_of, unlimited, unmoved }

fn cut_offs(survey: Survey, placings: [Placing]) -> List<Int> {
  assumed_bands(survey, placings)[..placings.size - 1].map(it => Int(it.most))
}

fn starts(figures: [(Int, Int)]) -> List<Int> {
  cut_offs(survey_of(unlimited(figures)), unmoved(figures.size))
}

// The roots are 14.49, 14.83 and 1.5.
expect starts([(1, 10), (1, 21)]) == [14] and starts([(1, 10), (1, 22)]) == [15]
expect starts([(4, 3), (1, 3)]) == [2]

// The root is 10.49, but someone in the first band earns 11.
expect starts([(100, 1001), (1, 11)]) == [11]
expect starts([(5, 0), (5, 500)]) == [0]

expect starts([(1, 9_999_999_999_999_998), (1, 10_000_000_000_000_000)]) == [9_999_999_999_999_999]

// An empty band starts with no room.
expect starts([(0, 0), (2, 200), (0, 0), (2, 800), (0, 0)]) == [0, 200, 200, 800]

test "a cut-off doesn't look past a published limit for an average" {
  survey = survey_of([row(none, none, 2, 20), row(none, 100, 0, 0), row(none, none, 2, 320)])
  expect cut_offs(survey, unmoved(3)) == [99, 99]
}

test "a move stops where the table does, and pushes only a cut-off across an empty band" {
  survey = survey_of(unlimited([(2, 200), (0, 0), (2, 800), (2, 1800)]))
  for (at, wanted, expected) in [
    (0, 150, [150, 200, 600]),
    (0, 9999, [400, 400, 600]),
    (1, -5, [100, 100, 600]),
    (2, 0, [200, 200, 400]),
  ] {
    expect cut_offs(survey, after_move(survey, unmoved(4), at, wanted)) == expected
  }

  expect after_move(survey, unmoved(4), 1, 200) == unmoved(4)
}
