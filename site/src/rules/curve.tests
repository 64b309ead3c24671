import ./groups { income_of_poorest }
import ../helpers/surveys { incomes, survey_of, unlimited, unmoved, village }

expect incomes(Curve.most_equal(village()).everyone) == [4, 4, 5, 14, 14, 35, 35]

expect incomes(Curve.most_unequal_with_known_cut_offs(village()).everyone)
  == [0, 4, 9, 10, 18, 20, 50]

expect income_of_poorest(Curve.most_equal(village()).everyone, 4) == 27
expect income_of_poorest(Curve.most_unequal_with_known_cut_offs(village()).everyone, 4) == 23

test "each band takes its own shape" {
  curve = Curve.shaped(village(), [:split, :even, :split], unmoved(3))
  expect incomes(curve.everyone) == [0, 4, 9, 14, 14, 20, 50]
  expect income_of_poorest(curve.everyone, 4) == 27
}

test "households of both bands may sit on an assumed cut-off" {
  survey = survey_of(unlimited([(3, 300), (2, 800)]))
  curve = Curve.shaped(survey, [:split, :split], [:moved(150), :start])
  expect incomes(curve.everyone) == [0, 150, 150, 150, 650]
}
