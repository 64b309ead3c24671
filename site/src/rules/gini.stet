// The Gini index, worked out exactly and rounded once.
import ./groups { Group, headcount, lies_under, lorenz, total_income }

part proofs/gini

// The index is counted in ten-thousandths, so 4125 stands for 0.4125.
pub const gini_scale = 10_000

// Twice the area under the curve as far as `rank`, with a trapezoid for each household.
pub spec fn double_area(groups: [Group], rank: Int) -> Int {
  if rank <= 0 { return 0 }
  double_area(groups, rank - 1) + lorenz(groups, rank - 1) + lorenz(groups, rank)
}

// The textbook's definition: one, less twice the share of the square that's under the curve.
pub spec fn defined_gini(groups: [Group]) -> Int {
  square = headcount(groups) * total_income(groups)
  if square <= 0 { return 0 }
  gini_scale - (gini_scale * double_area(groups, headcount(groups)) + (square - 1) / 2) / square
}

// Takes a step for each group, however many households it has.
pub fn gini_of(groups: [Group]) -> Int {
  claim result == defined_gini(groups)

  var households = i128(0), income = i128(0), area = i128(0)
  for at, group in groups {
    invariant households == headcount(groups[..at]) and income == total_income(groups[..at])
    invariant area == double_area(groups[..at], headcount(groups[..at]))

    proof area_of_last_group(groups[..at + 1], group.households)
    earned = i128(group.households) * group.earns
    area += group.households * (2 * income + earned)
    households += group.households
    income += earned
  }

  square = households * income
  if square == 0 { return 0 }
  gini_from_area(area, square)
}

// `area` is twice that under a curve, and `square` is its households times its income.
pub fn gini_from_area(area: i128, square: i128) -> Int {
  Int(gini_scale - (gini_scale * area + (square - 1) / 2) / square)
}

pub proof fn lower_curve_is_more_unequal(lower: [Group], upper: [Group]) {
  require lies_under(lower, upper)
  claim defined_gini(lower) >= defined_gini(upper)

  lower_curve_has_less_area(lower, upper, headcount(lower))
}
