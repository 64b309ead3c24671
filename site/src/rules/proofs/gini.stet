part of gini

// The first `taken` households of the last group add one wide trapezoid.
proof fn area_of_last_group(groups: [Group], taken: Int) {
  require groups.size > 0, 0 <= taken <= groups[groups.size - 1].households

  spec poorer = groups[..groups.size - 1]
  spec earns = groups[groups.size - 1].earns
  claim double_area(groups, headcount(poorer) + taken)
    == double_area(poorer, headcount(poorer)) + taken * (2 * total_income(poorer) + taken * earns)

  if taken > 0 { area_of_last_group(groups, taken - 1) }
}

proof fn lower_curve_has_less_area(lower: [Group], upper: [Group], rank: Int) {
  require lies_under(lower, upper), rank <= headcount(lower)
  claim double_area(lower, rank) <= double_area(upper, rank)

  if rank > 0 { lower_curve_has_less_area(lower, upper, rank - 1) }
}
