part of groups

// Limits on each household's income also limit what's earned on either side of any rank.
pub proof fn limits_bound_the_curve(groups: [Group], least: Int, most: Int, rank: Int) {
  require all_earn_between(groups, least, most), 0 <= rank <= headcount(groups)

  spec richer = headcount(groups) - rank
  claim rank * least <= lorenz(groups, rank) <= rank * most
  claim richer * least <= total_income(groups) - lorenz(groups, rank) <= richer * most

  last = groups.last() else return
  poorer = groups[..groups.size - 1]
  below = max(rank - headcount(poorer), 0)
  limits_bound_the_curve(poorer, least, most, rank - below)
  prove total_income(groups) == total_income(poorer) + last.households * last.earns
}

// Either nobody up to this rank earns more than `level`, or everybody after it does.
pub proof fn rising_curve_sags(groups: [Group], level: Int, rank: Int) {
  require is_rising(groups), 0 <= rank <= headcount(groups)
  claim lorenz(groups, rank) <= rank * level
    or total_income(groups) - lorenz(groups, rank) >= (headcount(groups) - rank) * (level + 1)

  last = groups.last() else return
  if last.earns <= level {
    limits_bound_the_curve(groups, 0, level, rank)
    return
  }

  poorer = groups[..groups.size - 1]
  below = max(rank - headcount(poorer), 0)
  above = last.households - below
  rising_curve_sags(poorer, level, rank - below)
  prove total_income(groups) == total_income(poorer) + last.households * last.earns
  prove lorenz(groups, rank) == lorenz(poorer, rank - below) + below * last.earns
  prove headcount(groups) - rank == headcount(poorer) - (rank - below) + above
}

// The curve of two populations, one after the other, is their two curves end to end.
pub proof fn curves_join(poorer: [Group], richer: [Group], rank: Int) {
  claim lorenz(poorer + richer, rank)
    == lorenz(poorer, rank) + lorenz(richer, rank - headcount(poorer))

  if richer.size > 0 { curves_join(poorer, richer[..richer.size - 1], rank) }
}
