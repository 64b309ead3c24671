part of poverty

pub proof fn line_limits_income(groups: [Group], least: Int, most: Int, line: Int) {
  require all_earn_between(groups, least, most)

  spec poor = poor_among(groups, line)
  spec others = headcount(groups) - poor
  claim poor >= 0 and others >= 0
  claim if line <= least { poor == 0 }
  claim if line > most { others == 0 }
  claim poor * least + others * line <= total_income(groups) <= poor * (line - 1) + others * most

  if groups.size > 0 {
    line_limits_income(groups[..groups.size - 1], least, most, line)
  }
}

spec fn shared_evenly(households: Count, income: Cents) -> [Group] {
  claim headcount(result) == households and result.size <= 2
  claim if households > 0 { total_income(result) == income }

  if households == 0 { return [] }

  (average, odd_cents) = (income / households, income % households)
  if odd_cents == 0 { return [Group { households, earns: average }] }
  [
    Group { households: households - odd_cents, earns: average },
    Group { households: odd_cents, earns: average + 1 },
  ]
}

// Some households that fit the band all earn from `least` to `most`.
pub spec fn can_keep_between(band: Band, least: Int, most: Int) -> Bool {
  any actual: List<Group> { fits(actual, band) and all_earn_between(actual, least, most) }
}

pub proof fn even_shares_keep_between(band: Band, least: Int, most: Int) {
  require band.households * least <= band.income <= band.households * most
  claim can_keep_between(band, least, most)

  even_shares_fit(band)
  keeps_between(shared_evenly(band.households, band.income), band, least, most)
}

proof fn keeps_between(actual: List<Group>, band: Band, least: Int, most: Int) {
  require fits(actual, band), all_earn_between(actual, least, most), actual.size <= 2
  claim can_keep_between(band, least, most)
}

proof fn even_shares_fit(band: Band) {
  claim fits(shared_evenly(band.households, band.income), band)
}

// If the band's income allows this many poor, give them as little as the others' ceiling lets them
// have, and share each side's income evenly.
proof fn count_is_reached(band: Band, line: Cents, poor: Count) {
  spec others = band.households - poor

  require others >= 0
  require if line <= band.least {
    poor == 0
  } else if line > band.most {
    others == 0
  } else {
    poor * band.least + others * line <= band.income <= poor * (line - 1) + others * band.most
  }

  claim can_have_poor(band, line, poor)

  if line <= band.least or line > band.most {
    even = shared_evenly(band.households, band.income)
    line_limits_income(even, band.least, band.most, line)
    return
  }

  theirs = max(poor * band.least, band.income - others * band.most)

  // The poor form a band of their own under the line, and the others form one that starts on it.
  even_shares_fit(Band { households: poor, income: theirs, least: band.least, most: line - 1 })
  even_shares_fit(Band {
    households: others,
    income: band.income - theirs,
    least: line,
    most: band.most,
  })

  (below, above) = (shared_evenly(poor, theirs), shared_evenly(others, band.income - theirs))
  line_limits_income(below, band.least, line - 1, line)
  line_limits_income(above, line, band.most, line)
  is_an_example(below + above, band, line)
}

proof fn is_an_example(actual: List<Group>, band: Band, line: Int) {
  require fits(actual, band), actual.size <= 4
  claim can_have_poor(band, line, poor_among(actual, line))
}
