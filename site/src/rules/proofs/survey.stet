part of survey

spec fn defined_least(table: [Published], at: Int) -> Int {
  if not (0 <= at < table.size) { return 0 }
  if lower_limit(table, at) is some(from) { return from }
  max(defined_least(table, at - 1), lowest_end(table, at - 1))
}

spec fn defined_most(table: [Published], at: Int) -> Int {
  if not (0 <= at < table.size) { return 0 }
  if upper_limit(table, at) is some(under) { return under - 1 }
  if at + 1 < table.size {
    return min(defined_most(table, at + 1), highest_start(table, at + 1))
  }

  max(richest_income(table), defined_least(table, at))
}

spec fn is_widest(table: [Published], at: Int, band: Band) -> Bool {
  0 <= at < table.size
    and (band.households, band.income) == (table[at].households, table[at].income)
    and (band.least, band.most) == (defined_least(table, at), defined_most(table, at))
}

spec fn are_widest(table: [Published], bands: [Band]) -> Bool {
  bands.size == table.size and every at, band in bands { is_widest(table, at, band) }
}

pub spec fn all_precede(bands: [Band]) -> Bool {
  every later in 0..bands.size {
    every earlier in 0..later { precedes(bands[earlier], bands[later]) }
  }
}

proof fn widest_bands_describe(table: [Published], bands: [Band], total: Int) {
  require are_widest(table, bands)
  require every at in 1..table.size { not is_true_of(:clash(at - 1, at), table, total) }
  claim all_precede(bands) and describes(table, bands)

  prove every at in 1..bands.size {
    precedes(bands[at - 1], bands[at])
      and if lower_limit(table, at) is none { bands[at].least <= bands[at - 1].most }
  } by {
    neighbors_agree(table, at, bands[at - 1], bands[at], total)
  }

  prove every later in 0..bands.size {
    every earlier in 0..later { precedes(bands[earlier], bands[later]) }
  } by {
    precedes_chains(bands, earlier, later)
  }

  prove every spreads: List<List<Group>> {
    if are_inhabited(spreads) and gives(spreads, table) { all_fit(spreads, bands) }
  } by {
    prove every at in 0..bands.size { fits(spreads[at], bands[at]) } by {
      tallied_band_fits(table, spreads, at, bands[at])
    }
  }

  prove every spreads: List<List<Group>> {
    if all_fit(spreads, bands) and are_in_order(spreads) { gives(spreads, table) }
  } by {
    fitting_is_being_tallied(table, bands, spreads)
  }
}

proof fn neighbors_agree(table: [Published], at: Size, poorer: Band, richer: Band, total: Int) {
  require at > 0, is_widest(table, at - 1, poorer), is_widest(table, at, richer)
  require not is_true_of(:clash(at - 1, at), table, total)
  claim precedes(poorer, richer)
  claim if lower_limit(table, at) is none { richer.least <= poorer.most }
}

proof fn precedes_chains(bands: [Band], earlier: Int, later: Int) {
  require 0 <= earlier < later < bands.size
  require every at in 1..bands.size { precedes(bands[at - 1], bands[at]) }
  claim precedes(bands[earlier], bands[later])

  if earlier < later - 1 { precedes_chains(bands, earlier, later - 1) }
}

proof fn fitting_is_being_tallied(table: [Published], bands: [Band], spreads: [List<Group>]) {
  require has_figures_of(table, bands), all_precede(bands)
  require all_fit(spreads, bands), are_in_order(spreads)
  claim gives(spreads, table)
}

proof fn tallied_band_fits(table: [Published], spreads: [List<Group>], at: Size, band: Band) {
  require gives(spreads, table), are_inhabited(spreads), is_widest(table, at, band)
  claim fits(spreads[at], band)

  prove every group in spreads[at] { band.least <= group.earns <= band.most } by {
    is_over_least(table, spreads, at, group.earns)
    none_earns_over_richest_band(table, spreads, at, group)
    is_under_most(table, spreads, at, group.earns)
  }
}

proof fn is_over_least(table: [Published], spreads: [List<Group>], at: Size, earns: Cents) {
  require gives(spreads, table), at < table.size, is_over_limits(table, at, earns)
  require every earlier in 0..at {
    every group in spreads[earlier] { group.earns <= earns }
  }

  claim defined_least(table, at) <= earns

  if lower_limit(table, at) is none {
    is_over_least(table, spreads, at - 1, earns)
    ends_by(table, spreads[at - 1], at - 1, earns)
  }
}

proof fn is_under_most(table: [Published], spreads: [List<Group>], at: Size, earns: Cents) {
  require gives(spreads, table), at < table.size, is_under_limits(table, at, earns)
  require every later in at + 1..table.size {
    every group in spreads[later] { earns <= group.earns }
  }

  require earns <= richest_income(table)
  claim earns <= defined_most(table, at)

  if at + 1 < table.size {
    is_under_most(table, spreads, at + 1, earns)
    starts_from(table, spreads[at + 1], at + 1, earns)
  }
}

proof fn none_earns_over_richest_band(
  table: [Published],
  spreads: [List<Group>],
  at: Size,
  group: Group,
) {
  require gives(spreads, table), are_inhabited(spreads), at < table.size, spreads[at].has(group)
  claim group.earns <= richest_income(table)

  counts_in_totals(spreads[at], group)
  top = table.find_last_where(row => row.households > 0) else return
  counts_in_totals(spreads[top], spreads[top][0])
}

proof fn counts_in_totals(actual: [Group], group: Group) {
  require actual.has(group), group.households > 0
  claim headcount(actual) > 0 and total_income(actual) >= group.earns

  if actual[actual.size - 1] != group { counts_in_totals(actual[..actual.size - 1], group) }
}

proof fn ends_by(table: [Published], actual: [Group], at: Size, earns: Cents) {
  require at < table.size, (lower_limit(table, at) else 0) <= earns
  require table[at].households == headcount(actual), table[at].income == total_income(actual)
  require every group in actual { group.earns <= earns }
  claim lowest_end(table, at) <= earns

  groups.limits_bound_the_curve(actual, 0, earns, 0)
}

proof fn starts_from(table: [Published], actual: [Group], at: Size, earns: Cents) {
  require at < table.size, if upper_limit(table, at) is some(under) { earns < under }
  require table[at].households == headcount(actual), table[at].income == total_income(actual)
  require every group in actual { earns <= group.earns }
  claim earns <= highest_start(table, at)

  groups.limits_bound_the_curve(actual, earns, Int.max_value(), 0)
}
