// Most of these go by induction, taking off the last band.
part of curve

pub proof fn totals_add_up(spreads: [List<Group>], bands: [Band]) {
  require all_fit(spreads, bands)
  claim headcount(joined(spreads)) == bands.sum(it => it.households)
  claim total_income(joined(spreads)) == bands.sum(it => it.income)

  if bands.size > 0 {
    totals_add_up(spreads[..bands.size - 1], bands[..bands.size - 1])
  }
}

proof fn passes_through(spreads: [List<Group>], bands: [Band], pin: Int) {
  require all_fit(spreads, bands), 0 <= pin <= bands.size

  spec rank = bands[..pin].sum(it => it.households)
  claim lorenz(joined(spreads), rank) == bands[..pin].sum(it => it.income)

  totals_add_up(spreads, bands)
  if pin == bands.size { return }

  last = bands.size - 1
  totals_add_up(spreads[..last], bands[..last])
  passes_through(spreads[..last], bands[..last], pin)
  prove rank <= headcount(joined(spreads[..last]))
  groups.curves_join(joined(spreads[..last]), spreads[last], rank)
}

pub proof fn rises_across_bands(spreads: [List<Group>]) {
  require are_in_order(spreads), every spread in spreads { is_rising(spread) }
  claim is_rising(joined(spreads))

  last = spreads.last() else return
  rises_across_bands(spreads[..spreads.size - 1])
  all_earn_no_more(spreads[..spreads.size - 1], last)
}

pub proof fn all_earn_no_more(spreads: [List<Group>], richer: [Group]) {
  require every spread in spreads { groups.earn_no_more(spread, richer) }
  claim groups.earn_no_more(joined(spreads), richer)

  if spreads.size > 0 { all_earn_no_more(spreads[..spreads.size - 1], richer) }
}

proof fn joins_under(lower: [List<Group>], upper: [List<Group>]) {
  require lower.size == upper.size
  require every at in 0..lower.size { lies_under(lower[at], upper[at]) }
  claim lies_under(joined(lower), joined(upper))

  if lower.size == 0 { return }

  last = lower.size - 1
  joins_under(lower[..last], upper[..last])
  prove lies_under(lower[last], upper[last])
  prove every rank in 0..=headcount(joined(lower)) {
    lorenz(joined(lower), rank) <= lorenz(joined(upper), rank)
  } by {
    groups.curves_join(joined(lower[..last]), lower[last], rank)
    groups.curves_join(joined(upper[..last]), upper[last], rank)
  }
}

// Between two pins, the curve depends on that band's households alone.
proof fn between_pins(spreads: [List<Group>], bands: [Band], at: Int, rank: Int) {
  require all_fit(spreads, bands), 0 <= at < bands.size

  spec poorer = bands[..at].sum(it => it.households)

  require poorer <= rank <= poorer + bands[at].households

  claim lorenz(joined(spreads), rank)
    == bands[..at].sum(it => it.income) + lorenz(spreads[at], rank - poorer)

  last = bands.size - 1
  totals_add_up(spreads[..last], bands[..last])
  groups.curves_join(joined(spreads[..last]), spreads[last], rank)
  if at < last { between_pins(spreads[..last], bands[..last], at, rank) }
}

proof fn one_band_decides(
  lower: [List<Group>],
  upper: [List<Group>],
  bands: [Band],
  at: Int,
  rank: Int,
) {
  require all_fit(lower, bands), all_fit(upper, bands)
  require 0 <= at <= bands.size, bands[..at].sum(it => it.households) <= rank
  require if at < bands.size {
    rank < bands[..at + 1].sum(it => it.households) and lies_under(lower[at], upper[at])
  }

  claim is_lower_at(joined(lower), joined(upper), rank)

  totals_add_up(lower, bands)
  totals_add_up(upper, bands)
  if at == bands.size { return }

  prove every near in rank..=rank + 1 {
    lorenz(joined(lower), near) <= lorenz(joined(upper), near)
  } by {
    between_pins(lower, bands, at, near)
    between_pins(upper, bands, at, near)
  }
}
