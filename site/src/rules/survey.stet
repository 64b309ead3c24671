// A published table of bands, and the check that turns it into a survey.
import ./band { Band, fits, precedes }
import ./curve { all_fit }
import ./groups { Cents, Count, Group, are_in_order, headcount, is_rising, total_income }

part proofs/survey

// Households that earn at least `from` and less than `under`. Either limit may be left blank.
pub data Published { from: Cents?, under: Cents?, households: Count, income: Cents }

// A limit that's given on one side of a cut-off serves for both. It's none at an unknown cut-off.
pub fn lower_limit(table: [Published], at: Size) -> Cents? {
  require at < table.size

  if table[at].from is some(from) { return from }
  if at == 0 { 0 } else { table[at - 1].under }
}

// It's none at an unknown cut-off, and for a top band with no ceiling.
pub fn upper_limit(table: [Published], at: Size) -> Cents? {
  require at < table.size

  if table[at].under is some(under) { return under }
  if at + 1 == table.size { none } else { table[at + 1].from }
}

// The lowest that a cut-off above this band could be, going by the band's own figures.
pub fn lowest_end(table: [Published], at: Size) -> Cents {
  require at < table.size

  (row, from) = (table[at], lower_limit(table, at) else 0)
  if row.households == 0 { from } else { max(from, row.income.ceil_div(row.households)) }
}

// The highest that a cut-off below this band could be, going by the band's own figures.
pub fn highest_start(table: [Published], at: Size) -> Int {
  require at < table.size

  row = table[at]
  most = if upper_limit(table, at) is some(under) { under - 1 } else { Int.max_value() }
  if row.households == 0 { most } else { min(most, row.income / row.households) }
}

// A band is named by its position in the table.
pub type Contradiction =
  | backwards(band: Size)
  | too_little(band: Size)
  | too_much(band: Size)
  | clash(earlier: Size, later: Size)
  | no_cut_off(earlier: Size, later: Size)
  | wrong_total
  | no_income

// Bands that agree with each other, and with the survey's total. Each is as wide as the table lets
// it be, so two neighbors overlap just where an unknown cut-off between them could lie.
pub type Survey {
  pub readonly bands: List<Band>,
  pub readonly households: Count,
  pub readonly income: Cents,
}
  claim every later in 0..@bands.size {
    every earlier in 0..later { precedes(@bands[earlier], @bands[later]) }
  }
  claim @households == @bands.sum(band => band.households)
  claim @income == @bands.sum(band => band.income) and @income > 0

// Whether the cut-off between this band and the next is unknown.
pub fn Survey.is_unknown_after(self, at: Int) -> Bool {
  0 <= at < @bands.size - 1 and @bands[at + 1].least <= @bands[at].most
}

// The bands that have an unknown cut-off after them.
pub fn Survey.unknown_cut_offs(self) -> List<Int> {
  claim every at: Int { result.has(at) == @is_unknown_after(at) }

  List.filled_by(@bands.size, at => Int(at)).filter(at => @is_unknown_after(at))
}

// What each contradiction means.
pub spec fn is_true_of(found: Contradiction, table: [Published], total: Int) -> Bool {
  match found {
    :backwards(at) => at < table.size
      and lower_limit(table, at) is some(from)
      and upper_limit(table, at) is some(under)
      and under <= from
    :too_little(at) => table.get(at) is some(row)
      and lower_limit(table, at) is some(from)
      and row.income < row.households * from
    :too_much(at) => table.get(at) is some(row) and match upper_limit(table, at) {
      some(under) => row.income > row.households * (under - 1)
      none => row.households == 0 and row.income > 0
    }
    :clash(earlier, later) => earlier < later < table.size
      and upper_limit(table, earlier) is some(under)
      and lower_limit(table, later) is some(from)
      and under > from
    :no_cut_off(earlier, later) => earlier < later < table.size
      and (every at in earlier..later { upper_limit(table, at) is none })
      and lowest_end(table, earlier) > highest_start(table, later)
    :wrong_total => table.sum(row => row.households) != total
    :no_income => table.sum(row => row.income) == 0
  }
}

// A band that was honestly tallied from real households is never said to earn too little or too
// much.
pub proof fn honest_band_passes(table: [Published], total: Count, at: Size, actual: [Group]) {
  require at < table.size
  require table[at].households == headcount(actual), table[at].income == total_income(actual)
  require every group in actual {
    (if lower_limit(table, at) is some(from) { group.earns >= from })
      and (if upper_limit(table, at) is some(under) { group.earns < under })
  }

  claim not is_true_of(:too_little(at), table, total)
    and not is_true_of(:too_much(at), table, total)

  most = if upper_limit(table, at) is some(under) { under - 1 } else { Int.max_value() }
  groups.limits_bound_the_curve(actual, lower_limit(table, at) else 0, most, 0)
}

// Nor are two such bands ever said to leave no room for a cut-off, unless their limits are
// backwards.
pub proof fn honest_pair_passes(
  table: [Published],
  spreads: [List<Group>],
  earlier: Size,
  later: Size,
) {
  require gives(spreads, table), are_inhabited(spreads)
  require is_true_of(:no_cut_off(earlier, later), table, 0)
  claim upper_limit(table, later) is some(under) and under <= (lower_limit(table, earlier) else 0)

  earns = spreads[earlier].last()?.earns else (lower_limit(table, earlier) else 0)
  ends_by(table, spreads[earlier], earlier, earns)
  if not (upper_limit(table, later) is some(under) and under <= earns) {
    starts_from(table, spreads[later], later, earns)
  }
}

// Whether these households, band by band and poorest first, would be published as the table.
pub spec fn gives(spreads: [List<Group>], table: [Published]) -> Bool {
  spreads.size == table.size and are_in_order(spreads) and every at, actual in spreads {
    headcount(actual) == table[at].households
      and total_income(actual) == table[at].income
      and is_rising(actual)
      and every group in actual {
        is_over_limits(table, at, group.earns) and is_under_limits(table, at, group.earns)
      }
  }
}

// A limit binds every band on its side, even if the band that it's given for is empty.
spec fn is_over_limits(table: [Published], at: Int, earns: Int) -> Bool {
  every other in 0..table.size {
    if other <= at and lower_limit(table, other) is some(from) { earns >= from }
  }
}

spec fn is_under_limits(table: [Published], at: Int, earns: Int) -> Bool {
  every other in 0..table.size {
    if other >= at and upper_limit(table, other) is some(under) { earns < under }
  }
}

spec fn are_inhabited(spreads: [List<Group>]) -> Bool {
  every actual in spreads {
    every group in actual { group.households > 0 }
  }
}

pub fn contradictions(table: [Published], total: Count) -> List<Contradiction> {
  // Every contradiction is named, and no band is accused falsely.
  claim every it: Contradiction { result.has(it) == is_true_of(it, table, total) }

  var found = List<Contradiction>()
  for at in 0..table.size {
    invariant every it: Contradiction {
      found.has(it) == (is_true_of(it, table, total) and 0 <= last_band(it) < at)
    }

    found.append(contradictions_at(table, at))
  }

  if table.sum(row => row.households) != total { found.push(:wrong_total) }
  if table.sum(row => row.income) == 0 { found.push(:no_income) }
  found
}

spec fn last_band(found: Contradiction) -> Int {
  match found {
    :backwards(at) | :too_little(at) | :too_much(at) | :clash(_, at) | :no_cut_off(_, at) => at
    else => -1
  }
}

// Checks one band against itself, and against the bands before it.
fn contradictions_at(table: [Published], at: Size) -> List<Contradiction> {
  require at < table.size
  claim every it: Contradiction {
    result.has(it) == (is_true_of(it, table, 0) and last_band(it) == at)
  }

  (row, from, under) = (table[at], lower_limit(table, at), upper_limit(table, at))
  var found = List<Contradiction>()
  first = first_since_limit(table, at)
  for earlier in 0..at {
    invariant every it: Contradiction {
      found.has(it)
        == (it is :clash(a, b) | :no_cut_off(a, b)
          and a < earlier
          and b == at
          and is_true_of(it, table, 0))
    }

    if upper_limit(table, earlier) is some(end) and from is some(start) and end > start {
      found.push(:clash(earlier, at))
    }

    if earlier >= first and lowest_end(table, earlier) > highest_start(table, at) {
      found.push(:no_cut_off(earlier, at))
    }
  }

  if from is some(start) {
    if under is some(end) and end <= start { found.push(:backwards(at)) }
    if row.income < i128(row.households) * start { found.push(:too_little(at)) }
  }

  most = if under is some(end) { end - 1 } else { row.income }
  if row.income > i128(row.households) * most { found.push(:too_much(at)) }
  found
}

// The first band that only unknown cut-offs separate from this one.
fn first_since_limit(table: [Published], at: Size) -> Size {
  require at < table.size
  claim result <= at and lower_limit(table, result) is not none
  claim every between in result..at { upper_limit(table, between) is none }

  if lower_limit(table, at) is none { first_since_limit(table, at - 1) } else { at }
}

// Past an unknown cut-off, a band reaches down as far as the bands before it can end.
fn least_of(table: [Published], at: Size) -> Cents {
  require at < table.size
  claim result == defined_least(table, at)

  lower_limit(table, at) else max(least_of(table, at - 1), lowest_end(table, at - 1))
}

fn most_of(table: [Published], at: Size) -> Int {
  require at < table.size
  claim result == defined_most(table, at)

  if upper_limit(table, at) is some(under) { return under - 1 }
  if at + 1 < table.size {
    return min(most_of(table, at + 1), highest_start(table, at + 1))
  }

  // Even with no ceiling, nobody earns more than the whole of the richest band does.
  max(richest_income(table), least_of(table, at))
}

fn richest_income(table: [Published]) -> Cents {
  at = table.find_last_where(row => row.households > 0) else return 0
  table[at].income
}

pub spec fn describes(table: [Published], bands: [Band]) -> Bool {
  has_figures_of(table, bands) and allows_the_same(table, bands)
}

// The bands have the table's figures and each limit that it gives, and overlap where it gives none.
spec fn has_figures_of(table: [Published], bands: [Band]) -> Bool {
  bands.size == table.size and every at, band in bands {
    (band.households, band.income) == (table[at].households, table[at].income)
      and (if upper_limit(table, at) is some(under) { band.most == under - 1 })
      and if lower_limit(table, at) is some(from) {
        band.least == from
      } else {
        band.least <= bands[at - 1].most
      }
  }
}

// The ranges are claimed of households that fit a survey's bands in order. Those are just the ones
// that give its table, so none are lost when a band is given a limit that was left blank.
spec fn allows_the_same(table: [Published], bands: [Band]) -> Bool {
  opaque
  every spreads: List<List<Group>> {
    if are_inhabited(spreads) {
      gives(spreads, table) == (all_fit(spreads, bands) and are_in_order(spreads))
    }
  }
}

pub fn Survey.of(table: [Published], total: Count) -> Survey? {
  claim (result is none) == any it: Contradiction { is_true_of(it, table, total) }
  claim if result is some(survey) {
    survey.households == total and describes(table, survey.bands)
  }

  found = contradictions(table, total)
  if found.size > 0 { return none }

  var bands = List<Band>()
  for at, row in table {
    invariant bands.size == at and every done in 0..at { is_widest(table, done, bands[done]) }

    bands.push(Band {
      households: row.households,
      income: row.income,
      least: least_of(table, at),
      most: most_of(table, at),
    })
  }

  prove not is_true_of(:wrong_total, table, total) and not is_true_of(:no_income, table, total)
  proof widest_bands_describe(table, bands, total)
  Survey { bands, households: total, income: table.sum(row => row.income) }
}
