// A published table of bands, and the check that turns it into a survey.
import ./band { Band, fits }
import ./groups { Cents, Count, Group, headcount, is_rising, total_income }

// Households that earn at least `from` and less than `under`. The top band may have no ceiling.
pub data Published { from: Cents, under: Cents?, households: Count, income: Cents }

// A band is named by its position in the table.
pub type Contradiction =
  | backwards(band: Size)
  | too_little(band: Size)
  | too_much(band: Size)
  | clash(earlier: Size, later: Size)
  | wrong_total
  | no_income

// Bands that agree with each other, and with the survey's total.
pub type Survey {
  pub readonly bands: List<Band>,
  pub readonly households: Count,
  pub readonly income: Cents,
}
  claim every later in 0..@bands.size {
    every earlier in 0..later { @bands[earlier].most < @bands[later].least }
  }
  claim @households == @bands.sum(band => band.households)
  claim @income == @bands.sum(band => band.income) and @income > 0

// What each contradiction means.
pub spec fn is_true_of(found: Contradiction, table: [Published], total: Int) -> Bool {
  match found {
    :backwards(at) => table.get(at) is some(row) and row.under is some(under) and under <= row.from
    :too_little(at) => table.get(at) is some(row) and row.income < row.households * row.from
    :too_much(at) => table.get(at) is some(row) and match row.under {
      some(under) => row.income > row.households * (under - 1)
      none => row.households == 0 and row.income > 0
    }
    :clash(earlier, later) => earlier < later < table.size
      and not (table[earlier].under is some(under) and under <= table[later].from)
    :wrong_total => table.sum(row => row.households) != total
    :no_income => table.sum(row => row.income) == 0
  }
}

// A band that was honestly tallied from real households is never said to earn too little or too
// much.
pub proof fn honest_band_passes(table: [Published], total: Count, at: Size, actual: [Group]) {
  require at < table.size
  require table[at].households == headcount(actual), table[at].income == total_income(actual)
  require every group in actual {
    group.earns >= table[at].from and if table[at].under is some(under) { group.earns < under }
  }

  claim not is_true_of(:too_little(at), table, total)
    and not is_true_of(:too_much(at), table, total)

  most = if table[at].under is some(under) { under - 1 } else { Int.max_value() }
  groups.limits_bound_the_curve(actual, table[at].from, most, 0)
}

pub fn contradictions(table: [Published], total: Count) -> List<Contradiction> {
  // Every contradiction is named, and no band is accused falsely.
  claim every it: Contradiction { result.has(it) == is_true_of(it, table, total) }

  var found = List<Contradiction>()
  for at in 0..table.size {
    invariant every it: Contradiction {
      found.has(it) == (is_true_of(it, table, total) and 0 <= last_band(it) < at)
    }

    found.append(contradictions_at(table, at))
  }

  if table.sum(row => row.households) != total { found.push(:wrong_total) }
  if table.sum(row => row.income) == 0 { found.push(:no_income) }
  found
}

spec fn last_band(found: Contradiction) -> Int {
  match found {
    :backwards(at) | :too_little(at) | :too_much(at) | :clash(_, at) => at
    else => -1
  }
}

// Checks one band against itself, and against the bands before it.
fn contradictions_at(table: [Published], at: Size) -> List<Contradiction> {
  require at < table.size
  claim every it: Contradiction {
    result.has(it) == (is_true_of(it, table, 0) and last_band(it) == at)
  }

  row = table[at]
  var found = List<Contradiction>()
  for earlier in 0..at {
    invariant every it: Contradiction {
      found.has(it) == (it is :clash(a, b) and a < earlier and b == at and is_true_of(it, table, 0))
    }

    if not table[earlier].ends_by(row.from) { found.push(:clash(earlier, at)) }
  }

  if row.ends_by(row.from) { found.push(:backwards(at)) }
  if row.income < i128(row.households) * row.from { found.push(:too_little(at)) }
  if row.income > i128(row.households) * row.most() { found.push(:too_much(at)) }
  found
}

pub fn Published.ends_by(self, income: Cents) -> Bool { @under is some(under) and under <= income }

// Even with no ceiling, nobody earns more than the whole band does.
fn Published.most(self) -> Int {
  if @under is some(under) { under - 1 } else { max(@income, @from) }
}

pub spec fn describes(row: Published, band: Band) -> Bool {
  (band.households, band.income, band.least) == (row.households, row.income, row.from)
    and if row.under is some(under) { band.most == under - 1 } else { band.most >= row.income }
}

// The ranges are claimed of households that fit a survey's bands. Those are just the households
// that would be published as its rows, so none are lost when an open band is given a ceiling.
pub proof fn fitting_is_being_tallied(row: Published, band: Band, actual: [Group]) {
  require describes(row, band), is_rising(actual)
  require every group in actual { group.households > 0 }

  spec is_within_limits = every group in actual {
    group.earns >= row.from and if row.under is some(under) { group.earns < under }
  }

  claim fits(actual, band)
    == (is_within_limits
      and headcount(actual) == row.households
      and total_income(actual) == row.income)
}

pub fn Survey.of(table: [Published], total: Count) -> Survey? {
  claim (result is none) == any it: Contradiction { is_true_of(it, table, total) }
  claim if result is some(survey) {
    survey.households == total
      and survey.bands.size == table.size
      and every at, row in table { describes(row, survey.bands[at]) }
  }

  found = contradictions(table, total)
  if found.size > 0 {
    prove is_true_of(found[0], table, total)
    return none
  }

  var bands = List<Band>()
  for at, row in table {
    invariant bands.size == at and every done in 0..at { describes(table[done], bands[done]) }

    bands.push(Band {
      households: row.households,
      income: row.income,
      least: row.from,
      most: row.most(),
    })
  }

  prove every later in 0..table.size {
    every earlier in 0..later { not is_true_of(:clash(earlier, later), table, total) }
  }

  prove not is_true_of(:wrong_total, table, total) and not is_true_of(:no_income, table, total)
  Survey { bands, households: total, income: table.sum(row => row.income) }
}
