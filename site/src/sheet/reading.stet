// Turns a sheet into a survey, or into the problems that say why it isn't one.
import ../rules/apportion { is_apportioned }
import ../rules/groups { Cents, Count }
import ../rules/survey { Contradiction, Published, Survey, contradictions, describes, is_true_of }
import ./households { counts_of, notation_of, percentage_sum, percentages_of }
import ./numbers { max_cents, percent_from_basis_points, read_count, read_percentage }
import ./rejections {
  Problem, Unreadable, bands_at_fault, explain_contradiction, explain_no_bands, explain_sum,
  explain_total, explain_unreadable, names,
}
import ./sheet { Row, Sheet }

part proofs/reading

pub type Reading = accepted(Survey) | rejected(List<Problem>)

// A row's cells, as numbers. It has no figures while its percentage gives no count.
data Entry { from: Cents?, under: Cents?, figures: Figures? }
data Figures { households: Count, income: Cents }

fn Entry.published(self) -> Published {
  proved require @figures is not none

  Figures { households, income } = @figures else panic("it has figures")
  Published { from: @from, under: @under, households, income }
}

// The row has a count or a percentage, and Band 1 doesn't have the other kind.
spec fn has_households(typed: Sheet, row: Row) -> Bool {
  first = typed.rows.first() else return false
  if read_count(row.households) is not none { return read_percentage(first.households) is none }
  read_percentage(row.households) is not none and read_count(first.households) is none
}

// The band that a row's cells give, or none if one of them can't be read. While its percentage
// gives no count, it only has its limits.
spec fn stated_band(typed: Sheet, row: Row, count: Count?) -> Published? {
  from = if row.from.is_blank() { none } else { some(try typed.amount(row.from)) }
  under = if row.under.is_blank() { none } else { some(try typed.amount(row.under)) }
  if not has_households(typed, row) { return none }
  amount = try typed.amount(row.income)
  households = count else return Published { from, under, households: 0, income: 0 }
  income = if row.is_average { amount * households } else { amount }
  if income > max_cents { return none }
  Published { from, under, households, income }
}

// Every band that can't be read is named, and no other is marked.
spec fn names_the_unreadable(problems: [Problem], stated: [Published?]) -> Bool {
  misses_none = every at, band in stated {
    band is not none or any it in problems { names(it, [at]) }
  }

  misses_none and every it in problems {
    every at in it.bands { 0 <= at < stated.size and stated[at] is none }
  }
}

// The bands of every contradiction are named, and no others are.
spec fn names_the_contradictions(problems: [Problem], table: [Published], total: Int) -> Bool {
  misses_none = every found: Contradiction {
    if is_true_of(found, table, total) {
      any it in problems { names(it, bands_at_fault(found)) }
    }
  }

  misses_none and every it in problems {
    any found: Contradiction {
      is_true_of(found, table, total) and names(it, bands_at_fault(found))
    }
  }
}

// A table with no contradiction is accepted with the figures that it has, and any other is
// rejected.
spec fn is_verdict_on(verdict: Reading, table: [Published], total: Int) -> Bool {
  match verdict {
    :accepted(accepted) => accepted.households == total
      and describes(table, accepted.bands)
      and (every found: Contradiction { not is_true_of(found, table, total) })
    :rejected(problems) => names_the_contradictions(problems, table, total)
  }
}

// Every band has the count that was typed, or else every band has its percentage's share.
spec fn has_the_households_of(accepted: Survey, typed: Sheet) -> Bool {
  counts = accepted.bands.map(band => band.households)
  match percentages_of(typed) {
    some(weights) =>
      99_00 <= weights.sum() <= 101_00 and is_apportioned(counts, accepted.households, weights)
    none => counts.size == typed.rows.size
      and every at, row in typed.rows { read_count(row.households) == counts[at] }
  }
}

pub fn read(typed: Sheet) -> Reading {
  spec stated = range_list(0, typed.rows.size)
    .map(at => stated_band(typed, typed.rows[at], counts_of(typed)[at]))

  claim if read_count(typed.total) is some(total) and not stated.has(none) {
    if percentage_sum(typed) is not some(:wrong(_)) {
      is_verdict_on(result, stated.filter_map(it => it), total)
    } else {
      // There are no counts, so these bands have only their limits. They have no income either,
      // which the sum's sentence accounts for.
      result is :rejected(problems)
        and names_the_contradictions(problems, stated.filter_map(it => it), 0)
    }
  } else {
    result is :rejected(problems) and names_the_unreadable(problems, stated)
  }

  claim if result is :accepted(accepted) { has_the_households_of(accepted, typed) }

  // A wrong sum is always given, in a sentence that marks no band.
  claim if percentages_of(typed) is some(weights) and not (99_00 <= weights.sum() <= 101_00) {
    result is :rejected(problems) and any it in problems {
      it.bands.is_empty() and it.message.contains(percent_from_basis_points(weights.sum()))
    }
  }

  // The limits are written out here, so that a change to one of their constants is noticed.
  claim if result is :accepted(accepted) {
    accepted.bands.size <= 100
      and accepted.households <= 10_000_000_000
      and every band in accepted.bands { band.income <= 100_000_000_000_000 * 100 }
  }

  // A rejection always gives a reason.
  claim if result is :rejected(problems) { problems.size > 0 }

  if typed.rows.is_empty() {
    prove is_true_of(:no_income, stated.filter_map(it => it), read_count(typed.total) else 0)
    return :rejected([explain_no_bands()])
  }

  counts = counts_of(typed)
  (entries, unreadable) = read_rows(typed, counts)
  wrong_sum: List<Problem> = if percentage_sum(typed) is some(:wrong(sum)) {
    [explain_sum(sum)]
  } else {
    []
  }

  total = read_count(typed.total) else return :rejected(unreadable + [explain_total()] + wrong_sum)
  if not unreadable.is_empty() { return :rejected(unreadable + wrong_sum) }

  // A wrong sum gives no counts, so no income can be judged, but limits can still contradict.
  if wrong_sum is [of_sum] {
    prove every at, it in entries { counts[at] is none and it.figures is none }
    return :rejected(judge_limits(typed, entries) + [of_sum])
  }

  table = entries.map(it => it.published())
  prove table == entries.map(as_stated)
  prove every at, row in table { counts[at] == row.households and row.income <= max_cents }
  prove table.map(row => row.households) == counts.filter_map(it => it)
  judge(typed, table, total)
}

// The rows that can be read, and a problem for each of the others.
fn read_rows(typed: Sheet, counts: [Count?]) -> (List<Entry>, List<Problem>) {
  proved require counts.size == typed.rows.size
  spec stated =
    range_list(0, typed.rows.size).map(at => stated_band(typed, typed.rows[at], counts[at]))
  claim accounts_for(stated, result.0, result.1)
  claim if result.1.is_empty() {
    result.0.size == counts.size and have_counts(result.0, typed, counts)
  }

  var entries = List<Entry>(), problems = List<Problem>()
  for at, row in typed.rows {
    invariant accounts_for(stated[..at], entries, problems)
    invariant if problems.is_empty() { entries.size == at and have_counts(entries, typed, counts) }

    entries.push(read_row(typed, row, counts[at])) catch why {
      problems.push(explain_unreadable(why, typed, at))
    }
  }

  (entries, problems)
}

fn read_row(typed: Sheet, row: Row, count: Count?) -> Entry {
  require not typed.rows.is_empty()
  claim if succeeds {
    stated_band(typed, row, count) == as_stated(result) and result.figures?.households == count
  } else {
    stated_band(typed, row, count) is none
  }

  from = read_limit(typed, row.from, :lower_limit)
  under = read_limit(typed, row.under, :upper_limit)
  notation = notation_of(row.households) else fail Unreadable.households
  if notation_of(typed.rows[0].households) is some(first) and first != notation {
    fail Unreadable.mix(notation, first)
  }

  amount = typed.amount(row.income) else fail Unreadable.income
  households = count else return Entry { from, under, figures: none }
  income = i128(amount) * if row.is_average { households } else { 1 }
  if income > max_cents { fail Unreadable.income_too_large }
  Entry { from, under, figures: Figures { households, income: Int(income) } }
}

// It's none for a blank cell.
fn read_limit(typed: Sheet, text: Str, otherwise: Unreadable) -> Cents? {
  if text.is_blank() { none } else { some(typed.amount(text) else fail otherwise) }
}

// An empty band fits any limits that are sound. So the contradictions that empty bands would have
// with each other, or with themselves, are just those of the limits.
fn judge_limits(typed: Sheet, entries: [Entry]) -> List<Problem> {
  proved require every it in entries { it.figures is none }

  // With the sum's sentence, which marks no band, these are what `read` has to give.
  claim every of_sum: Problem {
    if of_sum.bands.is_empty() {
      names_the_contradictions(result + [of_sum], entries.map(as_stated), 0)
    }
  }

  table = entries.map(it => Published { from: it.from, under: it.under, households: 0, income: 0 })
  prove table == entries.map(as_stated) and is_true_of(:no_income, table, 0)
  contradictions(table, 0)
    .filter(found => found != :no_income)
    .map(found => explain_contradiction(found, typed, table, 0))
}

fn judge(typed: Sheet, table: [Published], total: Count) -> Reading {
  claim is_verdict_on(result, table, total)
  claim if result is :rejected(problems) { problems.size > 0 }

  if Survey.of(table, total) is some(accepted) { return :accepted(accepted) }
  :rejected(
    contradictions(table, total).map(found => explain_contradiction(found, typed, table, total))
  )
}
