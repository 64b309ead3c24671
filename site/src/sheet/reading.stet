// Turns a sheet into a survey, or into sentences that say why it isn't one.
import ../rules/apportion { is_apportioned }
import ../rules/groups { Cents, Count }
import ../rules/survey {
  Contradiction, Published, Survey, contradictions, describes, highest_start, is_true_of,
  lower_limit, lowest_end, upper_limit,
}
import ./households {
  Notation, counts_of, notation_of, notations_in, percentage_sum, percentages_of,
}
import ./limits { limits_text }
import ./numbers { max_cents, percentage_text, read_count, read_percentage }
import ./sheet { Row, Sheet }

// `bands` has the positions of the bands that are at fault.
pub data Problem { bands: List<Int>, message: Text }

pub type Reading = accepted(Survey) | rejected(List<Problem>)

type Unreadable { reason: Text }

// The row has a count or a percentage, and Band 1 doesn't have the other kind.
spec fn has_households(typed: Sheet, row: Row) -> Bool {
  first = typed.rows.first() else return false
  if read_count(row.households) is not none { return read_percentage(first.households) is none }
  read_percentage(row.households) is not none and read_count(first.households) is none
}

// The band that a row's cells give, or none if one of them can't be read. While its percentage
// gives no count, it only has its limits.
spec fn stated_band(typed: Sheet, row: Row, count: Count?) -> Published? {
  from = if row.from.is_blank() { none } else { some(try typed.amount(row.from)) }
  under = if row.under.is_blank() { none } else { some(try typed.amount(row.under)) }
  if not has_households(typed, row) { return none }
  amount = try typed.amount(row.income)
  households = count else return Published { from, under, households: 0, income: 0 }
  income = if row.is_average { amount * households } else { amount }
  if income > max_cents { return none }
  Published { from, under, households, income }
}

spec fn bands_at_fault(found: Contradiction) -> [Int] {
  match found {
    :backwards(at) | :too_little(at) | :too_much(at) => [at]
    :clash(earlier, later) | :no_cut_off(earlier, later) => [earlier, later]
    :wrong_total | :no_income => []
  }
}

// The problem marks just these bands, and its sentence calls them by their numbers.
spec fn names(it: Problem, bands: [Int]) -> Bool {
  it.bands == bands
    and (if bands.size > 0 { it.message.starts_with("Band {bands[0] + 1} ") })
    and (if bands.size > 1 { it.message.contains(" and Band {bands[1] + 1} ") })
}

// Every band that can't be read is named, and no other is marked.
spec fn names_the_unreadable(problems: [Problem], stated: [Published?]) -> Bool {
  misses_none = every at, band in stated {
    band is not none or any it in problems { names(it, [at]) }
  }

  misses_none and every it in problems {
    every at in it.bands { 0 <= at < stated.size and stated[at] is none }
  }
}

// The bands of every contradiction are named, and no others are.
spec fn names_the_contradictions(problems: [Problem], table: [Published], total: Int) -> Bool {
  misses_none = every found: Contradiction {
    if is_true_of(found, table, total) {
      any it in problems { names(it, bands_at_fault(found)) }
    }
  }

  misses_none and every it in problems {
    any found: Contradiction {
      is_true_of(found, table, total) and names(it, bands_at_fault(found))
    }
  }
}

// A table with no contradiction is accepted with the figures that it has, and any other is
// rejected.
spec fn is_verdict_on(verdict: Reading, table: [Published], total: Int) -> Bool {
  match verdict {
    :accepted(accepted) => accepted.households == total
      and describes(table, accepted.bands)
      and (every found: Contradiction { not is_true_of(found, table, total) })
    :rejected(problems) => names_the_contradictions(problems, table, total)
  }
}

// Every band has the count that was typed, or else every band has its percentage's share.
spec fn has_the_households_of(accepted: Survey, typed: Sheet) -> Bool {
  counts = accepted.bands.map(band => band.households)
  match percentages_of(typed) {
    some(weights) =>
      99_00 <= weights.sum() <= 101_00 and is_apportioned(counts, accepted.households, weights)
    none => counts.size == typed.rows.size
      and every at, row in typed.rows { read_count(row.households) == counts[at] }
  }
}

pub fn read(typed: Sheet) -> Reading {
  spec stated = range_list(0, typed.rows.size)
    .map(at => stated_band(typed, typed.rows[at], counts_of(typed)[at]))

  claim if read_count(typed.total) is some(total) and not stated.has(none) {
    if percentage_sum(typed) is not some(:wrong(_)) {
      is_verdict_on(result, stated.filter_map(it => it), total)
    } else {
      // There are no counts, so these bands have only their limits.
      result is :rejected(problems)
        and names_the_contradictions(problems, stated.filter_map(it => it), 0)
    }
  } else {
    result is :rejected(problems) and names_the_unreadable(problems, stated)
  }

  claim if result is :accepted(accepted) { has_the_households_of(accepted, typed) }

  // A wrong sum is always given, in a sentence that marks no band.
  claim if percentages_of(typed) is some(weights) and not (99_00 <= weights.sum() <= 101_00) {
    result is :rejected(problems) and any it in problems {
      it.bands.is_empty() and it.message.contains(percentage_text(weights.sum()))
    }
  }

  // The limits are written out here, so that a change to one of their constants is noticed.
  claim if result is :accepted(accepted) {
    accepted.bands.size <= 100
      and accepted.households <= 10_000_000_000
      and every band in accepted.bands { band.income <= 100_000_000_000_000 * 100 }
  }

  // A rejection always gives a reason.
  claim if result is :rejected(problems) { problems.size > 0 }

  if typed.rows.is_empty() {
    prove is_true_of(:no_income, stated.filter_map(it => it), read_count(typed.total) else 0)
    return :rejected([problem([], "There are no bands yet.")])
  }

  counts = counts_of(typed)
  var table = List<Published>(), problems = List<Problem>()
  for at, row in typed.rows {
    invariant table == stated[..at].filter_map(it => it)
    invariant problems.is_empty() == not stated[..at].has(none)
    invariant names_the_unreadable(problems, stated[..at])
    invariant if problems.is_empty() {
      table.size == at and every done in 0..at {
        table[done].households == (counts[done] else 0)
          and table[done].income <= max_cents
          and has_households(typed, typed.rows[done])
      }
    }

    table.push(read_row(typed, row, counts[at])) catch e {
      problems.push(problem([at], "Band {at + 1} {e.reason}."))
    }
  }

  sum_problems: List<Problem> = if percentage_sum(typed) is some(:wrong(sum)) {
    [explain_sum(sum)]
  } else {
    []
  }

  total = read_count(typed.total) else return :rejected(
    problems
      + [problem([], "The survey total needs a whole number of households, from 0 to 10 billion.")]
      + sum_problems
  )

  if not problems.is_empty() { return :rejected(problems + sum_problems) }
  if sum_problems is [of_sum] { return :rejected(judge_limits(typed, table, of_sum)) }
  prove every at, row in table { counts[at] == row.households }
  prove table.map(row => row.households) == counts.filter_map(it => it)
  judge(typed, table, total)
}

// With no counts, no income can be judged, but limits can still contradict each other. The wrong
// sum is why no band has an income, so it's given in place of that.
fn judge_limits(typed: Sheet, table: [Published], of_sum: Problem) -> List<Problem> {
  proved require of_sum.bands.is_empty(), is_true_of(:no_income, table, 0)
  claim names_the_contradictions(result, table, 0) and result.has(of_sum)

  contradictions(table, 0)
    .map(found => if found == :no_income { of_sum } else { explain(found, typed, table, 0) })
}

fn explain_sum(sum: Int) -> Problem {
  claim result.bands.is_empty() and result.message.contains(percentage_text(sum))

  allowed = "but have to add up to between 99% and 101%"
  problem([], "The bands’ percentages add up to {percentage_text(sum)}, {allowed}.")
}

fn judge(typed: Sheet, table: [Published], total: Count) -> Reading {
  claim is_verdict_on(result, table, total)
  claim if result is :rejected(problems) { problems.size > 0 }

  if Survey.of(table, total) is some(accepted) { return :accepted(accepted) }
  :rejected(contradictions(table, total).map(found => explain(found, typed, table, total)))
}

fn read_row(typed: Sheet, row: Row, count: Count?) -> Published {
  require not typed.rows.is_empty()
  claim if succeeds {
    stated_band(typed, row, count) == result
  } else {
    stated_band(typed, row, count) is none
  }

  from = if row.from.is_blank() { none } else { some(read_cell(typed, row.from, "lower limit")) }
  under = if row.under.is_blank() { none } else { some(read_cell(typed, row.under, "upper limit")) }
  check_households(typed, row.households)
  amount = read_cell(typed, row.income, "income")
  households = count else return Published { from, under, households: 0, income: 0 }
  income = i128(amount) * if row.is_average { households } else { 1 }
  if income > max_cents {
    fail Unreadable { reason: "has an income of over 100 trillion" }
  }

  Published { from, under, households, income: Int(income) }
}

table advice_on(notation: Notation) -> Str {
  :count      => "a whole number of households, from 0 to 10 billion"
  :percentage => "a percentage of households like 15.2%, from 0 to 100, with up to two decimal places"
}

fn check_households(typed: Sheet, text: Str) {
  notation = notation_of(text)
    else fail Unreadable { reason: "needs {advice_on(meant_notation(typed, text))}" }
  if notation_of(typed.rows[0].households) is some(first) and first != notation {
    fail Unreadable {
      reason: "has a {notation.name} of households, but Band 1 has a {first.name}, and a table can’t mix the two",
    }
  }
}

// A cell that can't be read, and has no percent sign, was likely meant to be like the others.
fn meant_notation(typed: Sheet, text: Str) -> Notation {
  if text.has('%') { return :percentage }
  notations_in(typed).first() else :count
}

fn read_cell(typed: Sheet, text: Str, name: Str) -> Cents {
  if typed.amount(text) is some(cents) { return cents }
  if text.is_blank() { fail Unreadable { reason: "needs its {name}" } }
  fail Unreadable {
    reason: "has “{text}” as its {name}, which should be an amount like 12,500.50, from 0 to 100 trillion",
  }
}

fn explain(found: Contradiction, typed: Sheet, table: [Published], total: Count) -> Problem {
  claim names(result, bands_at_fault(found))

  match found {
    :backwards(at) => problem([at], "{name(typed, table, at)} has to end above where it starts.")
    :too_little(at) => problem(
      [at],
      "{name(typed, table, at)} {earnings(typed, table[at], :down)}, which is too little for it.",
    )
    :too_much(at) => problem(
      [at],
      "{name(typed, table, at)} {earnings(typed, table[at], :up)}, which is too much for it.",
    )
    :clash(earlier, later) => {
      is_swapped = upper_limit(table, later) is some(under)
        and lower_limit(table, earlier) is some(from)
        and under <= from
      blame_both(
        typed,
        table,
        earlier,
        later,
        if is_swapped { "are out of order" } else { "overlap" },
      )
    }
    :no_cut_off(earlier, later) => {
      fault = "are out of order: {reach_text(typed, table, earlier)}, and {start_text(typed, table, later)}"
      blame_both(typed, table, earlier, later, fault)
    }
    :wrong_total => {
      counted = table.sum(row => row.households).with_commas()
      problem(
        [],
        "The bands’ households add up to {counted}, but the survey total is {total.with_commas()}.",
      )
    }
    :no_income => problem([], "No band has any income, so there are no shares to draw.")
  }
}

fn blame_both(typed: Sheet, table: [Published], earlier: Size, later: Size, fault: Str) -> Problem {
  claim names(result, [earlier, later])

  first = name(typed, table, earlier)
  message = "{first} and {name(typed, table, later)} {fault}."
  prove appears_at(message, " and Band {later + 1} ", first.size)
  problem([earlier, later], message)
}

fn name(typed: Sheet, table: [Published], at: Int) -> Text {
  (from, under) = (lower_limit(table, at), upper_limit(table, at))
  if from is none and under is none { return "Band {at + 1}" }
  "Band {at + 1} ({limits_text(typed, from, under, at + 1 == table.size, "unknown cut-off")})"
}

// These two say whether it's a band's limit or its income that leaves no room for a cut-off.
fn reach_text(typed: Sheet, table: [Published], at: Int) -> Text {
  end = lowest_end(table, at)
  if lower_limit(table, at) == end { return "the first starts at {typed.money(end)}" }
  "someone in the first earns at least {typed.money(end)}"
}

fn start_text(typed: Sheet, table: [Published], at: Int) -> Text {
  start = highest_start(table, at)
  if upper_limit(table, at) is some(under) and under - 1 == start {
    return "the second is under {typed.money(under)}"
  }

  "someone in the second earns at most {typed.money(start)}"
}

// The average is rounded away from the band, so that it never looks as if it were inside.
fn earnings(typed: Sheet, row: Published, rounding: Round) -> Text {
  average = i128(row.income).div_round(row.households, rounding)
    else return "has no households but an income of {typed.money(row.income)}"
  "has an average income of {typed.money(Int(average))}"
}

fn problem(take bands: List<Int>, message: Str) -> Problem { Problem { bands, message } }
