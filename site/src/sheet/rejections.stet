// The sentences that say why a table is rejected. reading.stet decides which of them apply.
import ../rules/groups { Count }
import ../rules/survey {
  Contradiction, Published, highest_start, lower_limit, lowest_end, upper_limit,
}
import ./households { Notation, notations_in }
import ./limits { limits_text }
import ./numbers { percent_from_basis_points }
import ./sheet { Sheet }

// `bands` has the positions of the bands that are at fault.
pub data Problem { bands: List<Int>, message: Text }

// The problem marks just these bands, and its sentence calls them by their numbers.
pub spec fn names(it: Problem, bands: [Int]) -> Bool {
  it.bands == bands
    and (if bands.size > 0 { it.message.starts_with("Band {bands[0] + 1} ") })
    and (if bands.size > 1 { it.message.contains(" and Band {bands[1] + 1} ") })
}

pub spec fn bands_at_fault(found: Contradiction) -> [Int] {
  match found {
    :backwards(at) | :too_little(at) | :too_much(at) => [at]
    :clash(earlier, later) | :no_cut_off(earlier, later) => [earlier, later]
    :wrong_total | :no_income => []
  }
}

pub fn explain_no_bands() -> Problem { problem([], "There are no bands yet.") }

pub fn explain_total() -> Problem {
  problem([], "The survey total needs a whole number of households, from 0 to 10 billion.")
}

pub fn explain_sum(sum: Int) -> Problem {
  claim result.bands.is_empty() and result.message.contains(percent_from_basis_points(sum))

  allowed = "but have to add up to between 99% and 101%"
  problem([], "The bands’ percentages add up to {percent_from_basis_points(sum)}, {allowed}.")
}

// Why a band can't be read.
pub type Unreadable =
  | lower_limit
  | upper_limit
  | households
  | mix(own: Notation, first: Notation)
  | income
  | income_too_large

pub fn explain_unreadable(why: Unreadable, typed: Sheet, at: Size) -> Problem {
  claim names(result, [at])

  row = typed.rows[at]
  reason = match why {
    :lower_limit => not_an_amount(row.from, "lower limit")
    :upper_limit => not_an_amount(row.under, "upper limit")
    :households => "needs {advice_on(meant_notation(typed, row.households))}"
    :mix(own, first) =>
      "has a {own.name} of households, but Band 1 has a {first.name}, and a table can’t mix the two"
    :income if row.income.is_blank() => "needs its income"
    :income => not_an_amount(row.income, "income")
    :income_too_large => "has an income of over 100 trillion"
  }

  problem([at], "Band {at + 1} {reason}.")
}

fn not_an_amount(text: Str, noun: Str) -> Text {
  "has “{text}” as its {noun}, which should be an amount like 12,500.50, from 0 to 100 trillion"
}

table advice_on(notation: Notation) -> Str {
  :count      => "a whole number of households, from 0 to 10 billion"
  :percentage => "a percentage of households like 15.2%, from 0 to 100, with up to two decimal places"
}

// A cell that can't be read, and has no percent sign, was likely meant to be like the others.
fn meant_notation(typed: Sheet, text: Str) -> Notation {
  if text.has('%') { return :percentage }
  notations_in(typed).first() else :count
}

pub fn explain_contradiction(
  found: Contradiction,
  typed: Sheet,
  table: [Published],
  total: Count,
) -> Problem {
  claim names(result, bands_at_fault(found))

  match found {
    :backwards(at) => problem([at], "{name(typed, table, at)} has to end above where it starts.")
    :too_little(at) => problem(
      [at],
      "{name(typed, table, at)} {earnings(typed, table[at], :down)}, which is too little for it.",
    )
    :too_much(at) => problem(
      [at],
      "{name(typed, table, at)} {earnings(typed, table[at], :up)}, which is too much for it.",
    )
    :clash(earlier, later) => {
      is_swapped = upper_limit(table, later) is some(under)
        and lower_limit(table, earlier) is some(from)
        and under <= from
      blame_both(
        typed,
        table,
        earlier,
        later,
        if is_swapped { "are out of order" } else { "overlap" },
      )
    }
    :no_cut_off(earlier, later) => {
      fault = "are out of order: {reach_text(typed, table, earlier)}, and {start_text(typed, table, later)}"
      blame_both(typed, table, earlier, later, fault)
    }
    :wrong_total => {
      counted = table.sum(row => row.households).with_commas()
      problem(
        [],
        "The bands’ households add up to {counted}, but the survey total is {total.with_commas()}.",
      )
    }
    :no_income => problem([], "No band has any income, so there are no shares to draw.")
  }
}

fn blame_both(typed: Sheet, table: [Published], earlier: Size, later: Size, fault: Str) -> Problem {
  claim names(result, [earlier, later])

  first = name(typed, table, earlier)
  message = "{first} and {name(typed, table, later)} {fault}."
  prove appears_at(message, " and Band {later + 1} ", first.size)
  problem([earlier, later], message)
}

fn name(typed: Sheet, table: [Published], at: Int) -> Text {
  (from, under) = (lower_limit(table, at), upper_limit(table, at))
  if from is none and under is none { return "Band {at + 1}" }
  "Band {at + 1} ({limits_text(typed, from, under, at + 1 == table.size, "unknown cut-off")})"
}

// These two say whether it's a band's limit or its income that leaves no room for a cut-off.
fn reach_text(typed: Sheet, table: [Published], at: Int) -> Text {
  end = lowest_end(table, at)
  if lower_limit(table, at) == end { return "the first starts at {typed.money(end)}" }
  "someone in the first earns at least {typed.money(end)}"
}

fn start_text(typed: Sheet, table: [Published], at: Int) -> Text {
  start = highest_start(table, at)
  if upper_limit(table, at) is some(under) and under - 1 == start {
    return "the second is under {typed.money(under)}"
  }

  "someone in the second earns at most {typed.money(start)}"
}

// The average is rounded away from the band, so that it never looks as if it were inside.
fn earnings(typed: Sheet, row: Published, rounding: Round) -> Text {
  average = i128(row.income).div_round(row.households, rounding)
    else return "has no households but an income of {typed.money(row.income)}"
  "has an average income of {typed.money(Int(average))}"
}

fn problem(take bands: List<Int>, message: Str) -> Problem { Problem { bands, message } }
