// Turns a sheet into a survey, or into sentences that say why it isn't one.
import ../rules/groups { Cents, Count }
import ../rules/survey { Contradiction, Published, Survey, contradictions }
import ./numbers { max_amount, read_count }
import ./sheet { Row, Sheet }

// `bands` has the positions of the bands that are at fault.
pub data Problem { bands: List<Int>, message: Text }

pub type Reading = accepted(Survey) | rejected(List<Problem>)

type Unreadable { reason: Text }

pub fn read(typed: Sheet) -> Reading {
  if typed.rows.is_empty() { return :rejected([problem([], "There are no bands yet.")]) }

  var table = List<Published>(), problems = List<Problem>()
  for at, row in typed.rows {
    table.push(read_row(typed, row)) catch e {
      problems.push(problem([at], "Band {at + 1} {e.reason}."))
    }
  }

  total = read_count(typed.total) else return :rejected(
    problems + [problem([], "The survey total needs a whole number of households.")]
  )

  if not problems.is_empty() { return :rejected(problems) }
  if Survey.of(table, total) is some(accepted) { return :accepted(accepted) }
  :rejected(contradictions(table, total).map(found => explain(found, typed, table, total)))
}

// Such as "FJ$10,000 to under FJ$20,000".
pub fn limits_text(typed: Sheet, at: Int) -> Text {
  row = read_row(typed, typed.rows[at]) catch _ { return "" }
  under = row.under else return "{typed.money(row.from)} and over"
  "{typed.money(row.from)} to under {typed.money(under)}"
}

fn read_row(typed: Sheet, row: Row) -> Published {
  from = read_cell(typed, row.from, "lower limit")
  under = if row.under.is_blank() { none } else { some(read_cell(typed, row.under, "upper limit")) }
  households = read_count(row.households)
    else fail Unreadable { reason: "needs a whole number of households" }
  amount = read_cell(typed, row.income, "income")
  income = i128(amount) * if row.is_average { households } else { 1 }
  if income / 100 > max_amount {
    fail Unreadable { reason: "has an income of over 100 trillion" }
  }

  Published { from, under, households, income: Int(income) }
}

fn read_cell(typed: Sheet, text: Str, name: Str) -> Cents {
  if text.is_blank() { fail Unreadable { reason: "needs its {name}" } }
  typed.amount(text) else fail Unreadable {
    reason: "has “{text}” as its {name}, which should be an amount like 12,500.50, from 0 to 100 trillion",
  }
}

fn explain(found: Contradiction, typed: Sheet, table: [Published], total: Count) -> Problem {
  match found {
    :backwards(at) => problem([at], "{name(typed, at)} has to end above where it starts.")
    :too_little(at) => problem(
      [at],
      "{name(typed, at)} {earnings(typed, table[at], :down)}, which is too little for it.",
    )
    :too_much(at) => problem(
      [at],
      "{name(typed, at)} {earnings(typed, table[at], :up)}, which is too much for it.",
    )
    :clash(earlier, later) => {
      is_swapped = table[later].ends_by(table[earlier].from)
      fault = if is_swapped { "are out of order" } else { "overlap" }
      problem([earlier, later], "{name(typed, earlier)} and {name(typed, later)} {fault}.")
    }
    :wrong_total => {
      counted = table.sum(row => row.households).with_commas()
      problem(
        [],
        "The bands’ households add up to {counted}, but the survey total is {total.with_commas()}.",
      )
    }
    :no_income => problem([], "No band has any income, so there are no shares to draw.")
  }
}

fn name(typed: Sheet, at: Int) -> Text { "Band {at + 1} ({limits_text(typed, at)})" }

// The average is rounded away from the band, so that it never looks as if it were inside.
fn earnings(typed: Sheet, row: Published, rounding: Round) -> Text {
  average = i128(row.income).div_round(row.households, rounding)
    else return "has no households but an income of {typed.money(row.income)}"
  "has an average income of {typed.money(Int(average))}"
}

fn problem(take bands: List<Int>, message: Str) -> Problem { Problem { bands, message } }
