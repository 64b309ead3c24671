// Reading a sheet whose households are percentages.
import json
import ../helpers/sheets { curve_of }
import ./examples
import ./numbers { percent_from_basis_points }
import ./reading { read }
import ./rejections { Problem }
import ./report { csv_text }
import ./sheet { Row }

// The five bands, with these as their households.
fn five_with(households: [Str]) -> Sheet {
  var typed = examples.five_bands()
  for at, text in households { typed.rows[at].households = text }
  typed
}

fn printed() -> Sheet { five_with(["15.2%", "33.1%", "29.05%", "16.25%", "6.4%"]) }

fn problems_of(typed: Sheet) -> List<Problem> {
  if read(typed) is :rejected(problems) { problems } else { [] }
}

fn marked(typed: Sheet) -> List<Int> { problems_of(typed).flat_map(it => it.bands) }

fn sum_problem(sum: Str) -> Problem {
  message = "The bands’ percentages add up to {sum}, but have to add up to between 99% and 101%."
  Problem { bands: [], message }
}

const needs_percentage =
  "needs a percentage of households like 15.2%, from 0 to 100, with up to two decimal places."

expect read(printed()) == read(examples.five_bands())

test "percentages may add up to 99 or 101, and are shares of their own sum" {
  (last, counts) = each(
    ("5.4%", [30_707, 66_869, 58_687, 32_828, 10_909]),
    ("7.4%", [30_099, 65_545, 57_525, 32_178, 14_653]),
  )
  var typed = printed()
  typed.rows[4].households = last
  expect read(typed) is :accepted(survey) and survey.bands.map(it => Int(it.households)) == counts
}

test "any other sum is given, and marks no band, though its shares wouldn't fit the incomes" {
  (last, sum) = each(("5.39%", "98.99%"), ("7.41%", "101.01%"), ("64%", "157.6%"), ("0%", "93.6%"))
  var typed = printed()
  typed.rows[4].households = last
  expect problems_of(typed) == [sum_problem(sum)] and counts_of(typed).all(it => it is none)
}

expect problems_of(five_with(["0%"; 5])) == [sum_problem("0%")]

test "a wrong sum hides neither bands that overlap nor one that can't be read" {
  var typed = printed()
  typed.rows[4].households = "4.4%"
  typed.rows[1].under = "25,000"
  expect marked(typed) == [1, 2] and problems_of(typed)[1..] == [sum_problem("98%")]
  typed.rows[3].income = ""
  expect problems_of(typed)
    == [Problem { bands: [3], message: "Band 4 needs its income." }, sum_problem("98%")]
}

test "a mix names each band that isn't written as Band 1 is, even if that's all the others" {
  expect marked(five_with(["15.2%", "33.1%", "58,100", "16.25%", "0"])) == [2, 4]
  expect marked(five_with(["15.2%"])) == [1, 2, 3, 4]
  message =
    "Band 2 has a percentage of households, but Band 1 has a count, and a table can’t mix the two."
  expect problems_of(five_with(["30,400", "33.1%"])) == [Problem { bands: [1], message }]
}

test "a mix is named beside a band that can't be read" {
  expect marked(five_with(["15.2%", "%", "58,100", "16.25%", "6.4%"])) == [1, 2]
}

test "among percentages, a cell that can't be read is the only one named, even in Band 1" {
  at = each(0, 3)
  var typed = printed()
  typed.rows[at].households = each("", "15.2", "133%", "n/a")
  expect problems_of(typed)
    == [Problem { bands: [at], message: "Band {at + 1} {needs_percentage}" }]
}

test "among counts, so is a percentage that can't be read" {
  expect problems_of(five_with(["133%"]))
    == [Problem { bands: [0], message: "Band 1 {needs_percentage}" }]
}

test "a survey total that can't be read marks no band" {
  message = "The survey total needs a whole number of households, from 0 to 10 billion."
  expect problems_of(Sheet { ..printed(), total: each("", "100%") })
    == [Problem { bands: [], message }]
}

test "the limit on a band's income goes by its count" {
  only = Row { households: "100%", income: "50,000,000,000,000", is_average: true }
  expect marked(Sheet { total: "2", rows: [only] }) == []
  expect marked(Sheet { total: "3", rows: [only] }) == [0]
}

data Figures { weight: u8, is_average: Bool, has_limit: Bool }
type Bands = List<Figures> where 1 <= it.size <= 5
type Total = Int where 1 <= it <= 10_000_000_000

// Its percentages are rounded as a publisher would round them. Each band earns 100 more than the
// last.
fn published(bands: Bands, total: Total) -> Sheet {
  weights = bands.map(band => Int(band.weight) + 1)
  rows = List.filled_by(bands.size, at => {
    (band, average) = (bands[at], 100 * at + 50)
    tenths = (2000 * weights[at] / weights.sum() + 1) / 2
    Row {
      from: if band.has_limit { "{100 * at}" } else { "" },
      households: percent_from_basis_points(10 * tenths),
      income: "{if band.is_average { average } else { average * total * tenths / 1000 }}",
      is_average: band.is_average,
    }
  })

  Sheet { total: "{total}", poverty_line: "120", rows }
}

// The file, which holds the summary and every figure, or else the reasons for the rejection.
fn outcome(typed: Sheet) -> Text {
  if read(typed) is :rejected(problems) { return problems.map(it => it.message).join(" ") }
  csv_text(typed, curve_of(typed))
}

test "percentages give what their counts would, and the same counts once they're saved" (
  bands: Bands,
  total: Total,
) {
  set_time_limit(120s)
  typed = published(bands, total)
  counts = counts_of(typed).filter_map(it => it)
  expect counts.size == bands.size and counts.sum() == total

  var counted = copy typed
  for at, count in counts { counted.rows[at].households = count.with_commas() }
  expect outcome(typed) == outcome(counted)
  expect counts_of(json.decode<Sheet>(json.encode(typed))) == counts_of(typed)
}
