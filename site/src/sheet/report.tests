import ../helpers/downloads { band_totals, listed_in }
import ../helpers/sheets { curve_of, without_limits }
import ../rules/cut_offs { Placing }
import ../rules/shape { Pull, Shape }
import ./cells { write }
import ./examples
import ./sheet { Row }

fn digits_of(cell: Str) -> Int {
  cell.replace(".", "").replace("%", "").to_int() else panic("that isn't a figure")
}

test "equal households hold equal shares, however few cents they have" {
  typed = Sheet { total: "1", rows: [Row { from: "0", households: "1", income: "0.07" }] }
  shares = measures(typed, curve_of(typed))[1..].map(it => "{it.lowest} {it.estimate} {it.highest}")
  expect shares == ["20.0% 20.0% 20.0%", "40.0% 40.0% 40.0%", "10.0% 10.0% 10.0%"]
}

test "the file's households add up to each band's published figures, whatever the curve's shape" {
  var typed = examples.village()
  shape = each(Shape.smooth, :even, :split, :pulled(Pull { along: 3000, depth: 7000 }))
  for edit row in typed.rows { row.shape = shape }
  expect band_totals(csv_text(typed, curve_of(typed)), 3)
    == [(4, 360_00), (7, 2100_00), (3, 2700_00)]
}

test "the file starts with the title and the summary, and a title can't run as a formula" {
  typed = Sheet { ..examples.village(), title: "=1+1, or so" }
  shown = curve_of(typed)
  expect csv.rows(csv_text(typed, shown), ',')[..2]
    == [["Title", "'=1+1, or so"], ["Summary", summary(typed, shown)]]
}

fn ranges(typed: Sheet) -> List<Text> {
  measures(typed, curve_of(typed)).map(it => "{it.lowest} to {it.highest}")
}

test "with no limits, the five bands allow more" {
  var typed = examples.five_bands()
  for edit row in typed.rows { row = Row { ..row, from: "", under: "" } }
  found = ranges(typed)
  expect found[..2] == ["0.3821 to 0.4183", "16,069 to 92,294"] and found[4] == "13.7% to 17.3%"
}

test "a few households with no limits are counted whole" {
  typed = Sheet { ..without_limits("5", [("3", "300"), ("2", "800")]), poverty_line: "150" }
  expect ranges(typed)[..2] == ["0.3273 to 0.4727", "1 to 4"]
  expect ranges(without_limits("5", [("2", "200"), ("3", "300")]))[0] == "0.0000 to 0.0000"
}

test "the summary counts the assumed cut-offs, and the file lists them" {
  var typed = without_limits("6", [("2", "2,000"), ("2", "8,000"), ("2", "18,000")])
  typed.poverty_line = each("", "1,500")
  typed.rows[1].cut_off = :moved(5000_50)
  expect summary(typed, curve_of(typed))
    .ends_with(". For the estimates, 2 cut-offs were assumed. The ranges assume none.")
  expect csv.rows(csv_text(typed, curve_of(typed)), ',').filter(cells => cells.size == 2)[2..] == [
    ["Assumed cut-off", "Income"],
    ["Between bands 1 and 2", "2000"],
    ["Between bands 2 and 3", "5000.50"],
  ]

  write(edit typed, :cell(0, :under), "2,000")
  expect summary(typed, curve_of(typed)).contains(" 1 cut-off was assumed.")
  write(edit typed, :cell(2, :from), "6,000")
  expect not csv_text(typed, curve_of(typed)).contains("cut-off")
}

// 100 bands, 10 billion households, and close to 100 trillion in every band.
fn largest_table() -> Sheet {
  var rows = List.filled_by(100, at => Row {
    from: "{at * 1_000_000}",
    under: if at < 99 { "{(at + 1) * 1_000_000}" } else { "" },
    households: "{100_000_000_000_000 / (at * 1_000_000 + 400_000)}",
    income: "99,999,999,999,999.99",
  })

  richer = rows[1..].sum(row => digits_of(row.households))
  rows[0].households = "{10_000_000_000 - richer}"
  Sheet { total: "10,000,000,000", rows }
}

test "nothing overflows in the report of a table that's at every limit at once" {
  set_time_limit(120s)
  var typed = Sheet { ..largest_table(), poverty_line: each("500,000", "99,999,999,999,999") }
  shape = each(Shape.smooth, :even, :split, :pulled(Pull { along: 9999, depth: 5000 }))
  for edit row in typed.rows { row.shape = shape }
  expect band_totals(csv_text(typed, curve_of(typed)), 100)
    == typed.rows.map(row => (digits_of(row.households), 9_999_999_999_999_999))
}

test "nothing overflows in that table once its limits are left out" {
  set_time_limit(120s)
  var typed = Sheet { ..largest_table(), poverty_line: "500,000" }
  (shape, cut_off) = each(
    (Shape.smooth, Placing.start),
    (:split, :for_highest_gini),
    (:split, :moved(Int.max_value())),
  )
  for edit row in typed.rows { row = Row { ..row, from: "", under: "", shape, cut_off } }
  expect band_totals(csv_text(typed, curve_of(typed)), 100)
    == typed.rows.map(row => (digits_of(row.households), 9_999_999_999_999_999))
}

test "nothing overflows in the report of one band that's as wide as can be" (shape: Shape) {
  households = each("1", "3", "9999999999")
  income = each("0.01", "99999999999999.99")
  only = Row { from: "0", under: each("", "100,000,000,000,000"), households, income, shape }
  typed = Sheet { total: households, poverty_line: "99,999,999,999,999", rows: [only] }
  expect band_totals(csv_text(typed, curve_of(typed)), 1)
    == [(digits_of(households), digits_of(income))]
}

// The rest is a slow, plain model. It works on each household's income in cents, poorest first, and
// shares no code with the rules.
type Income = Int where 0 <= it <= 900
type Town = List<Income> where it.size <= 30

// There's a gap after the second band, and the last has no ceiling.
const limits = [(0, 150), (150, 301), (320, 500), (500, Int.max_value())]

fn decimal(units: Int, places: Int) -> Text {
  scale = 10.pow(places)
  "{units / scale}.{(units % scale).zero_pad(places)}"
}

fn nearest(part: Int, all: Int) -> Int { (2 * part + all) / (2 * all) }

fn tally(incomes: [Int]) -> List<(Int, Int)> {
  limits.map(((from, under)) => {
    inside = incomes.filter(income => from <= income < under)
    (Int(inside.size), inside.sum())
  })
}

// The measures in the report's order. Cutting each household in ten makes every tenth whole.
fn plain_measures(incomes: [Int], line: Int) -> List<Int> {
  (poor, all) = (incomes.count(income => income < line), incomes.sum())
  differences = incomes.sum(one => incomes.sum(other => (one - other).abs()))
  parts = incomes.flat_map(income => List.filled(10, income))
  [
    nearest(10_000 * differences, 2 * incomes.size * all),
    poor,
    nearest(1000 * poor, incomes.size),
    nearest(100 * parts[..2 * incomes.size].sum(), all),
    nearest(100 * parts[..4 * incomes.size].sum(), all),
    nearest(100 * parts[9 * incomes.size..].sum(), all),
  ]
}

test "a town's true figures are in the file's ranges, and its estimates are its own households'" (
  town: Town,
  shapes: [Shape; 4],
  line: Income,
) {
  actual = town.map(it => Int(it)).filter(it => not (301 <= it < 320)).sorted()
  if actual.sum() == 0 { return }

  published = tally(actual)
  rows = List.filled_by(4, at => Row {
    from: decimal(limits[at].0, 2),
    under: if at < 3 { decimal(limits[at].1, 2) } else { "" },
    households: "{published[at].0}",
    income: decimal(published[at].1, 2),
    shape: shapes[at],
  })

  typed = Sheet { total: "{actual.size}", poverty_line: decimal(line, 2), rows }
  file = csv_text(typed, curve_of(typed))
  expect band_totals(file, 4) == published

  listed = listed_in(file).flat_map(it => List.filled(it.households, it.earns))
  expect tally(listed) == published

  (truth, estimates) = (plain_measures(actual, line), plain_measures(listed, line))
  measured = csv.rows(file, ',').filter(cells => cells.size == 4)[1..]
  expect measured.map(cells => digits_of(cells[2])) == estimates
  for at, cells in measured {
    expect digits_of(cells[1]) <= truth[at] <= digits_of(cells[3])
  }
}

type Few = Int where 0 <= it <= 8

test "a town that's grouped by rank is in its ranges, which no assumed cut-off moves" (
  town: Town,
  bands: [(Few, Shape, Income?); 5],
  line: Income,
) {
  actual = town.map(it => Int(it)).sorted()
  if actual.sum() == 0 { return }

  var rows = List<Row>(), published = List<(Int, Int)>(), rank = 0
  for at, (size, shape, moved) in bands {
    own = actual[rank..if at == 4 { actual.size } else { min(rank + size, actual.size) }]
    rank += own.size
    published.push((own.size, own.sum()))
    cut_off = moved.map(it => Placing.moved(it)) else :start
    rows.push(Row { households: "{own.size}", income: decimal(own.sum(), 2), shape, cut_off })
  }

  typed = Sheet { total: "{actual.size}", poverty_line: decimal(line, 2), rows }
  file = csv_text(typed, curve_of(typed))
  expect band_totals(file, 5) == published
  expect ranges(typed) == ranges(typed.all_shaped(:split, [0, 1, 2, 3]))

  listed = listed_in(file).flat_map(it => List.filled(it.households, it.earns))
  (truth, estimates) = (plain_measures(actual, line), plain_measures(listed, line))
  measured = csv.rows(file, ',').filter(cells => cells.size == 4)[1..]
  expect measured.map(cells => digits_of(cells[2])) == estimates
  for at, cells in measured {
    expect digits_of(cells[1]) <= truth[at] <= digits_of(cells[3])
  }
}
