import ../helpers/sheets { without_limits }
import ./cells { Column, write }
import ./examples

fn complaints(change: fn(edit Sheet)) -> List<Text> {
  var typed = examples.five_bands()
  change(edit typed)
  :rejected(problems) = read(typed) else return []
  problems.map(it => it.message)
}

const second = "Band 2 (FJ$10,000 to under FJ$20,000)"

expect complaints((edit it) => it.rows[0].from = " FJ$0.00") == []
expect complaints((edit it) => it.rows.clear()) == ["There are no bands yet."]

expect complaints((edit it) => it.rows[2].households = "58,100.5")
  == ["Band 3 needs a whole number of households, from 0 to 10 billion."]

expect complaints((edit it) => it.rows[4].income = " ") == ["Band 5 needs its income."]

expect complaints((edit it) => it.total = "")
  == ["The survey total needs a whole number of households, from 0 to 10 billion."]

expect complaints((edit it) => it.total = "200,001")
  == ["The bands’ households add up to 200,000, but the survey total is 200,001."]

expect complaints((edit it) => it.rows[0].under = "12,000")
  == ["Band 1 (FJ$0 to under FJ$12,000) and {second} overlap."]

expect complaints((edit it) => it.rows.swap(0, 1)) == [
  "Band 1 (FJ$10,000 to under FJ$20,000) and Band 2 (FJ$0 to under FJ$10,000) are out of order.",
]

expect complaints((edit it) => it.rows[1].income = "661,999,999.99")
  == ["{second} has an average income of FJ$9,999.99, which is too little for it."]

expect complaints((edit it) => it.rows[1].income = "1,324,000,000")
  == ["{second} has an average income of FJ$20,000, which is too much for it."]

expect complaints((edit it) => it.rows[1].households = "0")[0]
  == "{second} has no households but an income of FJ$979,760,000, which is too much for it."

test "an average is multiplied by the band's households" {
  var typed = examples.five_bands()
  typed.rows[0] = Row { ..typed.rows[0], income: "6,600", is_average: true }
  expect read(typed) == read(examples.five_bands())

  typed.rows[0].income = "100,000,000,000,000"
  expect read(typed)
    == :rejected([Problem { bands: [0], message: "Band 1 has an income of over 100 trillion." }])
}

test "a band with backwards limits is named and marked, whichever band it is" {
  at = each(0..3)
  var rows = List.filled_by(3, band => Row {
    from: "{band * 10}",
    under: "{band * 10 + 10}",
    households: "1",
    income: "{band * 10 + 5}",
  })

  rows[at] = Row { from: "{at * 10}", under: "{at * 10}", households: "0", income: "0" }
  message = "Band {at + 1} (FJ${at * 10} to under FJ${at * 10}) has to end above where it starts."
  expect read(Sheet { total: "2", rows }) == :rejected([Problem { bands: [at], message }])
}

test "a band that earns too little or too much is the only one marked" {
  var typed = examples.five_bands()
  at = each(1..4)
  typed.rows[at].income = each("1", "9,000,000,000")
  expect read(typed) is :rejected([only]) and only.bands == [at]
}

test "every band that can't be read is named, beside a total that can't be" {
  var typed = Sheet { ..examples.five_bands(), total: "all" }
  typed.rows[1].from = "-5"
  typed.rows[2].under = "lots"
  typed.rows[4].income = ""
  advice = "which should be an amount like 12,500.50, from 0 to 100 trillion."
  expect read(typed) == :rejected([
    Problem { bands: [1], message: "Band 2 has “-5” as its lower limit, {advice}" },
    Problem { bands: [2], message: "Band 3 has “lots” as its upper limit, {advice}" },
    Problem { bands: [4], message: "Band 5 needs its income." },
    Problem {
      bands: [],
      message: "The survey total needs a whole number of households, from 0 to 10 billion.",
    },
  ])
}

test "a table with no income is rejected, and no band is blamed" {
  typed = Sheet { total: "3", rows: [Row { from: "0", under: "10", households: "3", income: "0" }] }
  message = "No band has any income, so there are no shares to draw."
  expect read(typed) == :rejected([Problem { bands: [], message }])
}

test "10 billion households are accepted, and one more is refused even if each band has fewer" {
  poorer = Row { from: "0", under: "10", households: "9,999,999,999", income: "0" }
  richer = Row { from: "10", households: "1", income: "20" }
  var typed = Sheet { total: "10,000,000,000", rows: [poorer, richer] }
  expect read(typed) is :accepted(largest) and largest.households == 10_000_000_000

  typed.total = "10,000,000,001"
  typed.rows[1].households = "2"
  expect read(typed) == :rejected([
    Problem {
      bands: [],
      message: "The survey total needs a whole number of households, from 0 to 10 billion.",
    },
  ])
}

test "an average may come to 100 trillion, and not a cent more" {
  only = Row { from: "0", households: "2", income: "50,000,000,000,000", is_average: true }
  var typed = Sheet { total: "2", rows: [only] }
  expect read(typed) is :accepted(largest) and largest.income == 10_000_000_000_000_000

  typed.rows[0].income = "50,000,000,000,000.01"
  expect read(typed)
    == :rejected([Problem { bands: [0], message: "Band 1 has an income of over 100 trillion." }])
}

test "a count that's whole, but too large, is told the limit" {
  expect complaints((edit it) => it.total = "10,000,000,001")[0].contains("10 billion")
}

test "any cell that's too large is told its limit" {
  column = Column.all[each(0..Column.all.size)]
  limit = if column == :households { "10 billion" } else { "100 trillion" }
  too_large = "9".repeat(each(15, 30))
  expect complaints((edit it) => write(edit it, :cell(1, column), too_large))[0].contains(limit)
}

test "clearing one side of every limit changes nothing" {
  var typed = examples.five_bands()
  column = each(Column.from, :under)
  for at in 0..typed.rows.size { write(edit typed, :cell(at, column), " ") }
  expect read(typed) == read(examples.five_bands())
}

test "two bands with the same average are rejected only if it isn't whole cents" {
  expect read(without_limits("5", [("2", "200"), ("3", "300")])) is :accepted(_)

  message = "Band 1 (FJ$0 to an unknown cut-off) and Band 2 are out of order: "
    + "someone in the first earns at least FJ$0.02, and someone in the second earns at most FJ$0.01."
  expect read(without_limits("4", [("2", "0.03"), ("2", "0.03")]))
    == :rejected([Problem { bands: [0, 1], message }])
}

test "bands that contradict each other across an empty band are named, and it isn't" {
  typed = without_limits("4", [("2", "600"), ("0", "0"), ("2", "400")])
  message = "Band 1 (FJ$0 to an unknown cut-off) and Band 3 are out of order: "
    + "someone in the first earns at least FJ$300, and someone in the second earns at most FJ$200."
  expect read(typed) == :rejected([Problem { bands: [0, 2], message }])
}

test "limits that are backwards across an unknown cut-off are named" {
  var typed = without_limits("1", [("0", "0"), ("0", "0"), ("1", "900")])
  typed.rows[0].from = "500"
  typed.rows[2].from = "500"
  message = "Band 1 (FJ$500 to an unknown cut-off) and Band 2 (an unknown cut-off to under FJ$500) "
    + "are out of order: the first starts at FJ$500, and the second is under FJ$500."
  expect read(typed) == :rejected([Problem { bands: [0, 1], message }])
}
