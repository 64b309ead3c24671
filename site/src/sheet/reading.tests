import ./examples

fn complaints(change: fn(edit Sheet)) -> List<Text> {
  var typed = examples.five_bands()
  change(edit typed)
  :rejected(problems) = read(typed) else return []
  problems.map(it => it.message)
}

const second = "Band 2 (FJ$10,000 to under FJ$20,000)"

expect complaints((edit it) => it.rows[0].from = " FJ$0.00") == []
expect complaints((edit it) => it.rows.clear()) == ["There are no bands yet."]

expect complaints((edit it) => it.rows[2].households = "58,100.5")
  == ["Band 3 needs a whole number of households."]

expect complaints((edit it) => it.rows[4].income = " ") == ["Band 5 needs its income."]

expect complaints((edit it) => it.total = "")
  == ["The survey total needs a whole number of households."]

expect complaints((edit it) => it.total = "200,001")
  == ["The bands’ households add up to 200,000, but the survey total is 200,001."]

expect complaints((edit it) => it.rows[0].under = "12,000")
  == ["Band 1 (FJ$0 to under FJ$12,000) and {second} overlap."]

expect complaints((edit it) => it.rows.swap(0, 1)) == [
  "Band 1 (FJ$10,000 to under FJ$20,000) and Band 2 (FJ$0 to under FJ$10,000) are out of order.",
]

expect complaints((edit it) => it.rows[1].income = "661,999,999.99")
  == ["{second} has an average income of FJ$9,999.99, which is too little for it."]

expect complaints((edit it) => it.rows[1].income = "1,324,000,000")
  == ["{second} has an average income of FJ$20,000, which is too much for it."]

expect complaints((edit it) => it.rows[1].households = "0")[0]
  == "{second} has no households but an income of FJ$979,760,000, which is too much for it."

test "an average is multiplied by the band's households" {
  var typed = examples.five_bands()
  typed.rows[0] = Row { ..typed.rows[0], income: "6,600", is_average: true }
  expect read(typed) == read(examples.five_bands())

  typed.rows[0].income = "100,000,000,000,000"
  expect read(typed) == :rejected([problem([0], "Band 1 has an income of over 100 trillion.")])
}
