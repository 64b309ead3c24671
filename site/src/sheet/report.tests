import ./reading { read }
import ./sheet { Row }

fn curve_of(typed: Sheet) -> Curve {
  :accepted(survey) = read(typed) else panic("this table should be accepted")
  Curve.shaped(survey, typed.rows.map(row => row.shape))
}

test "equal households hold equal shares, however few cents they have" {
  typed = Sheet { total: "1", rows: [Row { from: "0", households: "1", income: "0.07" }] }
  shares = measures(typed, curve_of(typed))[1..].map(it => "{it.lowest} {it.estimate} {it.highest}")
  expect shares == ["20.0% 20.0% 20.0%", "40.0% 40.0% 40.0%", "10.0% 10.0% 10.0%"]
}
