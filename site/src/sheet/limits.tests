import ../helpers/sheets { curve_of }
import ./sheet { Row }

// Three bands with gaps between them. The middle one has this many households.
fn limits_of(limits: [(Str, Str)], middle: Int) -> List<Text> {
  rows = List.filled_by(3, at => Row {
    from: limits[at].0,
    under: limits[at].1,
    households: "{if at == 1 { middle } else { 1 }}",
    income: "{10 * at + 5}",
    is_average: true,
  })

  typed = Sheet { currency: "$", total: "{2 + middle}", rows }
  List.filled_by(3, at => accepted_limits_text(typed, curve_of(typed).survey, at))
}

test "a band has the limits that were typed, on whichever side of a cut-off that was" {
  middle = each(0, 1)
  expect limits_of([("1", "9"), ("11", "19"), ("21", "29")], middle)
    == ["$1 to under $9", "$11 to under $19", "$21 to under $29"]
  expect limits_of([("", "9"), ("", ""), ("21", "")], middle)
    == ["$0 to under $9", "$9 to under $21", "$21 and over"]
}

test "a cut-off that's blank on both sides is called assumed" {
  middle = each(0, 1)
  expect limits_of([("", ""), ("", ""), ("", "")], middle)
    == ["$0 to an assumed cut-off", "between assumed cut-offs", "an assumed cut-off and over"]
  expect limits_of([("", ""), ("", "19"), ("", "29")], middle)
    == ["$0 to an assumed cut-off", "an assumed cut-off to under $19", "$19 to under $29"]
}
