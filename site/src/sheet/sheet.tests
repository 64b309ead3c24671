test "the first band starts at nothing, and none is added after the hundredth" {
  var typed = Sheet {}
  for _ in 0..101 { typed.add_row() }
  expect typed.rows.size == 100 and typed.rows[0] == Row { from: "0" }
}
