import ./examples

test "the first band starts at nothing, and none is added after the hundredth" {
  var typed = Sheet {}
  for _ in 0..101 { typed.add_row() }
  expect typed.rows.size == 100 and typed.rows[0] == Row { from: "0" }
}

test "bands are sorted by amount, with ties as they were and the unreadable last" {
  var typed = Sheet { rows: ["?", "1,000", "FJ$90", "", "90", "200"].map(from => Row { from }) }
  typed.sort_rows()
  expect typed.rows.map(row => row.from) == ["FJ$90", "90", "200", "1,000", "?", ""]
}

test "a total or an average that can't be worked out is left blank" {
  nobody = Row { households: "0", income: "50" }
  huge = Row { households: "10,000,000,000", income: "100,000,000,000,000", is_average: true }
  expect Sheet {}.cell_text(nobody, :average) == "" and Sheet {}.cell_text(huge, :total) == ""
}

test "reshaping an example doesn't make its figures her own, and typing one does" {
  var typed = examples.village()
  typed.rows[1].shape = :split
  expect not examples.has_own_figures(typed)
  typed.rows[1].set(:total, "2,101")
  expect examples.has_own_figures(typed)
}

test "nor does moving an example's cut-off make its figures her own" {
  var typed = examples.deciles()
  typed.rows[1].cut_off = :moved(11_000_00)
  expect not examples.has_own_figures(typed)
}
