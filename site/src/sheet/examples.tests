import ./cells { write }

test "reshaping an example doesn't make its figures her own, and typing one does" {
  var typed = village()
  typed.rows[1].shape = :split
  expect not has_own_figures(typed)
  write(edit typed, :cell(1, :total), "2,101")
  expect has_own_figures(typed)
}

test "nor does moving an example's cut-off make its figures her own" {
  var typed = deciles()
  typed.rows[1].cut_off = :moved(11_000_00)
  expect not has_own_figures(typed)
}
