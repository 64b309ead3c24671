test "a total or an average that can't be worked out is left blank" {
  nobody = Row { households: "0", income: "50" }
  huge = Row { households: "10,000,000,000", income: "100,000,000,000,000", is_average: true }
  expect cell_text(Sheet {}, nobody, 0, :average) == ""
  expect cell_text(Sheet {}, huge, 10_000_000_000, :total) == ""
}
