import ./examples

test "bands are sorted by amount, with ties as they were and the unreadable last" {
  var typed = Sheet { rows: ["?", "1,000", "FJ$90", "-", "90", "200"].map(from => Row { from }) }
  sort_rows(edit typed)
  expect typed.rows.map(row => row.from) == ["FJ$90", "90", "200", "1,000", "?", "-"]
}

fn sorted(rows: [Row]) -> List<Row> {
  var typed = Sheet { rows }
  sort_rows(edit typed)
  typed.rows
}

test "if any lower limit is blank, bands are sorted by their exact averages" {
  rows = [
    Row { from: "900", households: "100", income: "500" },
    Row { from: "800", households: "2", income: "7", is_average: true },
    Row { households: "10,000,000,000", income: "70,000,000,000.01" },
    Row { from: "700", households: "9,999,999,999", income: "69,999,999,993.01" },
    Row { from: "0", households: "1", income: "?" },
  ]
  expect sorted(rows.reversed()) == rows
}

test "an empty band is sorted by its limit, and keeps its place if it has none" {
  (poorer, richer) = (Row { households: "1", income: "5" }, Row { households: "1", income: "20" })
  empty = Row { households: "0", income: "0" }
  expect sorted([richer, empty, poorer]) == [poorer, empty, richer]

  limited = each(Row { ..empty, from: "10" }, Row { ..empty, under: "20" })
  expect sorted([richer, poorer, limited]) == [poorer, limited, richer]
}

test "a moved cut-off starts afresh once the bands are reordered, or one beside it is removed" {
  var typed = examples.deciles()
  typed.rows[1].cut_off = :moved(11_000_00)
  expect sorted(typed.rows) == typed.rows
  expect sorted(typed.rows.reversed()) == examples.deciles().rows
  typed.remove_row(2)
  expect typed.rows[1].cut_off == :start
}

test "percentages are sorted by the averages that their counts give" {
  // The counts are 2, 0 and 1, so the averages are 50 and 60. The exact shares would give 62
  // and 43.
  poorer = Row { households: "54%", income: "100" }
  empty = Row { households: "0.1%", income: "0" }
  richer = Row { households: "45.9%", income: "60" }
  var typed = Sheet { total: "3", rows: [richer, empty, poorer] }
  sort_rows(edit typed)
  expect typed.rows == [poorer, empty, richer]
}

test "if a sort passes a tied household on, the bands end in order by their new counts" {
  rich = Row { households: "25%", income: "900" }
  tied = Row { households: "25%", income: "120" }
  whole = Row { households: "50%", income: "300" }

  // The counts start as 2, 1 and 3. Once `tied` has the household, its average falls under 100.
  var typed = Sheet { total: "6", rows: [rich, tied, whole] }
  sort_rows(edit typed)
  expect typed.rows == [tied, whole, rich] and counts_of(typed).filter_map(it => it) == [2, 3, 1]
}

test "one sort is enough, however ties and empty bands fall in a small table" {
  set_time_limit(120s)
  is_average = each(false, true)
  for total in 1..=8 {
    for order in 0..720 {
      var rows = List<Row>(), rest = order
      for (households, income) in [
        ("10%", "50"), ("10%", "70"), ("10%", "90"), ("10%", "110"), ("30%", "20"), ("30%", "80"),
      ] {
        places = rows.size + 1
        rows.insert(rest % places, Row { households, income, is_average })
        rest /= places
      }

      var typed = Sheet { total: "{total}", rows }
      sort_rows(edit typed)
      expect rows_by_average(typed) == typed.rows
    }
  }
}

test "however the households are written, a sort never disorders bands whose averages rise" {
  (is_average, total) = (each(false, true), each("100", ""))
  for written in 0..81 {
    rows = List.filled_by(4, at => Row {
      households: ["25", "25%", "40%"][written / 3.pow(at) % 3],
      income: "{1000 * 10.pow(at)}",
      is_average,
      cut_off: :moved(5),
    })

    var typed = Sheet { total, rows }
    sort_rows(edit typed)
    expect typed.rows == rows
  }
}

test "a mix is still sorted by its limits" {
  rows = [Row { from: "0", households: "10%" }, Row { from: "5", households: "10" }]
  expect sorted(rows.reversed()) == rows
}
