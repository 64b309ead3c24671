data Figures { from: u32, under: u32?, households: u16?, income: u32 }
type Bands = List<Figures> where 1 <= it.size <= 4

const headings: List<List<Text>> = [
  [],
  ["From", "Under", "Homes 2026", "Income 2026"],
  ["From (2026 FJ$)", "", "Homes, all", "Income (FJ$; yearly)"],
]

fn written(band: Figures, currency: Str) -> Row {
  Row {
    from: "{currency}{Int(band.from).with_commas()}",
    under: band.under.map(it => "{currency}{Int(it).with_commas()}") else "",
    households: band.households.map(it => Int(it).with_commas()) else "n/a",
    income: "{currency}{Int(band.income).with_commas()}",
  }
}

fn file_of(lines: [List<Text>], separator: Str, quotes_all: Bool) -> Text {
  var file = ""
  for cells in lines {
    quoted = cells.map(it => if quotes_all or it.has(separator[0]) { "\"{it}\"" } else { "{it}" })
    file.add("{quoted.join(separator)}\n")
  }

  file
}

test "every band comes through, cell for cell, however its table is written" (
  bands: Bands,
  quotes_all: Bool,
) {
  for currency in ["", "$", "Vatu "] {
    rows = bands.map(band => written(band, currency))
    for heading in headings {
      var lines: List<List<Text>> = [heading]
      for it in rows { lines.push([it.from, it.under, it.households, it.income]) }
      for separator in ["\t", ";", "; ", ",", ", "] {
        expect rows_from(file_of(lines, separator, quotes_all), false) == rows
      }
    }
  }
}

test "a title over the bands is skipped, even if it ends in a year" {
  title = each("Fiji 2026\t\t\t", "Fiji, all homes, 2026")
  expect rows_from("{title}\n0\t1,000\t3\t1,500", false) == two_bands[..1]
}

test "bands with no limits come through, from two columns or from four" (
  bands: Bands,
  quotes_all: Bool,
) {
  for currency in ["", "$", "Vatu "] {
    rows = bands.map(band => Row { ..written(band, currency), from: "", under: "" })
      + [Row { households: "7", income: "7" }]
    for (before, after) in [(0, 0), (0, 1), (0, 2), (2, 0)] {
      var pairs: List<List<Text>> = [["Homes", "Income (2026 FJ$)"]]
      for it in rows { pairs.push([it.households, it.income]) }
      lines = pairs.map(pair => List<Text>.filled(before, "") + pair + List<Text>.filled(after, ""))
      for separator in ["\t", ";", ", "] {
        for first in [0, 1] {
          expect rows_from(file_of(lines[first..], separator, quotes_all), false) == rows
        }
      }
    }
  }
}

test "two columns and four aren't mixed, since a short line may have lost its figures" {
  expect rows_from("0,10,3,15\n10,20", false) fails Refusal {
    reason: "Band 2 has 2 columns, and needs 4.",
  }

  expect rows_from("3,15\n10,20,2,30", false) fails Refusal {
    reason: "Band 2 has 4 columns, and needs 2.",
  }
}

test "a heading over bands with limits needn't name those" {
  expect rows_from("\t\tHomes\tIncome 2026\n0\t1,000\t3\t1,500", false) == two_bands[..1]
}

test "percentages come through as they're printed, with or without a heading" {
  rows = [Row { households: "30.5 %", income: "500" }, Row { households: "69.5%", income: "3000" }]
  limits = List<Text>.filled(each(0, 2), "")
  var lines = rows.map(row => limits + [row.households, row.income])
  heading = each("", "% of households", "Households (%)", "Households, %")
  if not heading.is_empty() { lines.insert(0, limits + [heading, "Average income"]) }
  for separator in ["\t", ";", ","] {
    expect rows_from(file_of(lines, separator, false), false) == rows
  }
}

test "a first band isn't taken for a heading, even if it's so small that the sum wouldn't miss it" {
  limits = each("", ",,")
  expect rows_from("{limits}{each("<1%", "<1 %")},n/a\n{limits}99.5%,900", false).size == 2
}
