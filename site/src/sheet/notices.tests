// What the page says when rounded percentages are accepted, but aren't taken as they stand.
import json
import test_tabs { BrowserTab, css, open_tab }
import ../helpers/page {
  counts, download, enter, gini, open_averages, poverty_line_field, problems, survey_total,
  undo_button,
}
import ./sheet { Row }

with test_tabs

fn warnings(tab: BrowserTab) -> List<Text> { tab.texts(css(".details .alert")) }
fn notes(tab: BrowserTab) -> List<Text> { tab.texts(css("#bands .alert")) }

fn note_of(sum: Str) -> Text {
  "The percentages add up to {sum}, so they were scaled to 100%."
}

const band_3_is_left_out = "Band 3 is left out: its percentage gives no households, although its "
  + "average is above 0. The true Gini may be far outside the range."

test "a band whose percentage gives no households is named, unless its average is 0" {
  set_time_limit(120s)
  tab = open_averages("0,20000,60%,12000\n20000,500000,40%,40000\n500000,,0%,2000000", "200,000")
  expect gini(tab) == ["0.4079", "0.2897", "0.4963"]
  expect warnings(tab) == [band_3_is_left_out] and notes(tab) == []

  enter(tab, "Average income, band 3", "0")
  expect warnings(tab) == [] and gini(tab)[0] == "0.4079"
  tab.click("Undo")

  enter(tab, "Households, band 2", "39.6%")
  enter(tab, "Households, band 3", "0.4%")
  expect warnings(tab) == [] and gini(tab) == ["0.5558", "0.4681", "0.6213"]

  enter(tab, survey_total, "50")
  expect tab.texts(css("#bands .count")) == ["= 30", "= 20", "= 0"]
  expect warnings(tab) == [band_3_is_left_out]
}

test "once a small band is removed, a note gives the sum, and changes no result" {
  set_time_limit(120s)
  cells = "0,1000,30%,500\n1000,5000,69.2%,3000\n5000,9000,0.4%,7000\n9000,,0.4%,200000"
  tab = open_averages(cells, "200,000")
  expect gini(tab)[0] == "0.5440" and warnings(tab) == [] and notes(tab) == []

  tab.click("Remove band 4")
  expect gini(tab) == ["0.3885", "0.2396", "0.4629"] and notes(tab) == [note_of("99.6%")]
  expect problems(tab) == [] and tab.count(css(".badge.danger, .at-fault")) == 0
  (summary, file) = (tab.texts(css(".summary")), download(tab))

  for at, count in ["60,241", "138,956", "803"] { enter(tab, "Households, band {at + 1}", count) }
  expect notes(tab) == [] and tab.texts(css(".summary")) == summary and download(tab) == file
}

test "a rejected table gets no note of its sum, and Undo brings the note back" {
  tab = open_averages("0,1000,30%,500\n1000,5000,69.2%,3000\n5000,9000,0.4%,7000", "200,000")
  expect notes(tab) == [note_of("99.6%")]
  enter(tab, "Average income, band 1", "1,500")
  expect notes(tab) == []
    and problems(tab) == [
      "Band 1 (FJ$0 to under FJ$1,000) has an average income of FJ$1,500, which is too much for it.",
    ]
  tab.click(undo_button)
  expect notes(tab) == [note_of("99.6%")] and gini(tab) == ["0.3885", "0.2396", "0.4629"]
}

test "How it works says how much harm rounding can do" {
  tab = open_tab("/")
  expect tab.has_text(css(".method"), "far outside")
  expect tab.has_text(css(".method"), "get an honest table rejected")
}

// The page takes it for another tab's change, which is quicker than typing it.
fn show(tab: BrowserTab, typed: Sheet) { tab.store(:unsent, "sheet", json.encode(typed)) }

fn band(under: Str, basis_points: Int, average: Str) -> Row {
  Row {
    under,
    households: percent_from_basis_points(basis_points),
    income: average,
    is_average: true,
  }
}

fn named_bands(tab: BrowserTab) -> List<Int> {
  warnings(tab)
    .join("")
    .replace(",", "")
    .split_text("Band ")
    .list()[1..]
    .filter_map(rest => rest.cut(' ').0.to_int())
}

test "no income drops out unnamed, no sum is scaled unsaid, and counts get neither notice" {
  set_time_limit(120s)
  (sum, total) = each((99_00, 50), (100_00, 50), (100_00, 1000), (101_00, 1000))
  tab = open_tab("/")
  for (poor_share, poor_average) in [(0, "0"), (0, "0.01"), (40, "5")] {
    for (rich_share, rich_average) in [(0, "0"), (0, "900"), (40, "900")] {
      rest = sum - 50_00 - poor_share - rich_share
      var typed = Sheet {
        total: "{total}",
        rows: [
          band("10", poor_share, poor_average),
          band("50", 50_00, "30"),
          band("100", rest, "70"),
          band("", rich_share, rich_average),
        ],
      }

      show(tab, typed)
      shown = counts(tab)
      expect problems(tab) == [] and shown.size == 4
      expect named_bands(tab)
        == [1, 2, 3, 4].filter(it => shown[it - 1] == "0" and typed.rows[it - 1].income != "0")
      expect notes(tab)
        == if sum == 100_00 { [] } else { [note_of(percent_from_basis_points(sum))] }

      for at, count in shown { typed.rows[at].households = count }
      show(tab, typed)
      expect problems(tab) == [] and warnings(tab) == [] and notes(tab) == []
    }
  }
}

test "all 98 empty bands of a hundred are named, and a press after typing still lands" {
  set_time_limit(120s)
  shares = List<Text>.filled_by(100, at => if at == 0 or at == 50 { "49.5%" } else { "0%" })
  lines = List.filled_by(100, at => "{shares[at]},{100 * at + 50}")
  tab = open_averages(lines.join("\n"), "10,000,000,000", poverty_line: "10")
  expect named_bands(tab)
    == List.filled_by(100, at => Int(at + 1)).filter(it => it != 1 and it != 51)
  expect notes(tab) == [note_of("99%")]

  tab.type(poverty_line_field, "6,000")
  tab.click("Split")
  expect tab.has_text(css("#band h2"), "Band 1 ")
    and tab.attribute("Split", "aria-pressed") == "true"
  tab.resize(360, 740)
  expect tab.bounding_boxes(css(".alert")).all(box => box.x + box.width <= 360.0)
}
