import test_tabs { css, open_tab }
import ../helpers/downloads { band_totals }
import ../helpers/page { enter, gini, grab_close_up, pick_example, poverty_line_field }

with test_tabs

// The shares were worked out separately, from lists of all 200,000 households.
test "each measure has its lowest, its estimate and its highest" {
  cells = open_tab("/").texts(css("#results tbody tr > *"))
  expect cells.chunks(4).list().map(row => row.join(" | ")) == [
    "Gini index | 0.3821 | 0.4043 | 0.4170",
    "Households in poverty | 30,400 | 58,866 | 87,773",
    "Poverty rate | 15.2% | 29.4% | 43.9%",
    "Income share, poorest 20% | 5.5% | 5.6% | 6.3%",
    "Income share, poorest 40% | 15.7% | 16.1% | 17.3%",
    "Income share, richest 10% | 29.1% | 30.5% | 31.1%",
  ]
}

test "the summary that's copied follows the curve" {
  tab = open_tab("/")
  tab.click("Split")
  tab.click("Copy summary")
  inequality = "For 200,000 households in 5 income bands, the Gini index is estimated at 0.4076. "
    + "The lowest that the bands allow is 0.3821, and the highest is 0.4170."
  poverty = "The number of households under FJ$14,000 is estimated at 64,824, "
    + "and lies between 30,400 and 87,773."
  expect tab.copied() == "{inequality} {poverty}"

  enter(tab, poverty_line_field, "")
  expect tab.texts(css(".summary")) == [inequality]
}

test "the file lists households that add up to the published totals" {
  tab = open_tab("/")
  pick_example(tab, "A village of 14 households")
  tab.click("Lowest Gini")
  tab.click("Download CSV")
  text = tab.downloads()[0].text()
  lines = text.lines()

  // A fifth is 2.8 households. They hold 2.8 × 90 of 5,160, and at least 0 + 60.02 + 0.8 × 149.99.
  expect lines.has(`"Income share, poorest 20%",3.5%,4.9%,4.9%`)
  expect lines[lines.size - 3..] == ["1,4,90,4,360", "2,7,300,11,2460", "3,3,900,14,5160"]
}

test "the file follows a drag, and still adds up to the published totals" {
  tab = open_tab("/")
  grab_close_up(tab)
  tab.point_at(css("#close-up"), 250.0, 50.0)
  tab.pointer_up()
  tab.click("Download CSV")
  (text, estimate) = (tab.downloads()[0].text(), gini(tab)[0])
  expect "0.3975" < estimate < "0.4043" and text.lines().has("Gini index,0.3821,{estimate},0.4170")
  expect band_totals(text, 5) == [
    (30_400, 200_640_000_00),
    (66_200, 979_760_000_00),
    (58_100, 1_528_030_000_00),
    (32_500, 1_452_750_000_00),
    (12_800, 1_254_400_000_00),
  ]
}

test "the file is marked as UTF-8, so that a spreadsheet shows its title and currency" {
  tab = open_tab("/")
  enter(tab, "Title", "Nadī’s homes, in €")
  tab.click("Download CSV")
  expect tab.downloads()[0].body.starts_with("\u{feff}Title,\"Nadī’s homes, in €\"")
}
