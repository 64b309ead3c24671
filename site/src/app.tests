import test_tabs { css, open_tab }
import ./helpers/downloads { band_totals }
import ./helpers/page {
  counts, download, enter, gini, grab_close_up, open_averages, open_totals, poor, pull_close_up,
  survey_total,
}
import ./helpers/quintiles {
  assumed, open_quintiles_in_counts, open_quintiles_in_percentages, pull_first,
}

with test_tabs

test "the page fits a phone" {
  tab = open_tab("/")
  tab.resize(360, 740)
  expect not tab.overflows_horizontally(css("html"))
}

test "a hundred bands at the largest sizes can be dragged" {
  set_time_limit(120s)
  lines = List.filled_by(
    100,
    at => "{at * 10_000},{(at + 1) * 10_000},100000000,{(2 * at + 1) * 500_000_000_000}",
  )
  tab = open_totals(lines.join("\n"), "10,000,000,000", poverty_line: "502,500")
  expect tab.is_disabled("Add a band")

  // These incomes are uniform, so the index is a third.
  expect gini(tab) == ["0.3333", "0.3333", "0.3333"] and poor(tab)[0] == "5,025,000,000"
  grab_close_up(tab)
  for y in reverse 0..10 { pull_close_up(tab, 10.0 * F64(y) + 1.0) }
  expect poor(tab)[0] == "5,000,000,000"
}

test "a hundred bands with no limits can be dragged, and reach their highest Gini" {
  set_time_limit(120s)
  lines = List.filled_by(100, at => "100000000,{(2 * at + 1) * 5000}")
  tab = open_averages(lines.join("\n"), "10,000,000,000")
  pull_first(tab, 2.0)
  tab.pointer_up()
  expect assumed(tab)[0] == "15,000" and tab.has_text(css(".summary"), "99 cut-offs were assumed")
  tab.click("Highest Gini")
  expect gini(tab)[0] == gini(tab)[2]
}

test "a hundred percentages share the largest total" {
  set_time_limit(120s)
  lines = List.filled_by(100, at => "0.99%,{(2 * at + 1) * 5000}")
  tab = open_averages(lines.join("\n"), "9,999,999,902")

  // The table only draws the rows that are in view, but the file has them all.
  expect counts(tab)[..3] == ["100,000,000", "100,000,000", "99,999,999"]
  expect band_totals(download(tab), 100).map(it => it.0)
    == List.filled(2, 100_000_000) + List.filled(98, 99_999_999)
  enter(tab, survey_total, "10,000,000,000")
  expect counts(tab)[2] == "100,000,000" and gini(tab)[1] == "0.3333"
}

test "random use never breaks the page" {
  set_time_limit(120s)
  open_tab("/").run_random_steps(80)
}

test "random use never breaks a table with no cut-offs" {
  set_time_limit(120s)
  open_quintiles_in_counts().run_random_steps(60)
}

test "random use never breaks a table of percentages" {
  set_time_limit(120s)
  open_quintiles_in_percentages().run_random_steps(40)
}
