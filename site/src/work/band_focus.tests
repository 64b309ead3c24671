import test_tabs { css }
import ../helpers/page { enter, open_totals, poverty_line_field, survey_total }

with test_tabs

test "the close-up moves to a band with households when its own band is removed" {
  tab = open_totals("0,10,2,9\n10,20,0,0\n20,30,2,45", "4")
  tab.click("Richer band")
  enter(tab, poverty_line_field, "1,000")
  tab.click("Remove band 3")
  enter(tab, survey_total, "2")
  expect tab.texts(css("#band h2")) == ["Band 1 FJ$0 to under FJ$10"]
}
