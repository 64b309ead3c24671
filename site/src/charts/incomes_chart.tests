import test_tabs { css, open_tab }
import ../helpers/page { number, points, poor }
import ../helpers/quintiles { open_quintiles_in_counts }

with test_tabs

test "the drawings show the households that are counted as poor" {
  tab = open_tab("/")
  tab.click("Split")
  expect poor(tab)[0] == "64,824"
  expect number(tab, "#lorenz .poor", "width").is_near(500.0 * 0.32412, 0.01)
  expect points(tab, "#incomes .poor").last() == (340.8, 133.0)  // That's 52% of the way along.
  expect number(tab, ".poverty-line", "y1").is_near(128.0 - 104.0 * 0.4, 0.01)

  // Everyone then earns FJ$14,800, which is 48% of the way up.
  tab.click("Even")
  expect points(tab, ".earners") == [(86.0, 133.0), (86.0, 78.08), (576.0, 78.08), (576.0, 133.0)]
}

test "the close-up marks its cut-offs as assumed" {
  tab = open_quintiles_in_counts()
  expect tab.texts(css("#band h2")) == ["Band 2 between assumed cut-offs"]
  expect tab.texts(css(".cut-off text")) == ["Assumed FJ$12,000", "Assumed FJ$21,000"]
  expect tab.texts(css("#incomes .edge")) == ["FJ$8,000", "FJ$24,500"]
  expect number(tab, ".cut-off:first-of-type .assumed", "y1")
    .is_near(128.0 - 104.0 * 4.0 / 16.5, 0.01)
}
