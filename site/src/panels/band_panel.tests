import test_tabs { css, open_tab }
import ../helpers/page { enter, gini, grab_close_up, number, points, poor }

with test_tabs

test "the close-up starts at the poverty line's band, and steps through the others" {
  tab = open_tab("/")
  expect tab.texts(css("#band h2")) == ["Band 2 FJ$10,000 to under FJ$20,000"]
  expect tab.texts(css("#band .edge")) == ["15.2%", "48.3%", "FJ$10,000", "FJ$20,000"]
  expect tab.is_visible(
    "From 0 to 57,373 of its 66,200 households could be under the poverty line."
  )
  tab.click("Poorer band")
  expect tab.is_disabled("Poorer band") and tab.has_text(css("#band"), "All of this band is poor")
  for _ in 0..4 { tab.click("Richer band") }
  expect tab.is_disabled("Richer band")
    and tab.has_text(css("#band"), "Nobody in this band is poor")
  expect tab.texts(css("#band .edge")) == ["93.6%", "100.0%", "FJ$60,000", "FJ$212,000+"]
}

test "the whole curve reaches each end of the range" {
  tab = open_tab("/")
  for (button, index) in [
    ("Lowest Gini", "0.3821"), ("Highest Gini", "0.4170"), ("All smooth", "0.4043"),
  ] {
    tab.click(button)
    expect gini(tab) == [index, "0.3821", "0.4170"]
    expect tab.attribute(button, "aria-pressed") == "true"
  }
}

test "the drawings show the households that are counted as poor" {
  tab = open_tab("/")
  tab.click("Split")
  expect poor(tab)[0] == "64,824"
  expect number(tab, "#lorenz .poor", "width").is_near(500.0 * 0.32412, 0.01)
  expect points(tab, "#incomes .poor").last() == (340.8, 133.0)  // That's 52% of the way along.
  expect number(tab, ".poverty-line", "y1").is_near(128.0 - 104.0 * 0.4, 0.01)

  // Everyone then earns FJ$14,800, which is 48% of the way up.
  tab.click("Even")
  expect points(tab, ".earners") == [(86.0, 133.0), (86.0, 78.08), (576.0, 78.08), (576.0, 133.0)]
}

test "the close-up's room has its corner where a drag splits the band" {
  tab = open_tab("/")
  expect points(tab, "#close-up .room").has((340.8, 168.0))
  grab_close_up(tab)
  tab.point_at(css("#close-up"), 341.0, 175.0)
  tab.pointer_up()
  expect gini(tab)[0] == "0.4076" and tab.attribute("Split", "aria-pressed") == "true"
}

test "the close-up gives way when its own band can't be read, and then comes back" {
  tab = open_tab("/")
  enter(tab, "At least, band 2", "lots")
  expect tab.count(css("#band")) == 0
  tab.click("Undo")
  expect tab.texts(css("#band h2")) == ["Band 2 FJ$10,000 to under FJ$20,000"]
}
