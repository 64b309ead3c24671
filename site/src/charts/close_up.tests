import test_tabs { css, open_tab }
import ../helpers/page { gini, grab_close_up, points }
import ../helpers/quintiles { open_quintiles_in_counts }

with test_tabs

test "the close-up's room has its corner where a drag splits the band" {
  tab = open_tab("/")
  expect points(tab, "#close-up .room").has((340.8, 168.0))
  grab_close_up(tab)
  tab.point_at(css("#close-up"), 341.0, 175.0)
  tab.pointer_up()
  expect gini(tab)[0] == "0.4076" and tab.attribute("Split", "aria-pressed") == "true"
}

test "the shaded room and the band's own range don't follow the cut-offs" {
  tab = open_quintiles_in_counts()
  rooms = ["#close-up .room", "#lorenz [data-band='2'] .room"]
  (before, lowest) = (rooms.map(it => points(tab, it)), points(tab, "#close-up .assumed"))
  tab.click("Highest Gini")
  tab.press_in(css(`#lorenz [aria-label="Curve in band 2"]`), "end")
  expect rooms.map(it => points(tab, it)) == before and points(tab, "#close-up .assumed") != lowest
  expect tab.is_visible(
    "From 0 to 24,761 of its 40,000 households could be under the poverty line."
  )
}
