import test_tabs { css, open_tab }
import ../helpers/page { gini, poor }

with test_tabs

test "the estimates stand beside their ranges" {
  tab = open_tab("/")

  // Gastwirth's formulas give 0.38205 and 0.41699, and a list of every household gives 0.40428.
  expect gini(tab) == ["0.4043", "0.3821", "0.4170"]

  // All 30,400 of band 1 are poor. So are 86 of band 2's 200 steps, and at most 52/60 of that band.
  expect poor(tab) == ["58,866", "30,400", "87,773"]
  expect tab.is_visible("29.4% under FJ$14,000")

  (track, marker) = (tab.bounding_box(css("#gini .track")), tab.bounding_box(css("#gini .marker")))
  expect ((marker.x + marker.width / 2.0 - track.x) / track.width).is_near(222.0 / 349.0, 0.01)
}
