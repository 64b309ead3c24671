import test_tabs { BrowserTab, css, open_tab }
import ../helpers/page { gini, grab_close_up, number, open_phone, points, poor }

with test_tabs

const chart = css("#lorenz")
const band_2 = `#lorenz [aria-label="Curve in band 2"]`

// Takes hold of the middle of band 2.
fn grab(tab: BrowserTab) {
  tab.point_at(chart, number(tab, band_2, "cx"), number(tab, band_2, "cy"))
  tab.pointer_down()
}

test "the figures follow a drag, which stops at the edges of the room" {
  tab = open_tab("/")
  grab(tab)
  tab.point_at(chart, 229.0, 100.0)
  expect gini(tab) == ["0.3975", "0.3821", "0.4170"]
  expect poor(tab) == ["30,400", "30,400", "87,773"]

  // At the corner, 52% of the band's 66,200 households are on its floor.
  tab.point_at(chart, 232.0, 560.0)
  tab.pointer_up()
  tab.point_at(chart, 229.0, 100.0)
  expect gini(tab) == ["0.4076", "0.3821", "0.4170"]
  expect poor(tab) == ["64,824", "30,400", "87,773"]
}

test "inside the room, the curve stays under the pointer" {
  tab = open_tab("/")
  grab(tab)
  tab.point_at(chart, 215.0, 461.0)
  expect number(tab, band_2, "cx").is_near(215.0, 0.5)
    and number(tab, band_2, "cy").is_near(461.0, 0.5)
}

test "Escape gives up a drag" {
  tab = open_tab("/")
  grab(tab)
  tab.point_at(chart, 229.0, 100.0)
  tab.press("escape")
  tab.point_at(chart, 229.0, 90.0)
  tab.pointer_up()
  expect gini(tab)[0] == "0.4043"
}

test "a drag that starts away from the curve moves nothing" {
  tab = open_tab("/")
  tab.point_at(chart, 500.0, 480.0)
  tab.pointer_down()
  tab.point_at(chart, 229.0, 100.0)
  tab.pointer_up()
  expect gini(tab)[0] == "0.4043"
}

test "a second finger neither takes over a drag nor ends it" {
  tab = open_phone()
  tab.finger_down(chart, 229.0, 458.0)
  tab.finger_down(chart, 384.0, 345.0, finger: 2)
  tab.finger_move(chart, 384.0, 300.0, finger: 2)
  tab.finger_up(finger: 2)
  tab.finger_move(chart, 229.0, 380.0)
  tab.finger_up()
  expect gini(tab)[0] == "0.3975"
}

test "the keys move a handle" {
  tab = open_tab("/")
  tab.press_in(css(band_2), "end")
  expect gini(tab)[0] == "0.4076"
  tab.press("home")
  tab.press("ctrl+end")  // That one is the browser's.
  expect gini(tab)[0] == "0.3975"
  for name in ["down", "down", "down", "up", "left", "right", "right"] { tab.press(name) }
  expect tab.attribute(css(band_2), "aria-valuetext") == "10.0% of the way down, 55.0% along"
}

test "a finger on the curve drags it, and one beside the curve scrolls the page" {
  tab = open_phone()
  top = tab.bounding_box(chart).y
  for (x, should_scroll) in [(229.0, false), (520.0, true)] {
    tab.finger_down(chart, x, 458.0)
    for y in [400.0, 300.0, 200.0] { tab.finger_move(chart, x, y) }
    tab.finger_up()
    expect (tab.bounding_box(chart).y < top) == should_scroll
    expect gini(tab)[0] == "0.3975"
  }
}

test "a touch that's interrupted puts the curve back" {
  tab = open_phone()
  tab.finger_down(chart, 229.0, 458.0)
  tab.finger_move(chart, 229.0, 380.0)
  expect gini(tab)[0] == "0.3975"
  tab.cancel_touch()
  expect gini(tab)[0] == "0.4043"
}

test "a curve that's taken from a little way off moves only as far as the pointer does" {
  tab = open_tab("/")
  tab.click("Even")
  tab.point_at(css("#close-up"), 300.0, 48.0)
  tab.pointer_down()
  tab.point_at(css("#close-up"), 300.0, 98.0)

  // It started level, at a height of 28.
  expect points(tab, "#close-up .rope")
    .any(((x, y)) => x.is_near(300.0, 1.0) and y.is_near(78.0, 1.0))
}

test "a press on a band's curve brings that band into the close-up" {
  tab = open_tab("/")
  tab.point_at(chart, 384.0, 345.0)
  tab.pointer_down()
  tab.pointer_up()
  expect tab.texts(css("#band h2")) == ["Band 3 FJ$20,000 to under FJ$35,000"]
}

test "with Shift, a key moves a handle by less than a pixel of the close-up" {
  tab = open_tab("/")
  tab.press_in(css(band_2), "home")
  for name in ["shift+down", "shift+left"] { tab.press(name) }
  expect tab.attribute(css(band_2), "aria-valuetext") == "0.2% of the way down, 49.8% along"
}

// Presses one of two keys for as long as that brings the handle nearer.
fn steer(tab: BrowserTab, moved: Str, axis: Str, goal: F64, less: Str, more: Str) {
  for modifier in ["", "shift+"] {
    loop {
      gap = goal - number(tab, moved, axis)
      tab.press("{modifier}{if gap < 0.0 { less } else { more }}")
      if (goal - number(tab, moved, axis)).abs() >= gap.abs() { break }
    }
  }
}

test "wherever a drag leaves the handle, the keys can bring it to within a pixel" {
  set_time_limit(120s)
  tab = open_tab("/")
  moved = "#close-up .handle"
  grab_close_up(tab)
  tab.point_at(css("#close-up"), each(123.0, 320.0, 490.0), each(45.0, 150.0))
  tab.pointer_up()
  (x, y) = (number(tab, moved, "cx"), number(tab, moved, "cy"))

  tab.press_in(css(moved), "home")
  steer(tab, moved, "cx", x, "left", "right")
  steer(tab, moved, "cy", y, "up", "down")
  expect number(tab, moved, "cx").is_near(x, 1.0) and number(tab, moved, "cy").is_near(y, 1.0)
}
