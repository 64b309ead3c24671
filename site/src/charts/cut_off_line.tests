import test_tabs { BrowserTab, css, open_tab }
import ../helpers/downloads { listed_in }
import ../helpers/page { enter, number, open_averages, open_phone, pick_example, poor, problems }
import ../helpers/quintiles {
  assumed, first_cut_off, open_quintiles_in_counts, pull_first, ranges, starts, widest,
}

with test_tabs

const chart = css("#incomes")

test "a dragged cut-off stops at each band's average, and is kept after a reload" {
  set_time_limit(120s)
  tab = open_quintiles_in_counts()
  pull_first(tab, 2.0)
  tab.pointer_up()
  expect assumed(tab) == ["18,000"] + starts[1..] and ranges(tab) == widest
  expect tab.is_visible("An assumed cut-off leaves this band’s curve no room to move.")
  tab.click("Download CSV")
  expect listed_in(tab.downloads()[0].text()).all(it => it.band != 2 or it.earns == 18_000_00)

  tab.reload()
  expect assumed(tab)[0] == "18,000" and tab.attribute("All smooth", "aria-pressed") == "false"
  pull_first(tab, 150.0)
  tab.pointer_up()
  expect assumed(tab)[0] == "8,000" and ranges(tab) == widest
  tab.click("All smooth")
  expect assumed(tab) == starts
}

test "a cut-off follows the pointer, is given up by Escape, and is one step to undo" {
  tab = open_quintiles_in_counts()
  smooth = poor(tab)[0]
  pull_first(tab, 80.0)
  expect number(tab, "[aria-label='{first_cut_off}']", "cy").is_near(80.0, 1.0)
    and poor(tab)[0] != smooth
  tab.press("escape")
  tab.point_at(chart, 160.0, 70.0)
  tab.pointer_up()
  expect assumed(tab) == starts

  pull_first(tab, 80.0)
  tab.point_at(chart, 160.0, 70.0)
  tab.pointer_up()
  expect assumed(tab) != starts
  tab.click("Undo")
  expect assumed(tab) == starts
}

test "a press on a cut-off that doesn't move it leaves nothing to undo" {
  tab = open_quintiles_in_counts()
  enter(tab, "Average income, band 1", "8001")
  tab.reload()
  pull_first(tab, number(tab, "[aria-label='{first_cut_off}']", "cy"))
  tab.pointer_up()
  expect tab.is_disabled("Undo")
}

test "the keys move a cut-off" {
  tab = open_quintiles_in_counts()
  for (name, value) in [
    ("up", "12,500"), ("shift+down", "12,480"), ("end", "18,000"), ("up", "18,000"),
    ("left", "17,500"), ("home", "8,000"), ("down", "8,000"), ("ctrl+z", "17,500"),
  ] {
    tab.press_in(first_cut_off, name)
    expect assumed(tab)[0] == value and tab.is_focused(first_cut_off)
  }
}

test "an edit that rules out a moved cut-off brings it along, and isn't rejected" {
  tab = open_quintiles_in_counts()
  tab.press_in(first_cut_off, "end")
  enter(tab, "Average income, band 2", "15,000")
  expect problems(tab) == [] and assumed(tab)[0] == "15,000"
}

test "a limit that's typed in another tab ends a drag of that cut-off" {
  tab = open_quintiles_in_counts()
  other = open_tab("/")
  pull_first(tab, 80.0)
  enter(other, "Under, band 1", "12,000")
  tab.pointer_up()
  expect assumed(tab) == starts[1..] and tab.value("Under, band 1") == "12,000"
}

test "under an empty top band, the cut-off starts off the chart, and can be brought onto it" {
  tab = open_averages("1000,10\n0,0", "1,000")
  expect assumed(tab) == ["10,000"] and tab.texts(css("#incomes .edge")) == ["FJ$0", "FJ$40+"]
  tab.press_in(first_cut_off, "down")
  expect assumed(tab) == ["40"]
  pull_first(tab, 76.0)
  expect assumed(tab) == ["20"]
  tab.point_at(chart, 160.0, 2.0)
  expect assumed(tab) == ["10,000"]
}

test "a finger drags a cut-off, and doesn't scroll the page" {
  tab = open_phone()
  pick_example(tab, "Deciles with no cut-offs")
  tab.finger_down(chart, 150.0, number(tab, ".cut-off:first-of-type .handle", "cy"))
  for y in [70.0, 40.0, 5.0] { tab.finger_move(chart, 150.0, y) }
  tab.finger_up()
  expect assumed(tab)[1] == "12,700"
}

const between_2_and_3 = "Assumed cut-off between bands 2 and 3"
const decile_starts: List<Text> = ["FJ$11,156.16", "FJ$14,075.51"]

// The close-up's cut-offs, with the lower one first.
fn labels(tab: BrowserTab) -> List<Text> {
  tab.texts(css(".cut-off text")).map(it => it.replace("Assumed ", ""))
}

test "a touch that's interrupted puts a cut-off back, and a second finger moves neither" {
  tab = open_phone()
  pick_example(tab, "Deciles with no cut-offs")
  expect labels(tab) == decile_starts
  lower = number(tab, ".cut-off:first-of-type .handle", "cy")
  upper = number(tab, ".cut-off:last-of-type .handle", "cy")

  tab.finger_down(chart, 150.0, lower)
  tab.finger_move(chart, 150.0, 5.0)
  expect labels(tab)[0] == "FJ$12,700"
  tab.cancel_touch()
  expect labels(tab) == decile_starts

  tab.finger_down(chart, 150.0, lower)
  tab.finger_down(chart, 450.0, upper, finger: 2)
  tab.finger_move(chart, 450.0, 140.0, finger: 2)
  tab.finger_up(finger: 2)
  expect labels(tab) == decile_starts

  tab.finger_move(chart, 150.0, 5.0)
  tab.finger_up()
  expect labels(tab) == ["FJ$12,700", "FJ$14,075.51"]
}

test "with Ctrl, a key is the browser's, and moves no cut-off" {
  tab = open_tab("/")
  pick_example(tab, "Deciles with no cut-offs")
  tab.press_in(between_2_and_3, "ctrl+end")
  expect labels(tab) == decile_starts
  tab.press("end")
  expect labels(tab)[0] == "FJ$12,700"
}
