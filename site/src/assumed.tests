// Tables with no cut-offs, on the page.
import test_tabs { BrowserTab, css, open_tab }
import ./helpers/page { enter, gini, number, open_averages, open_phone, open_quintiles_in_counts, pick_example, points, poor, problems }
import ./helpers/downloads { listed_in }

with test_tabs

const starts: List<Text> = ["12,000", "21,000", "28,000", "48,000"]
const widest: List<Text> = ["0.3676", "0.4297", "17,143", "64,761"]
const first = "Assumed cut-off between bands 1 and 2"
const chart = css("#incomes")

fn ranges(tab: BrowserTab) -> List<Text> { gini(tab)[1..] + poor(tab)[1..] }

fn stand_ins(tab: BrowserTab, column: Str) -> List<Text> {
  drawn = tab.count(css("[aria-label^='{column}, band']"))
  List.filled_by(drawn, at => tab.attribute("{column}, band {at + 1}", "placeholder") else "")
}

// The cut-offs that the table marks as assumed.
fn assumed(tab: BrowserTab) -> List<Text> {
  stand_ins(tab, "Under").filter_map(it => it.strip_suffix(" (assumed)").map(amount => "{amount}"))
}

test "each cut-off starts at the geometric mean, and the ranges cover wherever it lies" {
  tab = open_quintiles_in_counts()
  marked = starts.map(it => "{it} (assumed)")
  expect stand_ins(tab, "At least") == ["0"] + marked
    and stand_ins(tab, "Under") == marked + ["no ceiling"]
  expect tab.count(css("#bands .assumed")) == 8 and ranges(tab) == widest
  expect tab.has_text(css(".summary"), "4 cut-offs were assumed")

  richest = tab.texts(css("#results tbody tr:last-child > *"))
  expect (richest[1], richest[3]) == ("23.3%", "36.2%")
}

test "typing a limit makes it a published one, and clearing it makes it unknown again" {
  set_time_limit(120s)
  tab = open_quintiles_in_counts()
  tab.click("Highest Gini")
  enter(tab, "Under, band 1", "12,000")
  expect assumed(tab).size == 3 and poor(tab)[1..] == ["40,000", "64,761"]
  expect stand_ins(tab, "At least")[1] == "12,000"

  for at in 1..4 { enter(tab, "Under, band {at + 1}", starts[at]) }
  expect assumed(tab) == [] and ranges(tab) == ["0.3676", "0.4112", "40,000", "57,142"]

  tab.click("Highest Gini")
  for at in 0..4 { enter(tab, "Under, band {at + 1}", "") }
  expect assumed(tab) == starts and ranges(tab) == widest
}

test "swapped averages are named and marked, and sorting mends them" {
  tab = open_quintiles_in_counts()
  enter(tab, "Average income, band 2", "24500")
  enter(tab, "Average income, band 3", "18000")
  expect problems(tab) == [
    "Band 2 and Band 3 are out of order: someone in the first earns at least FJ$24,500, "
      + "and someone in the second earns at most FJ$18,000.",
  ]
  expect tab.texts(css(".badge.danger")) == ["2", "3"] and stand_ins(tab, "Under")[0] == "unknown"
  tab.click("Sort by income")
  expect ranges(tab) == widest
}

test "the whole curve reaches each end of the range, and All smooth puts the cut-offs back" {
  tab = open_quintiles_in_counts()
  smooth = gini(tab)[0]
  for (button, index) in [
    ("Highest Gini", "0.4297"),
    ("Lowest Gini", "0.3676"),
    ("All smooth", smooth[..]),
  ] {
    tab.click(button)
    expect gini(tab)[0] == index and ranges(tab) == widest
    expect tab.attribute(button, "aria-pressed") == "true"
    expect (assumed(tab) == starts) == (button == "All smooth")
  }
}

test "the example of deciles assumes nine cut-offs" {
  tab = open_tab("/")
  pick_example(tab, "Deciles with no cut-offs")
  expect problems(tab) == [] and tab.count(css("#bands .assumed")) == 2 * 9
}

test "the close-up marks its cut-offs as assumed" {
  tab = open_quintiles_in_counts()
  expect tab.texts(css("#band h2")) == ["Band 2 between assumed cut-offs"]
  expect tab.texts(css(".cut-off text")) == ["Assumed FJ$12,000", "Assumed FJ$21,000"]
  expect tab.texts(css("#incomes .edge")) == ["FJ$8,000", "FJ$24,500"]
  expect number(tab, ".cut-off:first-of-type .assumed", "y1")
    .is_near(128.0 - 104.0 * 4.0 / 16.5, 0.01)
}

test "the shaded room and the band's own range don't follow the cut-offs" {
  tab = open_quintiles_in_counts()
  rooms = ["#close-up .room", "#lorenz [data-band='2'] .room"]
  (before, lowest) = (rooms.map(it => points(tab, it)), points(tab, "#close-up .assumed"))
  tab.click("Highest Gini")
  tab.press_in(css(`#lorenz [aria-label="Curve in band 2"]`), "end")
  expect rooms.map(it => points(tab, it)) == before and points(tab, "#close-up .assumed") != lowest
  expect tab.is_visible(
    "From 0 to 24,761 of its 40,000 households could be under the poverty line."
  )
}

// Takes the first cut-off to this height of the chart, and keeps hold of it.
fn pull_first(tab: BrowserTab, y: F64) {
  tab.point_at(chart, 150.0, number(tab, "[aria-label='{first}']", "cy"))
  tab.pointer_down()
  tab.point_at(chart, 160.0, y)
}

test "a dragged cut-off stops at each band's average, and is kept after a reload" {
  set_time_limit(120s)
  tab = open_quintiles_in_counts()
  pull_first(tab, 2.0)
  tab.pointer_up()
  expect assumed(tab) == ["18,000"] + starts[1..] and ranges(tab) == widest
  expect tab.is_visible("An assumed cut-off leaves this band’s curve no room to move.")
  tab.click("Download CSV")
  expect listed_in(tab.downloads()[0].text()).all(it => it.band != 2 or it.earns == 18_000_00)

  tab.reload()
  expect assumed(tab)[0] == "18,000" and tab.attribute("All smooth", "aria-pressed") == "false"
  pull_first(tab, 150.0)
  tab.pointer_up()
  expect assumed(tab)[0] == "8,000" and ranges(tab) == widest
  tab.click("All smooth")
  expect assumed(tab) == starts
}

test "a cut-off follows the pointer, is given up by Escape, and is one step to undo" {
  tab = open_quintiles_in_counts()
  smooth = poor(tab)[0]
  pull_first(tab, 80.0)
  expect number(tab, "[aria-label='{first}']", "cy").is_near(80.0, 1.0) and poor(tab)[0] != smooth
  tab.press("escape")
  tab.point_at(chart, 160.0, 70.0)
  tab.pointer_up()
  expect assumed(tab) == starts

  pull_first(tab, 80.0)
  tab.point_at(chart, 160.0, 70.0)
  tab.pointer_up()
  expect assumed(tab) != starts
  tab.click("Undo")
  expect assumed(tab) == starts
}

test "a press on a cut-off that doesn't move it leaves nothing to undo" {
  tab = open_quintiles_in_counts()
  enter(tab, "Average income, band 1", "8001")
  tab.reload()
  pull_first(tab, number(tab, "[aria-label='{first}']", "cy"))
  tab.pointer_up()
  expect tab.is_disabled("Undo")
}

test "the keys move a cut-off" {
  tab = open_quintiles_in_counts()
  for (name, value) in [
    ("up", "12,500"), ("shift+down", "12,480"), ("end", "18,000"), ("up", "18,000"),
    ("left", "17,500"), ("home", "8,000"), ("down", "8,000"), ("ctrl+z", "17,500"),
  ] {
    tab.press_in(first, name)
    expect assumed(tab)[0] == value and tab.is_focused(first)
  }
}

test "an edit that rules out a moved cut-off brings it along, and isn't rejected" {
  tab = open_quintiles_in_counts()
  tab.press_in(first, "end")
  enter(tab, "Average income, band 2", "15,000")
  expect problems(tab) == [] and assumed(tab)[0] == "15,000"
}

test "a limit that's typed in another tab ends a drag of that cut-off" {
  tab = open_quintiles_in_counts()
  other = open_tab("/")
  pull_first(tab, 80.0)
  enter(other, "Under, band 1", "12,000")
  tab.pointer_up()
  expect assumed(tab) == starts[1..] and tab.value("Under, band 1") == "12,000"
}

test "under an empty top band, the cut-off starts off the chart, and can be brought onto it" {
  tab = open_averages("1000,10\n0,0", "1,000")
  expect assumed(tab) == ["10,000"] and tab.texts(css("#incomes .edge")) == ["FJ$0", "FJ$40+"]
  tab.press_in(first, "down")
  expect assumed(tab) == ["40"]
  pull_first(tab, 76.0)
  expect assumed(tab) == ["20"]
  tab.point_at(chart, 160.0, 2.0)
  expect assumed(tab) == ["10,000"]
}

test "a finger drags a cut-off, and doesn't scroll the page" {
  tab = open_phone()
  pick_example(tab, "Deciles with no cut-offs")
  tab.finger_down(chart, 150.0, number(tab, ".cut-off:first-of-type .handle", "cy"))
  for y in [70.0, 40.0, 5.0] { tab.finger_move(chart, 150.0, y) }
  tab.finger_up()
  expect assumed(tab)[1] == "12,700"
}

test "a hundred bands with no limits can be dragged, and reach their highest Gini" {
  set_time_limit(120s)
  lines = List.filled_by(100, at => "100000000,{(2 * at + 1) * 5000}")
  tab = open_averages(lines.join("\n"), "10,000,000,000")
  pull_first(tab, 2.0)
  tab.pointer_up()
  expect assumed(tab)[0] == "15,000" and tab.has_text(css(".summary"), "99 cut-offs were assumed")
  tab.click("Highest Gini")
  expect gini(tab)[0] == gini(tab)[2]
}

test "random use never breaks a table with no cut-offs" {
  set_time_limit(120s)
  open_quintiles_in_counts().run_random_steps(60)
}
