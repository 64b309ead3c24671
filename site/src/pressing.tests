// A press that leaves a field saves it, and still acts on what she pressed.
import json
import test_tabs { BrowserTab, css, open_blank_tab, open_tab }
import ./pages { gini, number, poor }
import ./sheet/sheet { Field, Row, Sheet }

with test_tabs

const line = "Poverty line (per household)"

// Takes hold of a chart's handle, and drags it straight up to the top.
fn drag_up(tab: BrowserTab, chart: Str, label: Str) {
  handle = "{chart} [aria-label='{label}']"
  (x, y) = (number(tab, handle, "cx"), number(tab, handle, "cy"))
  tab.point_at(css(chart), x, y)
  tab.pointer_down()
  for height in [y - 10.0, 2.0] { tab.point_at(css(chart), x, height) }
  tab.pointer_up()
}

test "a drag in the close-up saves the poverty line, and moves the curve" {
  tab = open_tab("/")
  tab.type(line, "16,000")
  drag_up(tab, "#close-up", "Curve in band 2")
  expect gini(tab)[0] == "0.3975" and poor(tab)[0] == "96,600"
  tab.reload()
  expect tab.value(line) == "16,000" and tab.browser_messages() == []
}

test "a drag on the main chart saves the title, and moves the curve" {
  tab = open_tab("/")
  tab.type("Title", "Mine")
  drag_up(tab, "#lorenz", "Curve in band 2")
  expect gini(tab)[0] == "0.3975" and tab.texts(css(".overview h2")) == ["Mine"]
}

test "Split acts on the band that it was beside, though the new line is in another" {
  tab = open_tab("/")
  tab.type(line, "26,000")
  tab.click("Split")
  expect gini(tab)[0] == "0.4076" and poor(tab)[0] == "126,812"
  expect tab.has_text(css("#band h2"), "Band 2")
    and tab.attribute("Split", "aria-pressed") == "true"
  tab.click("Richer band")
  expect tab.attribute("Smooth", "aria-pressed") == "true"
}

// The close-up starts at Band 2, between two unknown cut-offs.
const start = Sheet {
  total: "200,000",
  poverty_line: "14,000",
  rows: [
    Row { households: "30%", income: "8,000", is_average: true },
    Row { households: "40%", income: "18,000", is_average: true },
    Row { households: "30%", income: "40,000", is_average: true },
    Row { from: "500,000", households: "0%", income: "0", is_average: true },
  ],
}

// They move the close-up to Band 3, wrap the heading, bring up the warning, and change no text.
const entries: List<(Text, Field, Text)> = [
  (line, :poverty_line, "30,000"),
  ("Title", :title, "Household income in the Western Division, from the survey of 2026"),
  ("Average income, band 4", :cell(3, :average), "2,000,000"),
  ("Total income, band 1", :cell(0, :total), "480,000,000"),
]

type Press = click(label: Text) | drag(chart: Text, label: Text)

fn open_start(tab: BrowserTab, typed: Sheet = start) {
  tab.store(:unsent, "sheet", json.encode(typed))
  tab.reload()
}

fn saved(tab: BrowserTab) -> Sheet { json.decode<Sheet>(tab.stored(:unsent, "sheet") else "") }

// A drag goes 3 pixels up the screen, wherever its chart has gone by then.
fn make(tab: BrowserTab, press: Press, by_finger: Bool) {
  match press {
    :click(label) => if by_finger { tab.tap(label) } else { tab.click(label) }
    :drag(name, label) => {
      (chart, handle) = (css(name), "{name} [aria-label='{label}']")
      (x, y) = (number(tab, handle, "cx"), number(tab, handle, "cy"))
      tab.point_at(chart, x, y)
      before = tab.bounding_box(chart)
      if by_finger { tab.finger_down(chart, x, y) } else { tab.pointer_down() }

      to = y + (before.y - 3.0 - tab.bounding_box(chart).y) * 596.0 / before.width
      if by_finger { tab.finger_move(chart, x, to) } else { tab.point_at(chart, x, to) }
      if by_finger { tab.finger_up() } else { tab.pointer_up() }
    }
  }
}

fn expect_same_after_typing(tab: BrowserTab, press: Press, by_finger: Bool = false) {
  open_start(tab)
  heading = tab.texts(css("#band h2"))
  make(tab, press, by_finger)
  (pressed, in_close_up) = (saved(tab), tab.texts(css("#band h2")))
  expect pressed != start or in_close_up != heading

  for (label, field, text) in entries {
    open_start(tab)
    tab.type(label, text)
    make(tab, press, by_finger)

    var both = copy pressed
    both.enter(field, text)
    expect saved(tab) == both
    if press is not :click("Lowest Gini" | "Add a band") {
      expect tab.texts(css("#band h2")) == in_close_up
    }
  }
}

test "whatever she has just typed, a press saves it and does what it would have done" {
  set_time_limit(3m)
  press: Press = each(
    :click("Split"),
    :click("Poorer band"),
    :click("Lowest Gini"),
    :click("Add a band"),
    :drag("#close-up", "Curve in band 2"),
    :drag("#lorenz", "Curve in band 1"),
    :drag("#incomes", "Assumed cut-off between bands 1 and 2"),
  )
  tab = open_tab("/")
  tab.resize(1280, 1400)
  expect_same_after_typing(tab, press)
}

test "so does a finger's" {
  set_time_limit(3m)
  press: Press = each(:click("Split"), :drag("#close-up", "Curve in band 2"))
  tab = open_blank_tab()
  tab.add_touch_screen()
  tab.resize(1280, 1400)
  tab.visit("/")
  expect_same_after_typing(tab, press, by_finger: true)
}
