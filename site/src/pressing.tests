// A press that leaves a field saves it, and still acts on what she pressed.
import json
import test_tabs { BrowserTab, css, open_blank_tab, open_tab }
import ./helpers/page { gini, grab_close_up, number, poor, poverty_line_field, pull_close_up }
import ./sheet/cells { Field, write }
import ./sheet/sheet { Row, Sheet }

with test_tabs

// Takes hold of a chart's handle, and drags it straight up to the top.
fn drag_up(tab: BrowserTab, chart: Str, label: Str) {
  handle = "{chart} [aria-label='{label}']"
  (x, y) = (number(tab, handle, "cx"), number(tab, handle, "cy"))
  tab.point_at(css(chart), x, y)
  tab.pointer_down()
  for height in [y - 10.0, 2.0] { tab.point_at(css(chart), x, height) }
  tab.pointer_up()
}

test "a drag in the close-up saves the poverty line, and moves the curve" {
  tab = open_tab("/")
  tab.type(poverty_line_field, "16,000")
  drag_up(tab, "#close-up", "Curve in band 2")
  expect gini(tab)[0] == "0.3975" and poor(tab)[0] == "96,600"
  tab.reload()
  expect tab.value(poverty_line_field) == "16,000" and tab.browser_messages() == []
}

test "a drag on the main chart saves the title, and moves the curve" {
  tab = open_tab("/")
  tab.type("Title", "Mine")
  drag_up(tab, "#lorenz", "Curve in band 2")
  expect gini(tab)[0] == "0.3975" and tab.texts(css(".overview h2")) == ["Mine"]
}

test "Split acts on the band that it was beside, though the new line is in another" {
  tab = open_tab("/")
  tab.type(poverty_line_field, "26,000")
  tab.click("Split")
  expect gini(tab)[0] == "0.4076" and poor(tab)[0] == "126,812"
  expect tab.has_text(css("#band h2"), "Band 2")
    and tab.attribute("Split", "aria-pressed") == "true"
  tab.click("Richer band")
  expect tab.attribute("Smooth", "aria-pressed") == "true"
}

// The close-up starts at Band 2, between two unknown cut-offs.
const start = Sheet {
  total: "200,000",
  poverty_line: "14,000",
  rows: [
    Row { households: "30%", income: "8,000", is_average: true },
    Row { households: "40%", income: "18,000", is_average: true },
    Row { households: "30%", income: "40,000", is_average: true },
    Row { from: "500,000", households: "0%", income: "0", is_average: true },
  ],
}

// They move the close-up to Band 3, wrap the heading, bring up the warning, and change no text.
const entries: List<(Text, Field, Text)> = [
  (poverty_line_field, :poverty_line, "30,000"),
  ("Title", :title, "Household income in the Western Division, from the survey of 2026"),
  ("Average income, band 4", :cell(3, :average), "2,000,000"),
  ("Total income, band 1", :cell(0, :total), "480,000,000"),
]

type Press = click(label: Text) | drag(chart: Text, label: Text)

// The window is tall enough that nothing scrolls.
fn open_start(tab: BrowserTab, typed: Sheet = start) {
  tab.resize(1280, 2400)
  tab.store(:unsent, "sheet", json.encode(typed))
  tab.reload()
}

fn saved(tab: BrowserTab) -> Sheet { json.decode<Sheet>(tab.stored(:unsent, "sheet") else "") }

// The middle of what's pressed, in whole pixels of the window.
fn middle_of(tab: BrowserTab, press: Press) -> (F64, F64) {
  box = tab.bounding_box(match press {
    :click(label) => label
    :drag(chart, label) => css("{chart} [aria-label='{label}']")
  })

  ((box.x + box.width / 2.0).round(), (box.y + box.height / 2.0).round())
}

// A drag goes 3 pixels up the window, wherever its chart has gone by then.
fn make(tab: BrowserTab, press: Press, by_finger: Bool = false) {
  (page, (x, y)) = (css("html"), middle_of(tab, press))
  if by_finger {
    tab.finger_down(page, x, y)
    if press is :drag(_, _) { tab.finger_move(page, x, y - 3.0) }
    tab.finger_up()
  } else {
    tab.point_at(page, x, y)
    tab.pointer_down()
    if press is :drag(_, _) { tab.point_at(page, x, y - 3.0) }
    tab.pointer_up()
  }
}

fn expect_same_after_typing(tab: BrowserTab, press: Press, by_finger: Bool = false) {
  open_start(tab)
  heading = tab.texts(css("#band h2"))
  make(tab, press, by_finger: by_finger)
  (pressed, in_close_up) = (saved(tab), tab.texts(css("#band h2")))
  expect pressed != start or in_close_up != heading

  for (label, field, text) in entries {
    open_start(tab)
    tab.type(label, text)
    make(tab, press, by_finger: by_finger)

    var both = copy pressed
    write(edit both, field, text)
    expect saved(tab) == both
    if press is not :click("Lowest Gini" | "Add a band") {
      expect tab.texts(css("#band h2")) == in_close_up
    }
  }
}

test "whatever she has just typed, a press saves it and does what it would have done" {
  set_time_limit(3m)
  press: Press = each(
    :click("Split"),
    :click("Poorer band"),
    :click("Lowest Gini"),
    :click("Add a band"),
    :drag("#close-up", "Curve in band 2"),
    :drag("#lorenz", "Curve in band 1"),
    :drag("#incomes", "Assumed cut-off between bands 1 and 2"),
  )
  tab = open_tab("/")
  expect_same_after_typing(tab, press)
}

test "so does a finger's" {
  set_time_limit(3m)
  press: Press = each(:click("Split"), :drag("#close-up", "Curve in band 2"))
  tab = open_blank_tab()
  tab.add_touch_screen()
  tab.visit("/")
  expect_same_after_typing(tab, press, by_finger: true)
}

test "the figures go by the new line while the drag is still held, and Escape keeps the line" {
  tab = open_tab("/")
  tab.type(poverty_line_field, "16,000")
  grab_close_up(tab)
  pull_close_up(tab, 2.0)
  expect gini(tab)[0] == "0.3975" and poor(tab)[0] == "96,600"
  tab.press("escape")
  tab.pointer_up()
  expect gini(tab)[0] == "0.4043" and saved(tab).poverty_line == "16,000"
}

test "if her typing empties the band or gets the table rejected, the press shapes no band" {
  set_time_limit(120s)
  press: Press = each(
    :click("Split"),
    :drag("#close-up", "Curve in band 2"),
    :drag("#incomes", "Assumed cut-off between bands 1 and 2"),
  )
  var typed = copy start
  typed.rows[0].households = "69.5%"
  typed.rows[1].households = "0.5%"
  tab = open_tab("/")
  for text in ["0%", "lots"] {
    open_start(tab, typed)
    tab.type("Households, band 2", text)
    make(tab, press)

    var expected = copy typed
    expected.rows[1].households = text
    expect saved(tab) == expected and gini(tab).is_empty() == (text == "lots")
  }
}

test "a press on a cut-off that her typing has moved leaves it where it now starts" {
  tab = open_tab("/")
  open_start(tab)
  tab.type("Average income, band 1", "9,000")
  tab.point_at(css("#incomes"), 150.0, number(tab, ".cut-off:first-of-type .handle", "cy"))
  tab.pointer_down()
  tab.pointer_up()
  expect saved(tab).rows[0] == Row { ..start.rows[0], income: "9,000" }
}

test "a press inside the field saves nothing, and one on no band lets the close-up follow the line" {
  tab = open_tab("/")
  tab.type(poverty_line_field, "26,000")
  tab.click(poverty_line_field)
  expect tab.is_disabled("Undo")
  tab.click(css("#band h2"))
  expect tab.has_text(css("#band h2"), "Band 3")
}

test "the download has what she typed just before, and Undo takes that back" {
  tab = open_tab("/")
  tab.click("Lowest Gini")
  tab.type("Title", "Mine")
  tab.click("Download CSV")
  expect tab.downloads()[0].text().contains("Title,Mine")
  tab.type("Title", "Ours")
  tab.click("Undo")
  expect tab.value("Title") == "Mine" and gini(tab)[0] == "0.3821"
}
