import json
import test_tabs { BrowserTab, css, open_blank_tab, open_tab }
import ../helpers/page {
  enter, field_labels, gini, grab_close_up, number, open_printed, pick_example, poor,
  poverty_line_field, problems, pull_close_up, survey_total,
}
import ../sheet/sheet { Row, Sheet }

with test_tabs

// What she has typed, but not yet entered, is never lost without a word.

test "the browser asks before a reload loses a title that's being typed" {
  tab = open_tab("/")
  tab.type("Title", "Mine")
  tab.reload()
  expect tab.browser_messages() == ["Leave site?"]
}

test "in any field of the sheet, the browser asks about typing just until it's saved" {
  set_time_limit(120s)
  tab = open_tab("/")
  pick_example(tab, "A blank table")
  for at, label in field_labels(tab.screen()) {
    tab.type(label, "7")
    tab.reload()
    expect tab.browser_messages().size == at + 1

    tab.type(label, "8")
    tab.press(if at % 2 == 0 { "enter" } else { "tab" })
    tab.reload()
    expect tab.browser_messages().size == at + 1 and tab.value(label) == "8"
  }
}

test "a field that's typed just as it was leaves nothing to ask about or to undo" {
  tab = open_tab("/")
  enter(tab, survey_total, "200,000")
  expect tab.is_disabled("Undo")
  tab.reload()
  expect tab.browser_messages() == []
}

test "inside a field, Ctrl+Z is the browser's own, and the figures wait for Enter" {
  tab = open_tab("/")
  tab.click("Lowest Gini")
  tab.press_in(survey_total, "end")
  for key in ["0", "enter", "ctrl+z"] { tab.press(key) }
  expect tab.value(survey_total) == "200,000" and gini(tab) == []
  tab.press("enter")
  expect gini(tab)[0] == "0.3821"
}

test "typing outlasts another tab's change, unless that removes its band" {
  (first, second) = (open_tab("/"), open_tab("/"))
  first.type("Average income, band 1", "7,000")
  enter(second, "Households, band 1", "10")
  first.press("enter")
  expect second.value("Total income, band 1") == "70,000"

  first.type("Under, band 5", "900,000")
  second.click("Remove band 5")
  first.click("Add a band")
  expect first.value("Under, band 5") == ""
}

// A band keeps whichever of its total and its average she typed last, and works out the other.

const averages: List<Text> = ["6,600", "14,800", "26,300", "44,700", "98,000"]

test "a band keeps whichever of its total and its average was typed" {
  tab = open_tab("/")
  expect tab.value("Average income, band 1") == "6,600"
  enter(tab, "Households, band 1", "30,001")
  expect tab.value("Average income, band 1") == "6,687.78"
  enter(tab, "Average income, band 1", "5000")
  enter(tab, "Households, band 1", "30,400")
  expect tab.value("Total income, band 1") == "152,000,000" and problems(tab) == []
}

test "averages that are typed just as they were shown stay when the survey total changes" {
  set_time_limit(120s)
  tab = open_printed()
  for at, text in averages { enter(tab, "Average income, band {at + 1}", text) }
  enter(tab, survey_total, "220,000")
  expect List.filled_by(5, at => tab.value("Average income, band {at + 1}")) == averages
  expect tab.value("Total income, band 1") == "220,704,000"
  expect gini(tab) == ["0.4043", "0.3821", "0.4170"] and poor(tab) == ["64,752", "33,440", "96,550"]
}

test "the totals stay if she only passes through the averages, or only presses Enter in them" {
  set_time_limit(120s)
  (tab, key) = (open_printed(), each("tab", "enter"))
  for at in 0..5 { tab.press_in("Average income, band {at + 1}", key) }
  enter(tab, survey_total, "220,000")
  expect tab.value("Total income, band 1") == "200,640,000"
  expect tab.value("Average income, band 1") == "6,000" and poor(tab)[0] == "79,680"
}

test "an average that's typed as it was shown, and left by Tab, is still hers after a reload" {
  tab = open_tab("/")
  tab.type("Average income, band 1", "6,600")
  tab.press("tab")
  tab.reload()
  enter(tab, "Households, band 1", "40,400")
  enter(tab, survey_total, "210,000")
  expect tab.value("Average income, band 1") == "6,600"
  expect tab.value("Total income, band 1") == "266,640,000"
  expect gini(tab) == ["0.4169", "0.3951", "0.4293"]
}

test "a total that's typed as it was shown stays when the band's households change" {
  tab = open_tab("/")
  pick_example(tab, "Deciles with no cut-offs")
  tab.type("Total income, band 1", "108,000,000")
  enter(tab, "Households, band 1", "30,000")
  expect tab.value("Total income, band 1") == "108,000,000"
  expect tab.value("Average income, band 1") == "3,600"
}

type Typing = nothing | what_is_shown | a_digit_and_backspace | another_amount
type Leaving = enter | tab | another_field | elsewhere

// Gives what she has typed in the cell, if anything.
fn visit_cell(tab: BrowserTab, cell: Str, typing: Typing, leaving: Leaving) -> Text? {
  tab.focus(cell)
  match typing {
    :nothing => {}
    :what_is_shown => tab.type(cell, tab.value(cell))
    :a_digit_and_backspace => for key in ["end", "7", "backspace"] { tab.press(key) }
    :another_amount => tab.type(cell, "60")
  }

  text = tab.value(cell)
  match leaving {
    :enter | :tab => tab.press(leaving.name)
    :another_field => tab.click("Title")
    :elsewhere => tab.click(css("#bands h2"))
  }

  // In a blank cell, typing what's shown takes no keys.
  if typing == :nothing or (typing == :what_is_shown and text == "") { none } else { text }
}

test "however she types an income and leaves it, the last that she typed is the one that stays" {
  set_time_limit(120s)
  cells = ["Total income, band 1", "Average income, band 1"]
  (first, second) = (each(cells[0], cells[1]), each(cells[0], cells[1]))
  tab = open_tab("/")
  pick_example(tab, "A blank table")

  // With no households there's no average, so the cell that's worked out may be blank too.
  households = ["2", "0", "3"]
  var turn = 0
  for typing in Typing.all {
    for leaving in Leaving.all {
      enter(tab, first, "1200")
      typed = visit_cell(tab, second, typing, leaving)
      enter(tab, "Households, band 1", households[turn % 3])
      turn += 1

      (kept, text) = if typed is some(it) { (second, it) } else { (first, "1200") }
      expect tab.value(kept) == text
      expect tab.attribute(css(".cell.derived"), "aria-label")
        == cells.first_where(it => it != kept)
    }
  }
}

// A press that leaves a field saves it, and still acts on what she pressed.

// Takes hold of a chart's handle, and drags it straight up to the top.
fn drag_up(tab: BrowserTab, chart: Str, label: Str) {
  handle = "{chart} [aria-label='{label}']"
  (x, y) = (number(tab, handle, "cx"), number(tab, handle, "cy"))
  tab.point_at(css(chart), x, y)
  tab.pointer_down()
  for height in [y - 10.0, 2.0] { tab.point_at(css(chart), x, height) }
  tab.pointer_up()
}

test "a drag in the close-up saves the poverty line, and moves the curve" {
  tab = open_tab("/")
  tab.type(poverty_line_field, "16,000")
  drag_up(tab, "#close-up", "Curve in band 2")
  expect gini(tab)[0] == "0.3975" and poor(tab)[0] == "96,600"
  tab.reload()
  expect tab.value(poverty_line_field) == "16,000" and tab.browser_messages() == []
}

test "a drag on the main chart saves the title, and moves the curve" {
  tab = open_tab("/")
  tab.type("Title", "Mine")
  drag_up(tab, "#lorenz", "Curve in band 2")
  expect gini(tab)[0] == "0.3975" and tab.texts(css(".overview h2")) == ["Mine"]
}

test "Split acts on the band that it was beside, though the new line is in another" {
  tab = open_tab("/")
  tab.type(poverty_line_field, "26,000")
  tab.click("Split")
  expect gini(tab)[0] == "0.4076" and poor(tab)[0] == "126,812"
  expect tab.has_text(css("#band h2"), "Band 2")
    and tab.attribute("Split", "aria-pressed") == "true"
  tab.click("Richer band")
  expect tab.attribute("Smooth", "aria-pressed") == "true"
}

// The close-up starts at Band 2, between two unknown cut-offs.
const start = Sheet {
  total: "200,000",
  poverty_line: "14,000",
  rows: [
    Row { households: "30%", income: "8,000", is_average: true },
    Row { households: "40%", income: "18,000", is_average: true },
    Row { households: "30%", income: "40,000", is_average: true },
    Row { from: "500,000", households: "0%", income: "0", is_average: true },
  ],
}

// They move the close-up to Band 3, wrap the heading, bring up the warning, and change no text.
const entries: List<(Text, Field, Text)> = [
  (poverty_line_field, :poverty_line, "30,000"),
  ("Title", :title, "Household income in the Western Division, from the survey of 2026"),
  ("Average income, band 4", :cell(3, :average), "2,000,000"),
  ("Total income, band 1", :cell(0, :total), "480,000,000"),
]

type Press = click(label: Text) | drag(chart: Text, label: Text)

// The window is tall enough that nothing scrolls.
fn open_start(tab: BrowserTab, typed: Sheet = start) {
  tab.resize(1280, 2400)
  tab.store(:unsent, "sheet", json.encode(typed))
  tab.reload()
}

fn stored_sheet(tab: BrowserTab) -> Sheet {
  json.decode<Sheet>(tab.stored(:unsent, "sheet") else "")
}

// The middle of what's pressed, in whole pixels of the window.
fn middle_of(tab: BrowserTab, press: Press) -> (F64, F64) {
  box = tab.bounding_box(match press {
    :click(label) => label
    :drag(chart, label) => css("{chart} [aria-label='{label}']")
  })

  ((box.x + box.width / 2.0).round(), (box.y + box.height / 2.0).round())
}

// A drag goes 3 pixels up the window, wherever its chart has gone by then.
fn make(tab: BrowserTab, press: Press, by_finger: Bool = false) {
  (page, (x, y)) = (css("html"), middle_of(tab, press))
  if by_finger {
    tab.finger_down(page, x, y)
    if press is :drag(_, _) { tab.finger_move(page, x, y - 3.0) }
    tab.finger_up()
  } else {
    tab.point_at(page, x, y)
    tab.pointer_down()
    if press is :drag(_, _) { tab.point_at(page, x, y - 3.0) }
    tab.pointer_up()
  }
}

fn expect_same_after_typing(tab: BrowserTab, press: Press, by_finger: Bool = false) {
  open_start(tab)
  heading = tab.texts(css("#band h2"))
  make(tab, press, by_finger: by_finger)
  (pressed, in_close_up) = (stored_sheet(tab), tab.texts(css("#band h2")))
  expect pressed != start or in_close_up != heading

  for (label, field, text) in entries {
    open_start(tab)
    tab.type(label, text)
    make(tab, press, by_finger: by_finger)

    var both = copy pressed
    write(edit both, field, text)
    expect stored_sheet(tab) == both
    if press is not :click("Lowest Gini" | "Add a band") {
      expect tab.texts(css("#band h2")) == in_close_up
    }
  }
}

test "whatever she has just typed, a press saves it and does what it would have done" {
  set_time_limit(3m)
  press: Press = each(
    :click("Split"),
    :click("Poorer band"),
    :click("Lowest Gini"),
    :click("Add a band"),
    :drag("#close-up", "Curve in band 2"),
    :drag("#lorenz", "Curve in band 1"),
    :drag("#incomes", "Assumed cut-off between bands 1 and 2"),
  )
  tab = open_tab("/")
  expect_same_after_typing(tab, press)
}

test "so does a finger's" {
  set_time_limit(3m)
  press: Press = each(:click("Split"), :drag("#close-up", "Curve in band 2"))
  tab = open_blank_tab()
  tab.add_touch_screen()
  tab.visit("/")
  expect_same_after_typing(tab, press, by_finger: true)
}

test "the figures go by the new line while the drag is still held, and Escape keeps the line" {
  tab = open_tab("/")
  tab.type(poverty_line_field, "16,000")
  grab_close_up(tab)
  pull_close_up(tab, 2.0)
  expect gini(tab)[0] == "0.3975" and poor(tab)[0] == "96,600"
  tab.press("escape")
  tab.pointer_up()
  expect gini(tab)[0] == "0.4043" and stored_sheet(tab).poverty_line == "16,000"
}

test "if her typing empties the band or gets the table rejected, the press shapes no band" {
  set_time_limit(120s)
  press: Press = each(
    :click("Split"),
    :drag("#close-up", "Curve in band 2"),
    :drag("#incomes", "Assumed cut-off between bands 1 and 2"),
  )
  var typed = copy start
  typed.rows[0].households = "69.5%"
  typed.rows[1].households = "0.5%"
  tab = open_tab("/")
  for text in ["0%", "lots"] {
    open_start(tab, typed)
    tab.type("Households, band 2", text)
    make(tab, press)

    var expected = copy typed
    expected.rows[1].households = text
    expect stored_sheet(tab) == expected and gini(tab).is_empty() == (text == "lots")
  }
}

test "a press on a cut-off that her typing has moved leaves it where it now starts" {
  tab = open_tab("/")
  open_start(tab)
  tab.type("Average income, band 1", "9,000")
  tab.point_at(css("#incomes"), 150.0, number(tab, ".cut-off:first-of-type .handle", "cy"))
  tab.pointer_down()
  tab.pointer_up()
  expect stored_sheet(tab).rows[0] == Row { ..start.rows[0], income: "9,000" }
}

test "a press inside the field saves nothing, and one on no band lets the close-up follow the line" {
  tab = open_tab("/")
  tab.type(poverty_line_field, "26,000")
  tab.click(poverty_line_field)
  expect tab.is_disabled("Undo")
  tab.click(css("#band h2"))
  expect tab.has_text(css("#band h2"), "Band 3")
}

test "the download has what she typed just before, and Undo takes that back" {
  tab = open_tab("/")
  tab.click("Lowest Gini")
  tab.type("Title", "Mine")
  tab.click("Download CSV")
  expect tab.downloads()[0].text().contains("Title,Mine")
  tab.type("Title", "Ours")
  tab.click("Undo")
  expect tab.value("Title") == "Mine" and gini(tab)[0] == "0.3821"
}
