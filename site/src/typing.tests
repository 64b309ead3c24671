// What she has typed, but not yet entered, is never lost without a word.
import test_tabs { open_tab }
import ./helpers/page { enter, field_labels, gini, pick_example, survey_total }

with test_tabs

test "the browser asks before a reload loses a title that's being typed" {
  tab = open_tab("/")
  tab.type("Title", "Mine")
  tab.reload()
  expect tab.browser_messages() == ["Leave site?"]
}

test "in any field of the sheet, the browser asks about typing just until it's saved" {
  set_time_limit(120s)
  tab = open_tab("/")
  pick_example(tab, "A blank table")
  for at, label in field_labels(tab.screen()) {
    tab.type(label, "7")
    tab.reload()
    expect tab.browser_messages().size == at + 1

    tab.type(label, "8")
    tab.press(if at % 2 == 0 { "enter" } else { "tab" })
    tab.reload()
    expect tab.browser_messages().size == at + 1 and tab.value(label) == "8"
  }
}

test "a field that's typed just as it was leaves nothing to ask about or to undo" {
  tab = open_tab("/")
  enter(tab, survey_total, "200,000")
  expect tab.is_disabled("Undo")
  tab.reload()
  expect tab.browser_messages() == []
}

test "inside a field, Ctrl+Z is the browser's own, and the figures wait for Enter" {
  tab = open_tab("/")
  tab.click("Lowest Gini")
  tab.press_in(survey_total, "end")
  for key in ["0", "enter", "ctrl+z"] { tab.press(key) }
  expect tab.value(survey_total) == "200,000" and gini(tab) == []
  tab.press("enter")
  expect gini(tab)[0] == "0.3821"
}

test "typing outlasts another tab's change, unless that removes its band" {
  (first, second) = (open_tab("/"), open_tab("/"))
  first.type("Average income, band 1", "7,000")
  enter(second, "Households, band 1", "10")
  first.press("enter")
  expect second.value("Total income, band 1") == "70,000"

  first.type("Under, band 5", "900,000")
  second.click("Remove band 5")
  first.click("Add a band")
  expect first.value("Under, band 5") == ""
}
