// What she has typed, but not yet entered, is never lost without a word.
import test_tabs { css, open_tab }

with test_tabs

const cells = "Cells from a spreadsheet"

test "Escape closes the import, and keeps its cells until it's canceled" {
  tab = open_tab("/")
  tab.click("Use your bands")
  tab.type(cells, "0,10,1,5")
  tab.press("escape")
  tab.click("Use your bands")
  expect tab.value(cells) == "0,10,1,5"
  tab.click("Cancel")
  tab.click("Use your bands")
  expect tab.value(cells) == ""
}

test "the browser asks before a reload loses a title that's being typed" {
  tab = open_tab("/")
  tab.type("Title", "Mine")
  tab.reload()
  expect tab.browser_messages() == ["Leave site?"]
}
