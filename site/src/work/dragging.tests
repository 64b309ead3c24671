import test_tabs { open_tab }
import ../helpers/page { gini, grab_close_up, pull_close_up, straighten }

with test_tabs

test "a whole drag is one step to undo, and is kept after a reload" {
  tab = open_tab("/")
  straighten(tab)
  tab.pointer_up()
  tab.click("Undo")
  expect gini(tab)[0] == "0.4043" and tab.is_disabled("Undo")
  tab.press("ctrl+shift+z")
  tab.reload()
  expect gini(tab)[0] == "0.3975"
}

test "a press that changes nothing leaves nothing to undo" {
  tab = open_tab("/")
  tab.click("Smooth")
  grab_close_up(tab)
  tab.pointer_up()
  expect tab.is_disabled("Undo")
}

test "Undo in the middle of a drag ends the drag" {
  tab = open_tab("/")
  tab.click("Lowest Gini")
  tab.click("All smooth")
  straighten(tab)
  tab.press("ctrl+z")
  pull_close_up(tab, 150.0)
  tab.pointer_up()
  expect gini(tab)[0] == "0.3821"
}

test "Redo in the middle of a drag ends the drag" {
  tab = open_tab("/")
  tab.click("Highest Gini")
  tab.click("Undo")
  straighten(tab)
  tab.press("ctrl+shift+z")
  tab.pointer_up()
  expect gini(tab)[0] == "0.4170"
}
