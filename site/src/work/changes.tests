// The promise that Undo can bring back a table that she agreed to replace.
import test_tabs { BrowserTab, css, open_tab }
import ../helpers/page { enter, gini, import_bands, pick_example, undo_button }

with test_tabs

const her_gini: List<Text> = ["0.4578", "0.2333", "0.6783"]

// Imports two bands, and then asks for an example in their place.
fn import_and_pick_example(tab: BrowserTab) {
  import_bands(tab, "0,1000,300,150000\n1000,,700,2100000", "1,000")
  pick_example(tab, "Five wide bands")
}

fn undo_reaches_her_table(tab: BrowserTab) -> Bool {
  while tab.is_enabled(undo_button) {
    tab.press_in(undo_button, "enter")
    if gini(tab) == her_gini { return true }
  }

  false
}

test "Undo reaches her table after 400 small steps of a handle" {
  set_time_limit(10m)
  tab = open_tab("/")
  import_and_pick_example(tab)
  tab.click("Replace")
  tab.focus(css("#close-up .handle"))
  for key in ["shift+up", "shift+down"] {
    for _ in 0..200 { tab.press(key) }
  }

  expect undo_reaches_her_table(tab)
}

test "Undo still reaches her table if she undoes past it, and then makes a change" {
  tab = open_tab("/")
  import_and_pick_example(tab)
  tab.click("Replace")
  for _ in 0..2 { tab.click(undo_button) }
  tab.click("Lowest Gini")
  expect undo_reaches_her_table(tab)
}

test "the question says that a change in another tab ends Undo, as it does" {
  tab = open_tab("/")
  import_and_pick_example(tab)
  expect tab.has_text(css("dialog"), "A change in another tab also ends Undo.")
  tab.click("Replace")
  other = open_tab("/")
  expect tab.is_enabled(undo_button)
  enter(other, "Title", "Theirs")
  expect tab.is_disabled(undo_button) and tab.value("Title") == "Theirs"
}
