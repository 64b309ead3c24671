import test_tabs { css, open_tab }
import ../helpers/page {
  enter, gini, pick_example, poor, poverty_line_field, problems, redo_button, undo_button,
  was_replaced,
}

with test_tabs

const question = "Replace your table?"

test "finer bands narrow the range, and each misprint is named" {
  tab = open_tab("/")
  pick_example(tab, "The same in ten bands")
  expect "0.3821" < gini(tab)[1] < gini(tab)[2] < "0.4170"

  pick_example(tab, "A table with misprints")
  expect problems(tab) == [
    "Band 2 (FJ$10,000 to under FJ$25,000) and Band 3 (FJ$20,000 to under FJ$35,000) overlap.",
    "Band 4 (FJ$35,000 to under FJ$60,000) has an average income of FJ$4,470, which is too little for it.",
    "The bands’ households add up to 203,600, but the survey total is 200,000.",
  ]
}

test "an example only replaces typed figures if that's confirmed" {
  tab = open_tab("/")
  enter(tab, "Average income, band 1", "7,000")
  for (answer, average) in [("Cancel", "7,000"), ("Replace", "")] {
    pick_example(tab, "A blank table")
    tab.click(answer)
    expect tab.value("Average income, band 1") == average
  }

  expect tab.is_focused(css("#bands"))
}

test "the example of deciles assumes nine cut-offs" {
  tab = open_tab("/")
  pick_example(tab, "Deciles with no cut-offs")
  expect problems(tab) == [] and tab.count(css("#bands .assumed")) == 2 * 9
}

test "a poverty line is a figure of her own, which Cancel keeps" {
  tab = open_tab("/")
  enter(tab, poverty_line_field, "16,000")
  pick_example(tab, "A village of 14 households")
  expect tab.is_visible(question)
  tab.click("Cancel")
  expect tab.value(poverty_line_field) == "16,000" and poor(tab) == ["72,106", "43,640", "96,600"]
}

test "the example that's shown is only opened again once it's been shaped, and without a question" {
  tab = open_tab("/")
  pick_example(tab, "Five wide bands")
  expect not tab.is_visible(question) and not tab.is_visible(was_replaced)
  expect tab.is_disabled(undo_button)

  tab.click("Split")
  pick_example(tab, "Five wide bands")
  expect not tab.is_visible(question) and tab.is_visible(was_replaced) and gini(tab)[0] == "0.4043"
  tab.click(undo_button)
  expect gini(tab)[0] == "0.4076"
  tab.click(redo_button)
  expect gini(tab)[0] == "0.4043" and tab.is_disabled(redo_button)
}
