// A band keeps whichever of its total and its average she typed last, and works out the other.
import test_tabs { BrowserTab, css, open_tab }
import ./helpers/page { enter, gini, open_printed, pick_example, poor, survey_total }

with test_tabs

const averages: List<Text> = ["6,600", "14,800", "26,300", "44,700", "98,000"]

test "averages that are typed just as they were shown stay when the survey total changes" {
  set_time_limit(120s)
  tab = open_printed()
  for at, text in averages { enter(tab, "Average income, band {at + 1}", text) }
  enter(tab, survey_total, "220,000")
  expect List.filled_by(5, at => tab.value("Average income, band {at + 1}")) == averages
  expect tab.value("Total income, band 1") == "220,704,000"
  expect gini(tab) == ["0.4043", "0.3821", "0.4170"] and poor(tab) == ["64,752", "33,440", "96,550"]
}

test "the totals stay if she only passes through the averages, or only presses Enter in them" {
  set_time_limit(120s)
  (tab, key) = (open_printed(), each("tab", "enter"))
  for at in 0..5 { tab.press_in("Average income, band {at + 1}", key) }
  enter(tab, survey_total, "220,000")
  expect tab.value("Total income, band 1") == "200,640,000"
  expect tab.value("Average income, band 1") == "6,000" and poor(tab)[0] == "79,680"
}

test "an average that's typed as it was shown, and left by Tab, is still hers after a reload" {
  tab = open_tab("/")
  tab.type("Average income, band 1", "6,600")
  tab.press("tab")
  tab.reload()
  enter(tab, "Households, band 1", "40,400")
  enter(tab, survey_total, "210,000")
  expect tab.value("Average income, band 1") == "6,600"
  expect tab.value("Total income, band 1") == "266,640,000"
  expect gini(tab) == ["0.4169", "0.3951", "0.4293"]
}

test "a total that's typed as it was shown stays when the band's households change" {
  tab = open_tab("/")
  pick_example(tab, "Deciles with no cut-offs")
  tab.type("Total income, band 1", "108,000,000")
  enter(tab, "Households, band 1", "30,000")
  expect tab.value("Total income, band 1") == "108,000,000"
  expect tab.value("Average income, band 1") == "3,600"
}

type Typing = nothing | what_is_shown | a_digit_and_backspace | another_amount
type Leaving = enter | tab | another_field | elsewhere

// Gives what she has typed in the cell, if anything.
fn visit_cell(tab: BrowserTab, cell: Str, typing: Typing, leaving: Leaving) -> Text? {
  tab.focus(cell)
  match typing {
    :nothing => {}
    :what_is_shown => tab.type(cell, tab.value(cell))
    :a_digit_and_backspace => for key in ["end", "7", "backspace"] { tab.press(key) }
    :another_amount => tab.type(cell, "60")
  }

  text = tab.value(cell)
  match leaving {
    :enter | :tab => tab.press(leaving.name)
    :another_field => tab.click("Title")
    :elsewhere => tab.click(css("#bands h2"))
  }

  // In a blank cell, typing what's shown takes no keys.
  if typing == :nothing or (typing == :what_is_shown and text == "") { none } else { text }
}

test "however she types an income and leaves it, the last that she typed is the one that stays" {
  set_time_limit(120s)
  cells = ["Total income, band 1", "Average income, band 1"]
  (first, second) = (each(cells[0], cells[1]), each(cells[0], cells[1]))
  tab = open_tab("/")
  pick_example(tab, "A blank table")

  // With no households there's no average, so the cell that's worked out may be blank too.
  households = ["2", "0", "3"]
  var turn = 0
  for typing in Typing.all {
    for leaving in Leaving.all {
      enter(tab, first, "1200")
      typed = visit_cell(tab, second, typing, leaving)
      enter(tab, "Households, band 1", households[turn % 3])
      turn += 1

      (kept, text) = if typed is some(it) { (second, it) } else { (first, "1200") }
      expect tab.value(kept) == text
      expect tab.attribute(css(".cell.derived"), "aria-label")
        == cells.first_where(it => it != kept)
    }
  }
}
