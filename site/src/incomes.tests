// A band keeps whichever of its total and its average she typed last, and works out the other.
import test_tabs { BrowserTab, open_tab }
import ./pages { enter, gini, poor }

with test_tabs

const survey_total = "Survey total (households)"
const averages: List<Text> = ["6,600", "14,800", "26,300", "44,700", "98,000"]

fn open_printed() -> BrowserTab {
  tab = open_tab("/")
  for at, text in ["15.2%", "33.1%", "29.05%", "16.25%", "6.4%"] {
    enter(tab, "Households, band {at + 1}", text)
  }

  tab
}

test "averages that are typed just as they were shown stay when the survey total changes" {
  set_time_limit(120s)
  tab = open_printed()
  for at, text in averages { enter(tab, "Average income, band {at + 1}", text) }
  enter(tab, survey_total, "220,000")
  expect List.filled_by(5, at => tab.value("Average income, band {at + 1}")) == averages
  expect tab.value("Total income, band 1") == "220,704,000"
  expect gini(tab) == ["0.4043", "0.3821", "0.4170"] and poor(tab) == ["64,752", "33,440", "96,550"]
}

test "the totals stay if she only passes through the averages, or only presses Enter in them" {
  set_time_limit(120s)
  (tab, key) = (open_printed(), each("tab", "enter"))
  for at in 0..5 { tab.press_in("Average income, band {at + 1}", key) }
  enter(tab, survey_total, "220,000")
  expect tab.value("Total income, band 1") == "200,640,000"
  expect tab.value("Average income, band 1") == "6,000" and poor(tab)[0] == "79,680"
}

test "an average that's typed as it was shown, and left by Tab, is still hers after a reload" {
  tab = open_tab("/")
  tab.type("Average income, band 1", "6,600")
  tab.press("tab")
  tab.reload()
  enter(tab, "Households, band 1", "40,400")
  enter(tab, survey_total, "210,000")
  expect tab.value("Average income, band 1") == "6,600"
  expect tab.value("Total income, band 1") == "266,640,000"
  expect gini(tab) == ["0.4169", "0.3951", "0.4293"]
}

test "a total that's typed as it was shown stays when the band's households change" {
  tab = open_tab("/")
  tab.click("Examples")
  tab.click("Deciles with no cut-offs")
  tab.type("Total income, band 1", "108,000,000")
  enter(tab, "Households, band 1", "30,000")
  expect tab.value("Total income, band 1") == "108,000,000"
  expect tab.value("Average income, band 1") == "3,600"
}
