import test_tabs { BrowserTab, css, open_tab }
import ../helpers/page {
  counts, download, enter, enter_households, gini, households, marked, open_averages, open_printed,
  pick_example, poor, poverty_line_field, printed, problems, survey_total,
}
import ../helpers/quintiles {
  assumed, open_quintiles_in_counts, open_quintiles_in_percentages, ranges, stand_ins, starts,
  widest,
}

with test_tabs

test "bands that overlap are named, and there are no figures until they're mended" {
  tab = open_tab("/")
  tab.click("Split")
  enter(tab, "Under, band 2", "25000")
  expect problems(tab)
    == ["Band 2 (FJ$10,000 to under FJ$25,000) and Band 3 (FJ$20,000 to under FJ$35,000) overlap."]
  expect marked(tab) == ["2", "3"]
  expect gini(tab) == [] and tab.count(css(".rope")) == 0

  enter(tab, "Under, band 2", "20000")
  expect problems(tab) == [] and gini(tab)[0] == "0.4076"
}

test "a band with backwards limits is the one that's named and marked" {
  tab = open_tab("/")
  enter(tab, "Under, band 4", "30,000")
  expect problems(tab)[0]
    == "Band 4 (FJ$35,000 to under FJ$30,000) has to end above where it starts."
  expect tab.texts(css("#rejection li")) == problems(tab)
  expect marked(tab) == ["4"]
  expect tab.count(css(".at-fault")) == 5 and tab.count(css(".at-fault[aria-label$='band 4']")) == 5
}

test "a rejection doesn't move the table" {
  tab = open_tab("/")
  before = tab.bounding_box(css(".bench")).height
  enter(tab, survey_total, "5")
  expect tab.bounding_box(css(".bench")).height.is_near(before, 1.0)
}

test "a band can be removed, typed in again and sorted into its place" {
  tab = open_tab("/")
  tab.click("Remove band 4")
  expect problems(tab)
    == ["The bands’ households add up to 167,500, but the survey total is 200,000."]
  tab.click("Add a band")
  enter(tab, "At least, band 5", "35000")
  enter(tab, "Under, band 5", "60000")
  enter(tab, "Households, band 5", "32500")
  expect problems(tab) == ["Band 5 needs its income."]
  enter(tab, "Average income, band 5", "44700")

  // Band 4's "Under" is blank, so it takes the new band's "At least".
  expect problems(tab)[0]
    == "Band 4 (FJ$60,000 to under FJ$35,000) has to end above where it starts."
  tab.click("Sort by income")
  expect gini(tab) == ["0.4043", "0.3821", "0.4170"]
}

test "a poverty line on a band's limit gives an exact count, and a bad one gives none" {
  tab = open_tab("/")
  enter(tab, poverty_line_field, "20,000")
  expect poor(tab) == ["96,600", "96,600", "96,600"]
  expect tab.attribute(poverty_line_field, "aria-invalid") == "false"
  enter(tab, poverty_line_field, "lots")
  expect tab.attribute(poverty_line_field, "aria-invalid") == "true"
  expect poor(tab) == [] and gini(tab)[0] == "0.4043"
}

test "a new band starts where the last one ends" {
  tab = open_tab("/")
  tab.click("Remove band 5")
  tab.click("Add a band")
  expect tab.value("At least, band 5") == "60,000"
}

test "a table with no bands says so, and its first new band starts at 0" {
  tab = open_tab("/")
  pick_example(tab, "A blank table")
  tab.click("Remove band 1")
  expect tab.is_visible("Add a band to begin.") and problems(tab) == ["There are no bands yet."]
  tab.click("Add a band")
  expect tab.value("At least, band 1") == "0"
}

test "a currency that would run into the amounts is marked, and left out" {
  tab = open_tab("/")
  expect tab.attribute("Currency", "aria-invalid") == "false"
  enter(tab, "Currency", "FJ$000")
  expect tab.attribute("Currency", "aria-invalid") == "true"
    and tab.is_visible("29.4% under 14,000")
}

// The tests from here on have blank limits.

test "each cut-off starts at the geometric mean, and the ranges cover wherever it lies" {
  tab = open_quintiles_in_counts()
  marked = starts.map(it => "{it} (assumed)")
  expect stand_ins(tab, "At least") == ["0"] + marked
    and stand_ins(tab, "Under") == marked + ["no ceiling"]
  expect tab.count(css("#bands .assumed")) == 8 and ranges(tab) == widest
  expect tab.has_text(css(".summary"), "4 cut-offs were assumed")

  richest = tab.texts(css("#results tbody tr:last-child > *"))
  expect (richest[1], richest[3]) == ("23.3%", "36.2%")
}

test "typing a limit makes it a published one, and clearing it makes it unknown again" {
  set_time_limit(120s)
  tab = open_quintiles_in_counts()
  tab.click("Highest Gini")
  enter(tab, "Under, band 1", "12,000")
  expect assumed(tab).size == 3 and poor(tab)[1..] == ["40,000", "64,761"]
  expect stand_ins(tab, "At least")[1] == "12,000"

  for at in 1..4 { enter(tab, "Under, band {at + 1}", starts[at]) }
  expect assumed(tab) == [] and ranges(tab) == ["0.3676", "0.4112", "40,000", "57,142"]

  tab.click("Highest Gini")
  for at in 0..4 { enter(tab, "Under, band {at + 1}", "") }
  expect assumed(tab) == starts and ranges(tab) == widest
}

test "swapped averages are named and marked, and sorting mends them" {
  tab = open_quintiles_in_counts()
  enter(tab, "Average income, band 2", "24500")
  enter(tab, "Average income, band 3", "18000")
  expect problems(tab) == [
    "Band 2 and Band 3 are out of order: someone in the first earns at least FJ$24,500, "
      + "and someone in the second earns at most FJ$18,000.",
  ]
  expect marked(tab) == ["2", "3"] and stand_ins(tab, "Under")[0] == "unknown"
  tab.click("Sort by income")
  expect ranges(tab) == widest
}

// The rest have households that are given as percentages.

fn expect_five_bands(tab: BrowserTab) {
  expect households(tab) == printed
  expect counts(tab) == ["30,400", "66,200", "58,100", "32,500", "12,800"]
  expect gini(tab) == ["0.4043", "0.3821", "0.4170"] and poor(tab) == ["58,866", "30,400", "87,773"]
}

test "percentages give the example's own figures and file, and outlast a reload" {
  set_time_limit(120s)
  tab = open_tab("/")
  own = download(tab)
  expect counts(tab) == []
  enter_households(tab, printed)
  expect_five_bands(tab)
  expect download(tab) == own
  expect tab.attribute("Households, band 2", "aria-describedby") == "count-2"
  tab.reload()
  expect_five_bands(tab)
}

test "the counts follow the survey total, a typed income stays, and one Undo brings them back" {
  set_time_limit(120s)
  tab = open_printed()
  enter(tab, survey_total, "220,000")
  expect counts(tab) == ["33,440", "72,820", "63,910", "35,750", "14,080"]
  expect households(tab) == printed
  expect tab.value("Total income, band 1") == "200,640,000"
  expect tab.value("Average income, band 1") == "6,000"
  expect gini(tab)[1..] == ["0.3821", "0.4138"] and poor(tab)[1..] == ["43,370", "106,260"]
  tab.click("Undo")
  expect_five_bands(tab)
}

test "a count among percentages is named and marked" {
  tab = open_printed()
  enter(tab, "Households, band 3", "58,100")
  expect problems(tab) == [
    "Band 3 has a count of households, but Band 1 has a percentage, and a table can’t mix the two.",
  ]
  expect marked(tab) == ["3"] and gini(tab) == [] and counts(tab) == []
  expect tab.value("Average income, band 1") == ""
    and tab.value("Average income, band 3") == "26,300"
}

test "a percentage that can't be read is named and marked, and the survey total can't be one" {
  set_time_limit(120s)
  tab = open_printed()
  for text in ["33.125%", "133%", "-5%", "33,1%", "%"] {
    enter(tab, "Households, band 2", text)
    expect problems(tab) == [
      "Band 2 needs a percentage of households like 15.2%, from 0 to 100, with up to two decimal places.",
    ]
    expect marked(tab) == ["2"] and tab.value("Households, band 2") == text
  }

  enter(tab, "Households, band 2", "33.1%")
  enter(tab, survey_total, "100%")
  expect problems(tab)
    == ["The survey total needs a whole number of households, from 0 to 10 billion."]
  expect marked(tab) == [] and counts(tab) == []
}

test "a field keeps the focus as its count comes and goes, and a phone offers it a percent sign" {
  tab = open_printed()
  expect tab.is_focused("Households, band 5")
  enter(tab, "Households, band 5", "16.4%")
  expect tab.is_focused("Households, band 5") and counts(tab) == []
  expect tab.attribute("Households, band 5", "inputmode") == "text"
}

test "a sum that's too far from 100 is given, and no band is marked" {
  tab = open_quintiles_in_percentages()
  for (last, sum) in [("18.9%", "98.9%"), ("21.01%", "101.01%")] {
    enter(tab, "Households, band 5", last)
    expect problems(tab)
      == ["The bands’ percentages add up to {sum}, but have to add up to between 99% and 101%."]
    expect marked(tab) == [] and tab.count(css(".at-fault")) == 0 and gini(tab) == []
  }
}

test "a total that's revised in another tab changes the counts here" {
  tab = open_quintiles_in_percentages()
  enter(open_tab("/"), survey_total, "100,002")
  expect counts(tab) == ["20,001", "20,001", "20,000", "20,000", "20,000"]
}

test "the longest count isn't cut off at any width, and its row stays put when it goes" {
  tab = open_averages("100%,5", "10,000,000,000", poverty_line: "")
  cell = css(".households")
  for width in [360, 768, 900, 1280] {
    tab.resize(width, 800)
    (room, count) = (tab.bounding_box(css("td:has(.households)")), tab.bounding_box(css(".count")))
    expect room.x <= count.x and count.x + count.width <= room.x + room.width
    expect not tab.overflows_horizontally(css("html"))

    height = tab.bounding_box(cell).height
    enter(tab, "Households, band 1", "50%")
    expect counts(tab) == [] and tab.bounding_box(cell).height.is_near(height, 0.5)
    enter(tab, "Households, band 1", "100%")
  }
}

test "in a mix, a sort by averages moves nothing, and the odd band is still the one that's named" {
  set_time_limit(120s)
  (seventh, others) = each(("10", "10%"), ("10%", "20,000"))
  cells = List<Text>.filled_by(10, at => if at == 6 { seventh } else { others })
  tab = open_tab("/")
  pick_example(tab, "Deciles with no cut-offs")
  enter_households(tab, cells)
  tab.click("Sort by income")
  expect households(tab) == cells and tab.value("Average income, band 1") == "5,400"
  expect marked(tab) == ["7"] and problems(tab).size == 1
  expect problems(tab)[0].starts_with("Band 7 has")

  enter(tab, "Households, band 7", others)
  expect gini(tab) == ["0.3980", "0.3911", "0.4081"]
}
