// Households that are given as percentages, on the page.
import test_tabs { BrowserTab, css, open_tab }
import ./helpers/downloads { band_totals }
import ./helpers/page {
  download, enter, enter_households, gini, open_averages, open_printed, pick_example, poor, printed,
  problems, survey_total,
}
import ./helpers/quintiles { open_quintiles_in_percentages }

with test_tabs

fn households(tab: BrowserTab) -> List<Text> {
  drawn = tab.count(css("[aria-label^='Households, band']"))
  List.filled_by(drawn, at => tab.value("Households, band {at + 1}"))
}

fn counts(tab: BrowserTab) -> List<Text> {
  tab.texts(css("#bands .count:not(:empty)")).map(it => it.replace("= ", ""))
}

fn marked(tab: BrowserTab) -> List<Text> { tab.texts(css(".badge.danger")) }

fn expect_five_bands(tab: BrowserTab) {
  expect households(tab) == printed
  expect counts(tab) == ["30,400", "66,200", "58,100", "32,500", "12,800"]
  expect gini(tab) == ["0.4043", "0.3821", "0.4170"] and poor(tab) == ["58,866", "30,400", "87,773"]
}

test "percentages give the example's own figures and file, and outlast a reload" {
  set_time_limit(120s)
  tab = open_tab("/")
  own = download(tab)
  expect counts(tab) == []
  enter_households(tab, printed)
  expect_five_bands(tab)
  expect download(tab) == own
  expect tab.attribute("Households, band 2", "aria-describedby") == "count-2"
  tab.reload()
  expect_five_bands(tab)
}

test "the counts follow the survey total, a typed income stays, and one Undo brings them back" {
  set_time_limit(120s)
  tab = open_printed()
  enter(tab, survey_total, "220,000")
  expect counts(tab) == ["33,440", "72,820", "63,910", "35,750", "14,080"]
  expect households(tab) == printed
  expect tab.value("Total income, band 1") == "200,640,000"
  expect tab.value("Average income, band 1") == "6,000"
  expect gini(tab)[1..] == ["0.3821", "0.4138"] and poor(tab)[1..] == ["43,370", "106,260"]
  tab.click("Undo")
  expect_five_bands(tab)
}

test "a count among percentages is named and marked" {
  tab = open_printed()
  enter(tab, "Households, band 3", "58,100")
  expect problems(tab) == [
    "Band 3 has a count of households, but Band 1 has a percentage, and a table can’t mix the two.",
  ]
  expect marked(tab) == ["3"] and gini(tab) == [] and counts(tab) == []
  expect tab.value("Average income, band 1") == ""
    and tab.value("Average income, band 3") == "26,300"
}

test "a percentage that can't be read is named and marked, and the survey total can't be one" {
  set_time_limit(120s)
  tab = open_printed()
  for text in ["33.125%", "133%", "-5%", "33,1%", "%"] {
    enter(tab, "Households, band 2", text)
    expect problems(tab) == [
      "Band 2 needs a percentage of households like 15.2%, from 0 to 100, with up to two decimal places.",
    ]
    expect marked(tab) == ["2"] and tab.value("Households, band 2") == text
  }

  enter(tab, "Households, band 2", "33.1%")
  enter(tab, survey_total, "100%")
  expect problems(tab)
    == ["The survey total needs a whole number of households, from 0 to 10 billion."]
  expect marked(tab) == [] and counts(tab) == []
}

test "a field keeps the focus as its count comes and goes, and a phone offers it a percent sign" {
  tab = open_printed()
  expect tab.is_focused("Households, band 5")
  enter(tab, "Households, band 5", "16.4%")
  expect tab.is_focused("Households, band 5") and counts(tab) == []
  expect tab.attribute("Households, band 5", "inputmode") == "text"
}

test "two columns of percentages are imported, and a typed average stays as the total changes" {
  tab = open_quintiles_in_percentages()
  expect households(tab) == List<Text>.filled(5, "20 %")
  expect counts(tab) == List<Text>.filled(5, "40,000")
  expect gini(tab)[1..] == ["0.3676", "0.4297"] and poor(tab)[1..] == ["17,143", "64,761"]

  enter(tab, survey_total, "100,000")
  expect counts(tab) == List<Text>.filled(5, "20,000") and poor(tab)[1..] == ["8,572", "32,380"]
  expect tab.value("Total income, band 1") == "160,000,000"
  expect tab.value("Average income, band 1") == "8000"
}

test "four columns of percentages are imported, as the hint says, and the counts are whole" {
  tab = open_averages("0,1000,30%,500\n1000,,70%,3000", "1,001", poverty_line: "800")
  expect counts(tab) == ["300", "701"]
  expect gini(tab)[1..] == ["0.2331", "0.6783"] and poor(tab)[1..] == ["113", "300"]
  tab.click("Use your bands")
  expect tab.has_text(css("form small"), "or percentages")
}

test "a sum that's too far from 100 is given, and no band is marked" {
  tab = open_quintiles_in_percentages()
  for (last, sum) in [("18.9%", "98.9%"), ("21.01%", "101.01%")] {
    enter(tab, "Households, band 5", last)
    expect problems(tab)
      == ["The bands’ percentages add up to {sum}, but have to add up to between 99% and 101%."]
    expect marked(tab) == [] and tab.count(css(".at-fault")) == 0 and gini(tab) == []
  }
}

test "a total that's revised in another tab changes the counts here" {
  tab = open_quintiles_in_percentages()
  enter(open_tab("/"), survey_total, "100,002")
  expect counts(tab) == ["20,001", "20,001", "20,000", "20,000", "20,000"]
}

test "a hundred percentages share the largest total" {
  set_time_limit(120s)
  lines = List.filled_by(100, at => "0.99%,{(2 * at + 1) * 5000}")
  tab = open_averages(lines.join("\n"), "9,999,999,902")

  // The table only draws the rows that are in view, but the file has them all.
  expect counts(tab)[..3] == ["100,000,000", "100,000,000", "99,999,999"]
  expect band_totals(download(tab), 100).map(it => it.0)
    == List.filled(2, 100_000_000) + List.filled(98, 99_999_999)
  enter(tab, survey_total, "10,000,000,000")
  expect counts(tab)[2] == "100,000,000" and gini(tab)[1] == "0.3333"
}

test "the longest count isn't cut off at any width, and its row stays put when it goes" {
  tab = open_averages("100%,5", "10,000,000,000", poverty_line: "")
  cell = css(".households")
  for width in [360, 768, 900, 1280] {
    tab.resize(width, 800)
    (room, count) = (tab.bounding_box(css("td:has(.households)")), tab.bounding_box(css(".count")))
    expect room.x <= count.x and count.x + count.width <= room.x + room.width
    expect not tab.overflows_horizontally(css("html"))

    height = tab.bounding_box(cell).height
    enter(tab, "Households, band 1", "50%")
    expect counts(tab) == [] and tab.bounding_box(cell).height.is_near(height, 0.5)
    enter(tab, "Households, band 1", "100%")
  }
}

test "random use never breaks a table of percentages" {
  set_time_limit(120s)
  open_quintiles_in_percentages().run_random_steps(40)
}

test "in a mix, a sort by averages moves nothing, and the odd band is still the one that's named" {
  set_time_limit(120s)
  (seventh, others) = each(("10", "10%"), ("10%", "20,000"))
  cells = List<Text>.filled_by(10, at => if at == 6 { seventh } else { others })
  tab = open_tab("/")
  pick_example(tab, "Deciles with no cut-offs")
  enter_households(tab, cells)
  tab.click("Sort by income")
  expect households(tab) == cells and tab.value("Average income, band 1") == "5,400"
  expect marked(tab) == ["7"] and problems(tab).size == 1
  expect problems(tab)[0].starts_with("Band 7 has")

  enter(tab, "Households, band 7", others)
  expect gini(tab) == ["0.3980", "0.3911", "0.4081"]
}
