import test_tabs { css, open_tab }
import ../helpers/page {
  counts, enter, field_labels, finish_import, gini, households, import_bands, open_averages,
  open_totals, poor, problems, survey_total, was_replaced,
}
import ../helpers/quintiles { open_quintiles_in_percentages }

with test_tabs

const cells = "Cells from a spreadsheet"

test "README.md's example gives the figures that it shows" {
  tab = open_totals(
    "0, 10000, 300, 1950000\n10000, , 700, 16800000",
    "1,000",
    poverty_line: "8,000",
  )
  expect tab.texts(css(".overview h2")) == ["Lorenz curve"] and tab.is_visible(was_replaced)
  expect gini(tab) == ["0.3861", "0.1960", "0.5723"] and poor(tab) == ["189", "57", "300"]
}

test "pasted bands replace the table, and Undo brings it back" {
  tab = open_totals("0\t100\t2\t50\n100\t\t2\t350", "4", poverty_line: "30")

  // The extremes are 25, 25, 175, 175 and 0, 50, 100, 250.
  expect gini(tab)[1..] == ["0.3750", "0.5000"] and poor(tab)[1..] == ["1", "2"]
  tab.click("Undo")
  expect gini(tab)[0] == "0.4043"
}

test "pasted bands keep the currency that was typed, and may be written in it" {
  tab = open_tab("/")
  enter(tab, "Currency", "WS$")
  import_bands(tab, "WS$0\tWS$100\t2\tWS$50\n100\t\t2\t350", "4", poverty_line: "WS$30")
  tab.click("Replace")
  expect tab.value("Currency") == "WS$" and problems(tab) == []
  expect tab.texts(css("#band h2")) == ["Band 1 WS$0 to under WS$100"]

  // The smooth curve gives band 1's households about 8 and 42, so one of the four is poor.
  expect tab.is_visible("25.0% under WS$30")

  // The example's title would call her figures made up.
  expect tab.value("Title") == ""
}

test "a file that's too large, or isn't text, is refused and leaves the cells alone" {
  tab = open_tab("/")
  tab.click("Use your bands")
  tab.add_file("good.csv", "text/csv", "0,,1,5".bytes)
  tab.add_file("large.csv", "text/csv", " ".repeat(200_001).bytes)
  tab.add_file("binary.csv", "text/csv", [0x50, 0x4b, 0xc3, 0x28])
  refusal = "That isn’t a table of bands in UTF-8 text. Paste its cells instead."
  for name in ["good.csv", "large.csv", "good.csv", "binary.csv"] {
    tab.drop_files(css(".drop-zone"), [name])
    expect tab.is_visible(refusal) == (name != "good.csv")
    expect tab.value(cells) == "0,,1,5"
  }
}

test "a file can give averages" {
  tab = open_tab("/")
  tab.click("Use your bands")
  tab.add_file(
    "bands.csv",
    "text/csv",
    "From,Under,Households,Mean\n0,100,2,25\n100,,2,175\n".bytes,
  )
  tab.drop_files(css(".drop-zone"), ["bands.csv"])
  finish_import(tab, "4", is_average: true)
  expect gini(tab)[1..] == ["0.3750", "0.5000"]
}

test "incomes are totals unless the box is ticked, whatever their heading says" {
  tab = open_totals("Households,Average income\n3,300\n2,800", "5")
  expect [1, 2].map(band => tab.value("Average income, band {band}")) == ["100", "400"]
  expect gini(tab)[1..] == ["0.3273", "0.4727"]
  expect tab.texts(css("#poverty p"))
    == ["To count them, give a poverty line below, such as 14,000."]
}

test "cells that aren't bands are refused, and the table is left alone" {
  tab = open_totals("0-100\t2\t50", "2")
  expect tab.is_visible("Band 1 has 3 columns, and needs 2 or 4.")
  tab.click("Cancel")
  expect gini(tab)[0] == "0.4043" and tab.is_disabled("Undo")
}

test "pasted bands only replace typed figures if that's confirmed" {
  tab = open_tab("/")
  enter(tab, "Average income, band 1", "7,000")
  import_bands(tab, "0,,2,50", "2")
  expect tab.is_visible("Replace your table?")

  // Declining keeps both the table and what was pasted.
  tab.press("escape")
  expect open_tab("/").value("Average income, band 1") == "7,000"
  tab.click("Draw the curve")
  tab.click("Replace")
  expect tab.value("Average income, band 1") == "25"
}

test "Escape closes the import, and keeps its cells until it's canceled" {
  tab = open_tab("/")
  tab.click("Use your bands")
  tab.type(cells, "0,10,1,5")
  tab.press("escape")
  tab.click("Use your bands")
  expect tab.value(cells) == "0,10,1,5"
  tab.click("Cancel")
  tab.click("Use your bands")
  expect tab.value(cells) == ""
}

test "any field of the import outlasts Escape, and is asked about before a reload" {
  tab = open_tab("/")
  tab.click("Use your bands")
  for at, label in field_labels(tab.screen().cut_text("[Cancel]").0) {
    tab.type(label, "7")
    tab.press("escape")
    tab.click("Use your bands")
    expect tab.value(label) == "7"

    tab.reload()
    expect tab.browser_messages().size == at + 1
    tab.click("Use your bands")
  }
}

test "an import that has been drawn leaves nothing to ask about" {
  tab = open_totals("0,10,1,5", "2")
  tab.click("Go to the table")
  expect tab.is_focused(css("#bands"))
  tab.reload()
  expect tab.browser_messages() == []
}

test "two columns of percentages are imported, and a typed average stays as the total changes" {
  tab = open_quintiles_in_percentages()
  expect households(tab) == List<Text>.filled(5, "20 %")
  expect counts(tab) == List<Text>.filled(5, "40,000")
  expect gini(tab)[1..] == ["0.3676", "0.4297"] and poor(tab)[1..] == ["17,143", "64,761"]

  enter(tab, survey_total, "100,000")
  expect counts(tab) == List<Text>.filled(5, "20,000") and poor(tab)[1..] == ["8,572", "32,380"]
  expect tab.value("Total income, band 1") == "160,000,000"
  expect tab.value("Average income, band 1") == "8000"
}

test "four columns of percentages are imported, as the hint says, and the counts are whole" {
  tab = open_averages("0,1000,30%,500\n1000,,70%,3000", "1,001", poverty_line: "800")
  expect counts(tab) == ["300", "701"]
  expect gini(tab)[1..] == ["0.2331", "0.6783"] and poor(tab)[1..] == ["113", "300"]
  tab.click("Use your bands")
  expect tab.has_text(css("form small"), "or percentages")
}
