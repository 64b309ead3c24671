// A table of five averages with no limits, and helpers that read and move its assumed cut-offs.
import test_tabs { BrowserTab, css }
import ./page { gini, number, open_averages, poor }

// Where its cut-offs start, and their `ranges`, which no cut-off moves.
pub const starts: List<Text> = ["12,000", "21,000", "28,000", "48,000"]
pub const widest: List<Text> = ["0.3676", "0.4297", "17,143", "64,761"]

pub const first_cut_off = "Assumed cut-off between bands 1 and 2"

pub fn open_quintiles_in_counts() -> BrowserTab { open_averages(cells_with("40000"), "200,000") }

pub fn open_quintiles_in_percentages() -> BrowserTab {
  open_averages("% of households\tAverage income\n{cells_with("20 %")}", "200,000")
}

fn cells_with(households: Str) -> Text {
  [8000, 18000, 24500, 32000, 72000].map(average => "{households}\t{average}").join("\n")
}

// The lowest and the highest Gini, and then the same for the poor.
pub fn ranges(tab: BrowserTab) -> List<Text> { gini(tab)[1..] + poor(tab)[1..] }

// What each of a column's cells shows while it's blank.
pub fn stand_ins(tab: BrowserTab, column: Str) -> List<Text> {
  drawn = tab.count(css("[aria-label^='{column}, band']"))
  List.filled_by(drawn, at => tab.attribute("{column}, band {at + 1}", "placeholder") else "")
}

// The cut-offs that the table marks as assumed.
pub fn assumed(tab: BrowserTab) -> List<Text> {
  stand_ins(tab, "Under").filter_map(it => it.strip_suffix(" (assumed)").map(amount => "{amount}"))
}

// Takes the first cut-off to this height of the chart, and keeps hold of it.
pub fn pull_first(tab: BrowserTab, y: F64) {
  tab.point_at(css("#incomes"), 150.0, number(tab, "[aria-label='{first_cut_off}']", "cy"))
  tab.pointer_down()
  tab.point_at(css("#incomes"), 160.0, y)
}
