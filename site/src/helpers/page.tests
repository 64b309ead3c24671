// Helpers that open the page, use it and read it back.
import test_tabs { BrowserTab, css, open_blank_tab, open_tab, role }

pub const survey_total = "Survey total (households)"
pub const poverty_line_field = "Poverty line (per household)"

// Their tooltips have the same words.
pub const undo_button = role(:button, "Undo")
pub const redo_button = role(:button, "Redo")

pub const was_replaced = "The table was replaced. Undo brings the last one back."

// The households of "Fiji in five bands", as a publisher would print them.
pub const printed: List<Text> = ["15.2%", "33.1%", "29.05%", "16.25%", "6.4%"]

pub fn open_phone() -> BrowserTab {
  tab = open_blank_tab()
  tab.add_touch_screen()
  tab.resize(390, 800)
  tab.visit("/")
  tab
}

pub fn open_printed() -> BrowserTab {
  tab = open_tab("/")
  enter_households(tab, printed)
  tab
}

pub fn open_totals(cells: Str, total: Str, poverty_line: Str = "") -> BrowserTab {
  tab = open_tab("/")
  import_bands(tab, cells, total, poverty_line)
  tab
}

pub fn open_averages(cells: Str, total: Str, poverty_line: Str = "14,000") -> BrowserTab {
  tab = open_tab("/")
  import_bands(tab, cells, total, poverty_line, is_average: true)
  tab
}

pub fn import_bands(
  tab: BrowserTab,
  cells: Str,
  total: Str,
  poverty_line: Str = "",
  is_average: Bool = false,
) {
  tab.click("Use your bands")
  tab.paste("Cells from a spreadsheet", cells)
  finish_import(tab, total, poverty_line, is_average)
}

// Fills in the rest of an import that has its cells, and draws it.
pub fn finish_import(
  tab: BrowserTab,
  total: Str,
  poverty_line: Str = "",
  is_average: Bool = false,
) {
  if is_average { tab.click("The incomes are averages, and not totals") }
  tab.type("Households in the whole survey", total)
  if not poverty_line.is_empty() { tab.type("Poverty line, if there is one", poverty_line) }
  tab.click("Draw the curve")
}

pub fn pick_example(tab: BrowserTab, name: Str) {
  tab.click("Examples")
  tab.click(name)
}

pub fn enter(tab: BrowserTab, field: Str, text: Str) {
  tab.type(field, text)
  tab.press("enter")
}

pub fn enter_households(tab: BrowserTab, cells: [Text]) {
  for at, text in cells { enter(tab, "Households, band {at + 1}", text) }
}

// Takes hold of the close-up's curve at the middle of its room, which is by Band 2's handle on a
// fresh page.
pub fn grab_close_up(tab: BrowserTab) {
  pull_close_up(tab, 98.0)
  tab.pointer_down()
}

// Moves the pointer straight up or down from there. The room runs from a height of 28 to 168.
pub fn pull_close_up(tab: BrowserTab, y: F64) { tab.point_at(css("#close-up"), 331.0, y) }

// Pulls the close-up's curve straight, and keeps hold of it.
pub fn straighten(tab: BrowserTab) {
  grab_close_up(tab)
  for y in [80.0, 50.0, 5.0] { pull_close_up(tab, y) }
}

pub fn download(tab: BrowserTab) -> Text {
  tab.press_in("Download CSV", "enter")
  (tab.downloads().last() else panic("nothing was downloaded")).text()
}

// Each of these gives the estimate, the lowest and the highest.
pub fn gini(tab: BrowserTab) -> List<Text> { tab.texts(css("#gini strong, #gini dd")) }
pub fn poor(tab: BrowserTab) -> List<Text> { tab.texts(css("#poverty strong, #poverty dd")) }

pub fn problems(tab: BrowserTab) -> List<Text> { tab.texts(css("#bands .problems li")) }

// The numbers of the bands that are marked as at fault.
pub fn marked(tab: BrowserTab) -> List<Text> { tab.texts(css(".badge.danger")) }

// What the "Households" cells hold, and the counts that are shown beside them.
pub fn households(tab: BrowserTab) -> List<Text> {
  drawn = tab.count(css("[aria-label^='Households, band']"))
  List.filled_by(drawn, at => tab.value("Households, band {at + 1}"))
}

pub fn counts(tab: BrowserTab) -> List<Text> {
  tab.texts(css("#bands .count:not(:empty)")).map(it => it.replace("= ", ""))
}

// A screen gives each field as `<Label: "text">`.
pub fn field_labels(screen: Str) -> List<Text> {
  labels = screen.split('<').list()[1..].map(field => "{field.cut_text(": \"").0}")
  expect labels.size >= 3
  labels
}

// The corners of a polyline or a polygon.
pub fn points(tab: BrowserTab, selector: Str) -> List<(F64, F64)> {
  listed = tab.attribute(css(selector), "points") else panic("{selector} has no points")
  listed.split(' ').list().map(pair => {
    (x, y) = pair.cut(',')
    (float(x), float(y else ""))
  })
}

pub fn number(tab: BrowserTab, selector: Str, attribute: Str) -> F64 {
  float(tab.attribute(css(selector), attribute) else "")
}

fn float(text: Str) -> F64 { text.to_float() else panic("that isn't a number") }
