// Helpers for the page tests.
import test_tabs { BrowserTab, css, open_tab }

// Each of these gives the estimate, the lowest and the highest.
pub fn gini(tab: BrowserTab) -> List<Text> { tab.texts(css("#gini strong, #gini dd")) }
pub fn poor(tab: BrowserTab) -> List<Text> { tab.texts(css("#poverty strong, #poverty dd")) }

pub fn problems(tab: BrowserTab) -> List<Text> { tab.texts(css("#bands .problems li")) }

pub fn enter(tab: BrowserTab, field: Str, text: Str) {
  tab.type(field, text)
  tab.press("enter")
}

pub fn download(tab: BrowserTab) -> Text {
  tab.press_in("Download CSV", "enter")
  (tab.downloads().last() else panic("nothing was downloaded")).text()
}

pub fn open_averages(cells: Str, total: Str, poverty_line: Str = "14,000") -> BrowserTab {
  tab = open_tab("/")
  tab.click("Use your bands")
  tab.paste("Cells from a spreadsheet", cells)
  tab.click("The incomes are averages, and not totals")
  tab.type("Households in the whole survey", total)
  tab.type("Poverty line, if there is one", poverty_line)
  tab.click("Draw the curve")
  tab
}

// The corners of a polyline or a polygon.
pub fn points(tab: BrowserTab, selector: Str) -> List<(F64, F64)> {
  listed = tab.attribute(css(selector), "points") else panic("{selector} has no points")
  listed.split(' ').list().map(pair => {
    (x, y) = pair.cut(',')
    (float(x), float(y else ""))
  })
}

pub fn number(tab: BrowserTab, selector: Str, attribute: Str) -> F64 {
  float(tab.attribute(css(selector), attribute) else "")
}

fn float(text: Str) -> F64 { text.to_float() else panic("that isn't a number") }
