// A press that leaves a field saves it, and still acts on what she pressed.
import test_tabs { BrowserTab, css, open_tab }
import ./pages { gini, number, poor }

with test_tabs

const line = "Poverty line (per household)"

// Takes hold of a chart's handle, and drags it straight up to the top.
fn drag_up(tab: BrowserTab, chart: Str, label: Str) {
  handle = "{chart} [aria-label='{label}']"
  (x, y) = (number(tab, handle, "cx"), number(tab, handle, "cy"))
  tab.point_at(css(chart), x, y)
  tab.pointer_down()
  for height in [y - 10.0, 2.0] { tab.point_at(css(chart), x, height) }
  tab.pointer_up()
}

test "a drag in the close-up saves the poverty line, and moves the curve" {
  tab = open_tab("/")
  tab.type(line, "16,000")
  drag_up(tab, "#close-up", "Curve in band 2")
  expect gini(tab)[0] == "0.3975" and poor(tab)[0] == "96,600"
  tab.reload()
  expect tab.value(line) == "16,000" and tab.browser_messages() == []
}

test "a drag on the main chart saves the title, and moves the curve" {
  tab = open_tab("/")
  tab.type("Title", "Mine")
  drag_up(tab, "#lorenz", "Curve in band 2")
  expect gini(tab)[0] == "0.3975" and tab.texts(css(".overview h2")) == ["Mine"]
}

test "Split acts on the band that it was beside, though the new line is in another" {
  tab = open_tab("/")
  tab.type(line, "26,000")
  tab.click("Split")
  expect gini(tab)[0] == "0.4076" and poor(tab)[0] == "126,812"
  expect tab.has_text(css("#band h2"), "Band 2")
    and tab.attribute("Split", "aria-pressed") == "true"
  tab.click("Richer band")
  expect tab.attribute("Smooth", "aria-pressed") == "true"
}
