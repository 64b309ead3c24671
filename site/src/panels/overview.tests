import test_tabs { open_tab }
import ../helpers/page { gini }
import ../helpers/quintiles { assumed, open_quintiles_in_counts, ranges, starts, widest }

with test_tabs

test "the whole curve reaches each end of the range" {
  tab = open_tab("/")
  for (button, index) in [
    ("Lowest Gini", "0.3821"), ("Highest Gini", "0.4170"), ("All smooth", "0.4043"),
  ] {
    tab.click(button)
    expect gini(tab) == [index, "0.3821", "0.4170"]
    expect tab.attribute(button, "aria-pressed") == "true"
  }
}

test "the whole curve reaches each end of the range, and All smooth puts the cut-offs back" {
  tab = open_quintiles_in_counts()
  smooth = gini(tab)[0]
  for (button, index) in [
    ("Highest Gini", "0.4297"),
    ("Lowest Gini", "0.3676"),
    ("All smooth", smooth[..]),
  ] {
    tab.click(button)
    expect gini(tab)[0] == index and ranges(tab) == widest
    expect tab.attribute(button, "aria-pressed") == "true"
    expect (assumed(tab) == starts) == (button == "All smooth")
  }
}
