import test_tabs { css, open_tab }
import ../helpers/page { enter, open_totals }

with test_tabs

test "the close-up starts at the poverty line's band, and steps through the others" {
  tab = open_tab("/")
  expect tab.texts(css("#band h2")) == ["Band 2 FJ$10,000 to under FJ$20,000"]
  expect tab.texts(css("#band .edge")) == ["15.2%", "48.3%", "FJ$10,000", "FJ$20,000"]
  expect tab.is_visible(
    "From 0 to 57,373 of its 66,200 households could be under the poverty line."
  )
  tab.click("Poorer band")
  expect tab.is_disabled("Poorer band") and tab.has_text(css("#band"), "All of this band is poor")
  for _ in 0..4 { tab.click("Richer band") }
  expect tab.is_disabled("Richer band")
    and tab.has_text(css("#band"), "Nobody in this band is poor")
  expect tab.texts(css("#band .edge")) == ["93.6%", "100.0%", "FJ$60,000", "FJ$212,000+"]
}

test "the close-up gives way when its own band can't be read, and then comes back" {
  tab = open_tab("/")
  enter(tab, "At least, band 2", "lots")
  expect tab.count(css("#band")) == 0
  tab.click("Undo")
  expect tab.texts(css("#band h2")) == ["Band 2 FJ$10,000 to under FJ$20,000"]
}

test "a band with nobody in it is passed over, and one with a single household can't be moved" {
  tab = open_totals("0,10,1,5\n10,20,0,0\n20,,2,45", "3")
  expect tab.is_visible("This band’s figures leave its curve no room to move.")
  expect tab.count(css("#lorenz .pin")) == 3 and tab.count(css(".handle")) == 1
  tab.click("Richer band")
  expect tab.texts(css("#band h2")) == ["Band 3 FJ$20 and over"]
}
