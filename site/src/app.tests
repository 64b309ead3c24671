import test_tabs { css, open_tab }
import ./helpers/page { gini, grab_close_up, number, open_totals, points, poor, pull_close_up }

with test_tabs

test "the curve is drawn through a pin at each published total" {
  tab = open_tab("/")
  expect tab.count(css("#lorenz .pin")) == 6

  // The example's running totals, as percentages of 200,000 households and FJ$5,415,580,000.
  for at, (households, income) in [
    (15.2, 3.705), (48.3, 21.796), (77.35, 50.012), (93.6, 76.837), (100.0, 100.0),
  ] {
    (x, y) = (70.0 + 5.0 * households, 514.0 - 5.0 * income)
    pin = "#lorenz .pin:nth-of-type({at + 2})"
    expect number(tab, pin, "cx").is_near(x, 0.02) and number(tab, pin, "cy").is_near(y, 0.02)

    end = points(tab, "#lorenz [data-band='{at + 1}'] .rope").last() else panic("it's empty")
    expect end.0.is_near(x, 0.02) and end.1.is_near(y, 0.02)
  }
}

test "the estimates stand beside their ranges" {
  tab = open_tab("/")

  // Gastwirth's formulas give 0.38205 and 0.41699, and a list of every household gives 0.40428.
  expect gini(tab) == ["0.4043", "0.3821", "0.4170"]

  // All 30,400 of band 1 are poor. So are 86 of band 2's 200 steps, and at most 52/60 of that band.
  expect poor(tab) == ["58,866", "30,400", "87,773"]
  expect tab.is_visible("29.4% under FJ$14,000")

  (track, marker) = (tab.bounding_box(css("#gini .track")), tab.bounding_box(css("#gini .marker")))
  expect ((marker.x + marker.width / 2.0 - track.x) / track.width).is_near(222.0 / 349.0, 0.01)
}

test "the page fits a phone" {
  tab = open_tab("/")
  tab.resize(360, 740)
  expect not tab.overflows_horizontally(css("html"))
}

test "a hundred bands at the largest sizes can be dragged" {
  set_time_limit(120s)
  lines = List.filled_by(
    100,
    at => "{at * 10_000},{(at + 1) * 10_000},100000000,{(2 * at + 1) * 500_000_000_000}",
  )
  tab = open_totals(lines.join("\n"), "10,000,000,000", poverty_line: "502,500")
  expect tab.is_disabled("Add a band")

  // These incomes are uniform, so the index is a third.
  expect gini(tab) == ["0.3333", "0.3333", "0.3333"] and poor(tab)[0] == "5,025,000,000"
  grab_close_up(tab)
  for y in reverse 0..10 { pull_close_up(tab, 10.0 * F64(y) + 1.0) }
  expect poor(tab)[0] == "5,000,000,000"
}

test "random use never breaks the page" {
  set_time_limit(120s)
  open_tab("/").run_random_steps(80)
}

test "a band with nobody in it is passed over, and one with a single household can't be moved" {
  tab = open_totals("0,10,1,5\n10,20,0,0\n20,,2,45", "3")
  expect tab.is_visible("This band’s figures leave its curve no room to move.")
  expect tab.count(css("#lorenz .pin")) == 3 and tab.count(css(".handle")) == 1
  tab.click("Richer band")
  expect tab.texts(css("#band h2")) == ["Band 3 FJ$20 and over"]
}
