import test_tabs { css, open_tab }
import ../helpers/page { number, points }

with test_tabs

test "the curve is drawn through a pin at each published total" {
  tab = open_tab("/")
  expect tab.count(css("#lorenz .pin")) == 6

  // The example's running totals, as percentages of 200,000 households and FJ$5,415,580,000.
  for at, (households, income) in [
    (15.2, 3.705), (48.3, 21.796), (77.35, 50.012), (93.6, 76.837), (100.0, 100.0),
  ] {
    (x, y) = (70.0 + 5.0 * households, 514.0 - 5.0 * income)
    pin = "#lorenz .pin:nth-of-type({at + 2})"
    expect number(tab, pin, "cx").is_near(x, 0.02) and number(tab, pin, "cy").is_near(y, 0.02)

    end = points(tab, "#lorenz [data-band='{at + 1}'] .rope").last() else panic("it's empty")
    expect end.0.is_near(x, 0.02) and end.1.is_near(y, 0.02)
  }
}
