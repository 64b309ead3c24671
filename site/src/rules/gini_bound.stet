// A Gini index that no population of a survey exceeds, wherever its unknown cut-offs lie.
//
// A band's curve is over two lines: one rises from its first pin at the lower cut-off, and one
// reaches its last pin at the upper. Going by the first line up to some pivot, and by the second
// after it, gives a floor for the area under the curve. That floor is linear in each cut-off, so
// it's least at one end of the cut-off's range. Any pivots give a safe bound, and the best give the
// highest index that there would be if a cut-off could fall between two cents.
import ./band { Band, fits }
import ./bisection { bisect }
import ./curve { Curve, all_fit, joined }
import ./gini { defined_gini, double_area, gini_from_area }
import ./groups { Cents, Count, Group, are_in_order, headcount, is_rising, lorenz, total_income }
import ./survey { Survey }
import ./trade_off { should_rise }

part proofs/gini_bound

// A pivot is counted in millionths of a household.
const grain = 1_000_000

// The area under the curve of the bands so far, doubled and counted in millionths, is at least
// `area` less `weight` for each cent that their richest household earns, which is `most` or less.
data Floor { area: i128 = 0, weight: i128 = 0, most: Cents = 0, income: Cents = 0 }

pub fn gini_bound(survey: Survey) -> Int {
  claim every other: Curve {
    if other.survey == survey { defined_gini(other.everyone) <= result }
  }

  var floor = Floor {}
  for at, band in survey.bands {
    invariant every other: Curve {
      if other.survey == survey { is_under(floor, joined(other.spreads[..at])) }
    }

    spec before = floor
    if band.households > 0 {
      floor = floor.extended(band, best_pivot(floor, band, survey.bands[at + 1..]))
    }

    prove every other: Curve {
      if other.survey == survey { is_under(floor, joined(other.spreads[..at + 1])) }
    } by {
      floor_keeps_under(other, at, before, floor)
    }
  }

  area = (floor.area - floor.weight * floor.most + grain - 1).floor_div(grain)
  prove every other: Curve {
    if other.survey == survey {
      defined_gini(other.everyone) <= index_at(area, survey.households * survey.income)
    }
  } by {
    floor_bounds_the_index(other, floor, area)
  }

  gini_from_area(area, i128(survey.households) * survey.income)
}

fn Floor.extended(self, band: Band, pivot: Count) -> Floor {
  require pivot <= (band.households - 1) * grain
  claim extends_at(self, band, pivot, result) and result.weight >= 0
  claim extends(self, band, result)

  (lower, upper) = weights(band, pivot)
  cut_off = @worst_cut_off(band, lower)
  at_cut_off = lower * cut_off - @weight * min(cut_off, @most)
  own = (i128(2 * band.households - 1) * grain - 2 * pivot) * band.income
  beneath = i128(2 * band.households) * grain * @income
  Floor {
    area: @area + at_cut_off + own + beneath,
    weight: upper,
    most: band.most,
    income: @income + band.income,
  }
}

// What a cent on the band's lower cut-off adds to its floor, and what one on its upper takes away.
fn weights(band: Band, pivot: Count) -> (i128, i128) {
  (poorer, part) = (i128(pivot / grain + 1), pivot % grain)
  richer = band.households - poorer
  (poorer * ((poorer - 1) * grain + 2 * part), richer * ((richer + 1) * grain - 2 * part))
}

// Where the next band would have to start for the floor to be least.
fn Floor.worst_cut_off(self, band: Band, lower: i128) -> Cents {
  if lower < @weight { max(band.least, @most) } else { band.least }
}

// A pivot is too low if the band's upper cut-off should be above the one that would put the corner
// of its lowest curve there.
fn best_pivot(floor: Floor, band: Band, later: [Band]) -> Count {
  bisect(0, (band.households - 1) * grain, pivot => {
    (lower, upper) = weights(band, pivot)
    poorer = pivot / grain + 1
    left = band.income - poorer * floor.worst_cut_off(band, lower)
    should_rise(band, later, F64(left) / F64(band.households - poorer), F64(upper) / F64(grain))
  })
}
