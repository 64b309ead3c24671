// The figures that a curve gives, each beside the lowest and highest that its survey allows.
import ./curve { Curve, joined }
import ./gini { defined_gini, gini_of }
import ./groups { Cents }
import ./poverty { fewest_poor, most_poor, poor_among }

pub data Finding { lowest: Int, estimate: Int, highest: Int }

pub fn gini_index(shown: Curve) -> Finding {
  claim result.estimate == defined_gini(shown.everyone)

  // No population that gives the same table has an index outside the range.
  claim every other: Curve {
    if other.survey == shown.survey {
      result.lowest <= defined_gini(other.everyone) <= result.highest
    }
  }

  // The range is no wider than it has to be.
  claim any other: Curve {
    other.survey == shown.survey and defined_gini(other.everyone) == result.lowest
  }

  claim any other: Curve {
    other.survey == shown.survey and defined_gini(other.everyone) == result.highest
  }

  (equal, unequal) = (Curve.most_equal(shown.survey), Curve.most_unequal(shown.survey))
  prove every other: Curve {
    if other.survey == shown.survey {
      defined_gini(equal.everyone) <= defined_gini(other.everyone) <= defined_gini(unequal.everyone)
    }
  } by {
    // The other curve is under the most equal one.
    gini.lower_curve_is_more_unequal(other.everyone, equal.everyone)

    // It's also over the most unequal one.
    gini.lower_curve_is_more_unequal(unequal.everyone, other.everyone)
  }

  Finding {
    lowest: gini_of(equal.everyone),
    estimate: gini_of(shown.everyone),
    highest: gini_of(unequal.everyone),
  }
}

pub fn poor_households(shown: Curve, line: Cents) -> Finding {
  claim result.estimate == poor_among(shown.everyone, line)
  claim every other: Curve {
    if other.survey == shown.survey {
      result.lowest <= poor_among(other.everyone, line) <= result.highest
    }
  }

  var lowest = 0, highest = 0
  for at, band in shown.survey.bands {
    invariant every other: Curve {
      if other.survey == shown.survey {
        lowest <= poor_among(joined(other.spreads[..at]), line) <= highest
      }
    }

    lowest += fewest_poor(band, line)
    highest += most_poor(band, line)
  }

  estimate = shown.everyone.sum(group => if group.earns < line { group.households } else { 0 })
  Finding { lowest, estimate, highest }
}
