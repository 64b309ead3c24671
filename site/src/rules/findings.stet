// The figures that a curve gives, each beside the lowest and highest that its survey allows.
import ./band { Band, fits, precedes }
import ./curve { Curve, all_fit, joined }
import ./gini { defined_gini, gini_of }
import ./gini_bound { gini_bound }
import ./groups { Cents, Group, all_earn_between, are_in_order, earn_no_more }
import ./poverty { can_have_poor, fewest_poor, most_poor, poor_among }
import ./survey { Survey }

part proofs/findings

pub data Finding { lowest: Int, estimate: Int, highest: Int }

pub fn gini_index(shown: Curve) -> Finding {
  claim result.estimate == defined_gini(shown.everyone)

  // No population that gives the same table has an index outside the range.
  claim every other: Curve {
    if other.survey == shown.survey {
      result.lowest <= defined_gini(other.everyone) <= result.highest
    }
  }

  // The range is no wider than it has to be.
  claim any other: Curve {
    other.survey == shown.survey and defined_gini(other.everyone) == result.lowest
  }

  // Where a cut-off is unknown, the highest may be a little above any population's.
  claim if every at in 0..shown.survey.bands.size { not shown.survey.is_unknown_after(at) } {
    any other: Curve {
      other.survey == shown.survey and defined_gini(other.everyone) == result.highest
    }
  }

  // Even then it depends on the table alone, and not on what's assumed.
  claim if highest_gini(shown.survey) returns highest { result.highest == highest }

  equal = Curve.most_equal(shown.survey)
  prove every other: Curve {
    if other.survey == shown.survey { defined_gini(equal.everyone) <= defined_gini(other.everyone) }
  } by {
    // The other curve is under the most equal one.
    gini.lower_curve_is_more_unequal(other.everyone, equal.everyone)
  }

  Finding {
    lowest: gini_of(equal.everyone),
    estimate: gini_of(shown.everyone),
    highest: highest_gini(shown.survey),
  }
}

fn highest_gini(survey: Survey) -> Int {
  claim every other: Curve {
    if other.survey == survey { defined_gini(other.everyone) <= result }
  }

  if not survey.unknown_cut_offs().is_empty() { return gini_bound(survey) }

  unequal = Curve.most_unequal_with_known_cut_offs(survey)
  prove every other: Curve {
    if other.survey == survey {
      defined_gini(other.everyone) <= defined_gini(unequal.everyone)
    }
  } by {
    // The other curve is over the most unequal one.
    gini.lower_curve_is_more_unequal(unequal.everyone, other.everyone)
  }

  gini_of(unequal.everyone)
}

// Some population that fits the bands, in order, has just this many poor.
pub spec fn is_possible_count(bands: [Band], line: Int, count: Int) -> Bool {
  any spreads: List<List<Group>> {
    all_fit(spreads, bands) and are_in_order(spreads) and poor_among(joined(spreads), line) == count
  }
}

pub fn poor_households(shown: Curve, line: Cents) -> Finding {
  claim result.estimate == poor_among(shown.everyone, line)
  claim every other: Curve {
    if other.survey == shown.survey {
      result.lowest <= poor_among(other.everyone, line) <= result.highest
    }
  }

  // The range is no wider than it has to be.
  claim is_possible_count(shown.survey.bands, line, result.lowest)
  claim is_possible_count(shown.survey.bands, line, result.highest)

  proof is_an_example([], [], line, 0, 0)
  proof is_possible([], line, 0, 0)
  var lowest = 0, highest = 0
  for at, band in shown.survey.bands {
    invariant every other: Curve {
      if other.survey == shown.survey {
        lowest <= poor_among(joined(other.spreads[..at]), line) <= highest
      }
    }

    invariant is_possible_count(shown.survey.bands[..at], line, lowest)
    invariant is_possible_count(shown.survey.bands[..at], line, highest)

    // Either everyone so far is counted as poor, or nobody later will be.
    invariant lowest == shown.survey.bands[..at].sum(it => it.households)
      or every later in shown.survey.bands[at..] { later.income >= later.households * line }
    invariant highest == shown.survey.bands[..at].sum(it => it.households)
      or every later in shown.survey.bands[at..] { later.least >= line }

    (fewest, most) = (fewest_poor(band, line), most_poor(band, line))
    proof counts_add_up(shown.survey.bands, at, line, lowest, fewest)
    proof counts_add_up(shown.survey.bands, at, line, highest, most)
    prove every later in shown.survey.bands[at + 1..] {
      (fewest == band.households or later.income >= later.households * line)
        and (most == band.households or later.least >= line)
    } by {
      prove precedes(band, later)
    }

    lowest += fewest
    highest += most
  }

  estimate = shown.everyone.sum(group => if group.earns < line { group.households } else { 0 })
  Finding { lowest, estimate, highest }
}
