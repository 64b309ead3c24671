// The share of all income that the poorest or the richest households hold, worked out exactly and
// rounded once. A share is counted in thousandths, so 157 stands for 15.7%.
import ./curve { Curve, is_lower_at }
import ./findings { Finding }
import ./groups { Group, headcount, income_of_poorest, lorenz, total_income }
import ./survey { Survey }

pub type Tenths = Int where 0 <= it <= 10

// The nearest thousandth, with a half rounded up.
pub spec fn defined_share(part: Int, all: Int) -> Int {
  claim if all > 0 { -all < 2 * (result * all - 1000 * part) <= all }

  if all <= 0 { 0 } else { (2000 * part + all).floor_div(2 * all) }
}

// What the poorest tenths earn, in tenths of a cent. A household that straddles the cut counts in
// proportion, as it does on the drawn curve.
pub spec fn held_by_poorest(groups: [Group], tenths: Int) -> Int {
  cut = headcount(groups) * tenths
  (10 - cut % 10) * lorenz(groups, cut / 10) + (cut % 10) * lorenz(groups, cut / 10 + 1)
}

pub spec fn poorest_share(groups: [Group], tenths: Int) -> Int {
  defined_share(held_by_poorest(groups, tenths), 10 * total_income(groups))
}

pub spec fn richest_share(groups: [Group], tenths: Int) -> Int {
  all = 10 * total_income(groups)
  defined_share(all - held_by_poorest(groups, 10 - tenths), all)
}

pub fn share_of_poorest(shown: Curve, tenths: Tenths) -> Finding {
  claim result.estimate == poorest_share(shown.everyone, tenths)

  // No population that gives the same table has a share outside the range.
  claim every other: Curve {
    if other.survey == shown.survey {
      result.lowest <= poorest_share(other.everyone, tenths) <= result.highest
    }
  }

  // The range is no wider than it has to be.
  claim every end in [result.lowest, result.highest] {
    any other: Curve {
      other.survey == shown.survey and poorest_share(other.everyone, tenths) == end
    }
  }

  (equal, unequal) = (Curve.most_equal(shown.survey), poorest_at(shown.survey, tenths))
  prove every other: Curve {
    if other.survey == shown.survey {
      poorest_share(unequal.everyone, tenths)
        <= poorest_share(other.everyone, tenths)
        <= poorest_share(equal.everyone, tenths)
    }
  } by {
    lower_curve_favors_the_rich(other.everyone, equal.everyone, tenths)
    lower_curve_favors_the_rich(unequal.everyone, other.everyone, tenths)
  }

  Finding {
    lowest: share_between(unequal.everyone, 0, tenths),
    estimate: share_between(shown.everyone, 0, tenths),
    highest: share_between(equal.everyone, 0, tenths),
  }
}

pub fn share_of_richest(shown: Curve, tenths: Tenths) -> Finding {
  claim result.estimate == richest_share(shown.everyone, tenths)
  claim every other: Curve {
    if other.survey == shown.survey {
      result.lowest <= richest_share(other.everyone, tenths) <= result.highest
    }
  }

  claim every end in [result.lowest, result.highest] {
    any other: Curve {
      other.survey == shown.survey and richest_share(other.everyone, tenths) == end
    }
  }

  (equal, unequal) = (Curve.most_equal(shown.survey), poorest_at(shown.survey, 10 - tenths))
  prove every other: Curve {
    if other.survey == shown.survey {
      richest_share(equal.everyone, tenths)
        <= richest_share(other.everyone, tenths)
        <= richest_share(unequal.everyone, tenths)
    }
  } by {
    lower_curve_favors_the_rich(other.everyone, equal.everyone, 10 - tenths)
    lower_curve_favors_the_rich(unequal.everyone, other.everyone, 10 - tenths)
  }

  Finding {
    lowest: share_between(equal.everyone, 10 - tenths, 10),
    estimate: share_between(shown.everyone, 10 - tenths, 10),
    highest: share_between(unequal.everyone, 10 - tenths, 10),
  }
}

// The population whose poorest tenths hold the least.
fn poorest_at(survey: Survey, tenths: Tenths) -> Curve {
  claim result.survey == survey
  claim every other: Curve {
    if other.survey == survey {
      is_lower_at(result.everyone, other.everyone, headcount(result.everyone) * tenths / 10)
    }
  } by {
    curve.keeps_the_rules(result)
  }

  Curve.lowest_at(survey, survey.households * tenths / 10)
}

pub fn thousandths(part: i128, all: i128) -> Int {
  require all > 0
  claim result == defined_share(part, all)

  Int((part * 2000 + all).div_round(all * 2, :floor) else never)
}

fn share_between(groups: [Group], from: Tenths, to: Tenths) -> Int {
  claim if from == 0 { result == poorest_share(groups, to) }
  claim if to == 10 { result == richest_share(groups, 10 - from) }

  thousandths(held_below(groups, to) - held_below(groups, from), held_below(groups, 10))
}

fn held_below(groups: [Group], tenths: Tenths) -> i128 {
  claim result == held_by_poorest(groups, tenths)

  cut = groups.sum(group => group.households) * tenths
  (before, after) = (income_of_poorest(groups, cut / 10), income_of_poorest(groups, cut / 10 + 1))
  i128(before) * 10 + i128(after - before) * (cut % 10)
}

proof fn lower_curve_favors_the_rich(lower: [Group], upper: [Group], tenths: Tenths) {
  require is_lower_at(lower, upper, headcount(lower) * tenths / 10)
  claim poorest_share(lower, tenths) <= poorest_share(upper, tenths)
  claim richest_share(lower, 10 - tenths) >= richest_share(upper, 10 - tenths)

  prove held_by_poorest(lower, tenths) <= held_by_poorest(upper, tenths)
}
