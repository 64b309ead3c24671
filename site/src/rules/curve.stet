// A whole Lorenz curve. Its type asks only that each band's households fit that band, in order,
// so a claim about every Curve covers every population that the survey could have come from.
import ./band { Band, fits }
import ./cut_offs { Placing, assumed_bands, narrows }
import ./groups {
  Cents, Count, Group, are_in_order, headcount, is_rising, lies_under, lorenz, total_income,
}
import ./shape { Shape }
import ./survey { Survey }

part proofs/curve

// `spreads` has the households of each band, and `everyone` has them all in one list. `assumed`
// has the bands between the cut-offs that they were shaped in, which no range may depend on.
pub type Curve {
  pub readonly survey: Survey,
  pub readonly assumed: List<Band>,
  pub readonly spreads: List<List<Group>>,
  pub readonly everyone: List<Group>,
}
  claim all_fit(@spreads, @survey.bands) and @everyone == joined(@spreads)
  claim are_in_order(@spreads)

// The page's three rules about curves follow from the claim above.
pub proof fn keeps_the_rules(curve: Curve) {
  spec bands = curve.survey.bands

  // It passes through the published totals at the end of every band.
  claim every pin in 0..=bands.size {
    lorenz(curve.everyone, bands[..pin].sum(it => it.households))
      == bands[..pin].sum(it => it.income)
  }

  // No household earns less than one that comes before it.
  claim is_rising(curve.everyone)

  // Its households, which are counted in whole numbers, add up to the survey's total.
  claim headcount(curve.everyone) == curve.survey.households

  prove every pin in 0..=bands.size {
    lorenz(curve.everyone, bands[..pin].sum(it => it.households))
      == bands[..pin].sum(it => it.income)
  } by {
    passes_through(curve.spreads, bands, pin)
  }

  totals_add_up(curve.spreads, bands)
  rises_across_bands(curve.spreads)
}

pub spec fn all_fit(spreads: [List<Group>], bands: [Band]) -> Bool {
  spreads.size == bands.size and every at in 0..bands.size { fits(spreads[at], bands[at]) }
}

pub spec fn joined(spreads: [List<Group>]) -> [Group] {
  last = spreads.last() else return []
  joined(spreads[..spreads.size - 1]) + last
}

pub fn Curve.shaped(survey: Survey, shapes: [Shape], placings: [Placing]) -> Curve {
  require shapes.size == survey.bands.size
  claim result.survey == survey

  // Every household keeps within the cut-offs that are shown as assumed.
  claim all_fit(result.spreads, result.assumed) and narrows(result.assumed, survey.bands)

  assumed = assumed_bands(survey, placings)
  Curve.of(survey, assumed, List.filled_by(shapes.size, at => shapes[at].spread(assumed[at])))
}

// The value that's assumed for the cut-off above a band, or none if that isn't unknown.
pub fn Curve.assumed_after(self, at: Int) -> Cents? {
  if @survey.is_unknown_after(at) { @assumed[at].most } else { none }
}

pub fn Curve.most_equal(survey: Survey) -> Curve {
  claim result.survey == survey
  claim every other: Curve {
    if other.survey == survey { lies_under(other.everyone, result.everyone) }
  }

  spreads = survey.bands.map(it => it.even())
  prove every other: Curve {
    if other.survey == survey { lies_under(other.everyone, joined(spreads)) }
  } by {
    prove every at in 0..spreads.size { lies_under(other.spreads[at], spreads[at]) } by {
      band.extremes_enclose(survey.bands[at], other.spreads[at])
    }

    joins_under(other.spreads, spreads)
  }

  Curve.of(survey, survey.bands, spreads)
}

// Two neighbors can't both have all the room at an unknown cut-off, so no one curve is the lowest
// everywhere. This one is the lowest on both sides of the household that comes after `rank`.
pub fn Curve.lowest_at(survey: Survey, rank: Count) -> Curve {
  claim result.survey == survey
  claim every other: Curve {
    if other.survey == survey { is_lower_at(result.everyone, other.everyone, rank) }
  }

  (bands, at) = (survey.bands, band_after(survey.bands, rank))
  spreads =
    List.filled_by(bands.size, it => if it == at { bands[it].split() } else { bands[it].even() })
  prove every other: Curve {
    if other.survey == survey { is_lower_at(joined(spreads), other.everyone, rank) }
  } by {
    if at < bands.size { band.extremes_enclose(bands[at], other.spreads[at]) }
    one_band_decides(spreads, other.spreads, bands, at, rank)
  }

  Curve.of(survey, bands, spreads)
}

pub spec fn is_lower_at(lower: [Group], upper: [Group], rank: Int) -> Bool {
  headcount(lower) == headcount(upper)
    and total_income(lower) == total_income(upper)
    and lorenz(lower, rank) <= lorenz(upper, rank)
    and lorenz(lower, rank + 1) <= lorenz(upper, rank + 1)
}

// The band of the household that comes after `rank`. It's past the last band if there's none.
fn band_after(bands: [Band], rank: Count) -> Size {
  claim result <= bands.size and bands[..result].sum(it => it.households) <= rank
  claim if result < bands.size { rank < bands[..result + 1].sum(it => it.households) }

  var households = 0
  for at, band in bands {
    households += band.households
    if rank < households { return at }
  }

  bands.size
}

// Where no cut-off is unknown, one curve is the lowest everywhere.
pub fn Curve.most_unequal_with_known_cut_offs(survey: Survey) -> Curve {
  proved require every at in 0..survey.bands.size { not survey.is_unknown_after(at) }
  claim result.survey == survey
  claim every other: Curve {
    if other.survey == survey { lies_under(result.everyone, other.everyone) }
  }

  spreads = survey.bands.map(it => it.split())
  prove every other: Curve {
    if other.survey == survey { lies_under(joined(spreads), other.everyone) }
  } by {
    prove every at in 0..spreads.size { lies_under(spreads[at], other.spreads[at]) } by {
      band.extremes_enclose(survey.bands[at], other.spreads[at])
    }

    joins_under(spreads, other.spreads)
  }

  Curve.of(survey, survey.bands, spreads)
}

fn Curve.of(survey: Survey, assumed: [Band], take spreads: List<List<Group>>) -> Curve {
  proved require all_fit(spreads, survey.bands), are_in_order(spreads)
  claim result.survey == survey and result.assumed == assumed and result.spreads == old spreads

  var everyone = List<Group>()
  for spread in spreads { everyone.extend(spread) }

  Curve { survey, assumed, spreads, everyone }
}
