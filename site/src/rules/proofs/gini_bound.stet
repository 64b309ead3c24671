part of gini_bound

// What a Floor says of the households so far.
spec fn is_under(floor: Floor, poorer: [Group]) -> Bool {
  floor.income == total_income(poorer)
    and floor.area - floor.weight * min(top_income(poorer), floor.most)
      <= grain * double_area(poorer, headcount(poorer))
}

spec fn top_income(poorer: [Group]) -> Int { poorer.last()?.earns else 0 }

spec fn lower_weight(pivot: Int) -> Int {
  (pivot / grain + 1) * (pivot / grain * grain + 2 * (pivot % grain))
}

spec fn upper_weight(households: Int, pivot: Int) -> Int {
  richer = households - (pivot / grain + 1)
  richer * ((richer + 1) * grain - 2 * (pivot % grain))
}

// The least that a cut-off can add, between a band that ends by `most` and one that starts from
// `least`.
spec fn least_at_cut_off(lower: Int, upper: Int, least: Int, most: Int) -> Int {
  cut_off = if lower < upper { max(least, most) } else { least }
  lower * cut_off - upper * min(cut_off, most)
}

spec fn extends_at(before: Floor, band: Band, pivot: Int, after: Floor) -> Bool {
  0 <= pivot <= (band.households - 1) * grain
    and after.weight == upper_weight(band.households, pivot)
    and (after.most, after.income) == (band.most, before.income + band.income)
    and after.area
      == before.area
        + least_at_cut_off(lower_weight(pivot), before.weight, band.least, before.most)
        + ((2 * band.households - 1) * grain - 2 * pivot) * band.income
        + 2 * band.households * grain * before.income
}

spec fn extends(before: Floor, band: Band, after: Floor) -> Bool {
  any pivot: Count { extends_at(before, band, pivot, after) }
}

spec fn index_at(area: Int, square: Int) -> Int {
  if square <= 0 {
    0
  } else {
    gini.gini_scale - (gini.gini_scale * area + (square - 1) / 2) / square
  }
}

proof fn floor_bounds_the_index(actual: Curve, floor: Floor, area: Int) {
  require is_under(floor, actual.everyone), floor.weight >= 0
  require grain * (area - 1) < floor.area - floor.weight * floor.most
  claim defined_gini(actual.everyone)
    <= index_at(area, actual.survey.households * actual.survey.income)

  curve.totals_add_up(actual.spreads, actual.survey.bands)
  own = double_area(actual.everyone, headcount(actual.everyone))
  less_area_is_more_unequal(area, own, actual.survey.households * actual.survey.income)
}

proof fn less_area_is_more_unequal(less: Int, more: Int, square: Int) {
  require less <= more
  claim index_at(more, square) <= index_at(less, square)
}

proof fn floor_keeps_under(actual: Curve, at: Int, before: Floor, after: Floor) {
  require 0 <= at < actual.spreads.size, before.weight >= 0

  spec band = actual.survey.bands[at]
  spec poorer = joined(actual.spreads[..at])

  require is_under(before, poorer)
  require if band.households == 0 { after == before } else { extends(before, band, after) }

  claim is_under(after, joined(actual.spreads[..at + 1]))

  own = actual.spreads[at]
  prove joined(actual.spreads[..at + 1]) == poorer + own
  if band.households == 0 {
    empty_band_adds_nothing(poorer, own, band, before)
    return
  }

  prove every pivot: Count {
    if extends_at(before, band, pivot, after) { is_under(after, poorer + own) }
  } by {
    band_adds_enough(poorer, own, band, pivot, before, after)
  }
}

proof fn empty_band_adds_nothing(poorer: [Group], own: [Group], band: Band, floor: Floor) {
  require is_under(floor, poorer), floor.weight >= 0
  require fits(own, band), band.households == 0, groups.earn_no_more(poorer, own)
  claim is_under(floor, poorer + own)

  // Joining no households on leaves the area under the curve as it was.
  areas_join(poorer, own, 0)
}

proof fn band_adds_enough(
  poorer: [Group],
  own: [Group],
  band: Band,
  pivot: Int,
  before: Floor,
  after: Floor,
) {
  require is_under(before, poorer), before.weight >= 0, extends_at(before, band, pivot, after)
  require fits(own, band), groups.earn_no_more(poorer, own)
  claim is_under(after, poorer + own)

  (poorest, richest) = (own[0].earns, top_income(own))
  areas_join(poorer, own, band.households)
  pivot_gives_a_floor(own, poorest, richest, pivot)
  cut_off_adds_enough(
    lower_weight(pivot),
    before.weight,
    band.least,
    before.most,
    top_income(poorer),
    poorest,
  )
}

proof fn cut_off_adds_enough(
  lower: Int,
  upper: Int,
  least: Int,
  most: Int,
  below: Int,
  above: Int,
) {
  require lower >= 0, upper >= 0, below <= above, least <= above
  claim least_at_cut_off(lower, upper, least, most) <= lower * above - upper * min(below, most)
}

// A pivot between two households gives a weighted mean of their two floors.
proof fn pivot_gives_a_floor(own: [Group], least: Int, most: Int, pivot: Int) {
  spec households = headcount(own)

  require groups.all_earn_between(own, least, most), 0 <= pivot <= (households - 1) * grain

  claim grain * double_area(own, households)
    >= lower_weight(pivot) * least
      - upper_weight(households, pivot) * most
      + ((2 * households - 1) * grain - 2 * pivot) * total_income(own)

  (turn, part) = (pivot / grain, pivot % grain)
  (area, income) = (double_area(own, households), total_income(own))
  lines_give_a_floor(own, least, most, turn, households)
  lines_give_a_floor(own, least, most, turn + 1, households)
  early = under_lines(households, income, least, most, turn, households) - income
  late = under_lines(households, income, least, most, turn + 1, households) - income
  prove (grain - part) * area >= (grain - part) * early
  prove part * area >= part * late
}

// Twice the sum of the heights as far as `rank`, on the first line up to `turn` and then the
// second.
spec fn under_lines(
  households: Int,
  income: Int,
  least: Int,
  most: Int,
  turn: Int,
  rank: Int,
) -> Int {
  turn * (turn + 1) * least
    + (rank - turn) * (2 * income - (2 * households - rank - turn - 1) * most)
}

proof fn lines_give_a_floor(own: [Group], least: Int, most: Int, turn: Int, rank: Int) {
  require groups.all_earn_between(own, least, most), 0 <= turn <= rank <= headcount(own)
  claim double_area(own, rank) + lorenz(own, rank)
    >= under_lines(headcount(own), total_income(own), least, most, turn, rank)

  if rank == 0 { return }
  groups.limits_bound_the_curve(own, least, most, rank)
  if turn == rank {
    lines_give_a_floor(own, least, most, turn - 1, rank - 1)
  } else {
    lines_give_a_floor(own, least, most, turn, rank - 1)
  }
}

proof fn areas_join(poorer: [Group], richer: [Group], taken: Int) {
  require taken >= 0
  claim double_area(poorer + richer, headcount(poorer) + taken)
    == double_area(poorer, headcount(poorer))
      + 2 * taken * total_income(poorer)
      + double_area(richer, taken)

  if taken == 0 { return }

  areas_join(poorer, richer, taken - 1)
  groups.curves_join(poorer, richer, headcount(poorer) + taken - 1)
}
