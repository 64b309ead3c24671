part of findings

// Neighbors can't both have the room at an unknown cut-off, but only one band ever needs it: either
// this one can be even, or all those before it can.
proof fn counts_add_up(bands: List<Band>, at: Size, line: Int, before: Int, count: Int) {
  require at < bands.size, survey.all_precede(bands)
  require is_possible_count(bands[..at], line, before), can_have_poor(bands[at], line, count)
  require (count == 0 and bands[at].income >= bands[at].households * line)
    or (before == bands[..at].sum(it => it.households) and bands[at].least < line)
  claim is_possible_count(bands[..at + 1], line, before + count)

  band = bands[at]
  if count == 0 and band.income >= band.households * line {
    level = if at == 0 { line } else { max(line, bands[at - 1].most) }
    even_band_adds(bands, at, line, before, 0, level, max(level, band.most))
  } else {
    all_can_be_poor(bands, at, line, band.least)
    prove every actual: List<Group> {
      if fits(actual, band) and poor_among(actual, line) == count {
        is_possible_under(bands[..at + 1], line, before + count, band.most)
      }
    } by {
      band_adds(bands, at, line, before, actual, band.least, band.most)
    }
  }
}

// As `is_possible_count`, with nobody earning more than `level`.
spec fn is_possible_under(bands: [Band], line: Int, count: Int, level: Int) -> Bool {
  any spreads: List<List<Group>> { is_example(spreads, bands, line, count, level) }
}

spec fn is_example(
  spreads: [List<Group>],
  bands: [Band],
  line: Int,
  count: Int,
  level: Int,
) -> Bool {
  opaque
  all_fit(spreads, bands)
    and are_in_order(spreads)
    and poor_among(joined(spreads), line) == count
    and every spread in spreads { all_earn_between(spread, 0, level) }
}

proof fn is_an_example(
  spreads: List<List<Group>>,
  bands: [Band],
  line: Int,
  count: Int,
  level: Int,
) {
  require is_example(spreads, bands, line, count, level)
  claim is_possible_under(bands, line, count, level)
}

proof fn is_possible(bands: [Band], line: Int, count: Int, level: Int) {
  require is_possible_under(bands, line, count, level)
  claim is_possible_count(bands, line, count)
}

proof fn all_can_be_poor(bands: List<Band>, at: Size, line: Cents, level: Cents) {
  require at <= bands.size, survey.all_precede(bands), level < line
  require bands.size <= Size.max_items(), bands[..at].sum(it => it.households) <= Int.max_value()
  require if at > 0 {
    bands[at - 1].least <= level and bands[at - 1].income <= bands[at - 1].households * level
  }

  claim is_possible_under(bands[..at], line, bands[..at].sum(it => it.households), level)

  if at == 0 {
    is_an_example([], bands[..at], line, 0, level)
    return
  }

  band = bands[at - 1]
  all_can_be_poor(bands, at - 1, line, band.least)
  even_band_adds(
    bands,
    at - 1,
    line,
    bands[..at - 1].sum(it => it.households),
    band.households,
    band.least,
    level,
  )
}

proof fn even_band_adds(
  bands: List<Band>,
  at: Size,
  line: Int,
  before: Int,
  count: Int,
  least: Int,
  most: Int,
) {
  require at < bands.size, is_possible_under(bands[..at], line, before, least), least <= most
  require bands[at].households * least <= bands[at].income <= bands[at].households * most
  require (line <= least and count == 0) or (most < line and count == bands[at].households)
  claim is_possible_under(bands[..at + 1], line, before + count, most)

  poverty.even_shares_keep_between(bands[at], least, most)
  prove every actual: List<Group> {
    if fits(actual, bands[at]) and all_earn_between(actual, least, most) {
      is_possible_under(bands[..at + 1], line, before + count, most)
    }
  } by {
    band_adds(bands, at, line, before, actual, least, most)
  }
}

proof fn band_adds(
  bands: List<Band>,
  at: Size,
  line: Int,
  before: Int,
  actual: List<Group>,
  least: Int,
  most: Int,
) {
  require at < bands.size, is_possible_under(bands[..at], line, before, least), least <= most
  require fits(actual, bands[at]), all_earn_between(actual, least, most)
  claim is_possible_under(bands[..at + 1], line, before + poor_among(actual, line), most)

  prove every spreads: List<List<Group>> {
    if is_example(spreads, bands[..at], line, before, least) {
      is_possible_under(bands[..at + 1], line, before + poor_among(actual, line), most)
    }
  } by {
    example_grows(spreads, bands[..at + 1], line, before, actual, least, most)
  }
}

proof fn example_grows(
  spreads: [List<Group>],
  bands: [Band],
  line: Int,
  before: Int,
  actual: List<Group>,
  least: Int,
  most: Int,
) {
  require bands.size > 0,
    is_example(spreads, bands[..bands.size - 1], line, before, least),
    least <= most
  require fits(actual, bands[bands.size - 1]), all_earn_between(actual, least, most)
  claim is_example(spreads + [actual], bands, line, before + poor_among(actual, line), most)
}
