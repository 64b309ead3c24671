// One income band, and the ways to share its total among its households.
import ./groups {
  Cents, Count, Group, all_earn_between, headcount, is_rising, lies_under, lorenz, total_income,
}

// Each household earns from `least` to `most`, and together they earn `income`.
pub data Band { households: Count, income: Cents, least: Cents, most: Cents }
  where least <= most and i128(households) * least <= income <= i128(households) * most

// Whether these could be the band's households.
pub spec fn fits(groups: [Group], band: Band) -> Bool {
  headcount(groups) == band.households
    and total_income(groups) == band.income
    and all_earn_between(groups, band.least, band.most)
    and is_rising(groups)
}

// The two may overlap, but neither reaches past the other's average.
pub spec fn precedes(poorer: Band, richer: Band) -> Bool {
  poorer.least <= richer.least
    and poorer.most <= richer.most
    and poorer.income <= poorer.households * richer.least
    and richer.income >= richer.households * poorer.most
}

// The most unequal sharing. Every household is at one of the limits, but for one that takes what's
// left over.
pub fn Band.split(self) -> List<Group> {
  claim fits(result, self)
  claim every rank in 0..=@households {
    lorenz(result, rank) == max(rank * @least, @income - (@households - rank) * @most)
  }

  spare = @income - @households * @least
  if spare == 0 { return [Group { households: @households, earns: @least }] }

  width = @most - @least
  rich = (spare - 1) / width
  [
    Group { households: @households - rich - 1, earns: @least },
    Group { households: 1, earns: @least + spare - rich * width },
    Group { households: rich, earns: @most },
  ]
}

// The most equal sharing. Every household earns the average, to within a cent.
pub fn Band.even(self) -> List<Group> {
  claim fits(result, self)
  spec mean = @income / max(@households, 1)
  claim every rank in 0..=@households {
    lorenz(result, rank) == max(rank * mean, @income - (@households - rank) * (mean + 1))
  }

  if @households == 0 { return [] }

  (average, odd_cents) = (@income / @households, @income % @households)
  if odd_cents == 0 { return [Group { households: @households, earns: average }] }
  [
    Group { households: @households - odd_cents, earns: average },
    Group { households: odd_cents, earns: average + 1 },
  ]
}

// However a band's income is really shared, its curve lies between those two.
pub proof fn extremes_enclose(band: Band, actual: [Group]) {
  require fits(actual, band)
  claim if band.split() returns split { lies_under(split, actual) }
  claim if band.even() returns even { lies_under(actual, even) }

  spec mean = band.income / max(band.households, 1)
  prove every rank in 0..=band.households {
    max(rank * band.least, band.income - (band.households - rank) * band.most)
      <= lorenz(actual, rank)
  } by {
    groups.limits_bound_the_curve(actual, band.least, band.most, rank)
  }

  prove every rank in 0..=band.households {
    lorenz(actual, rank) <= max(rank * mean, band.income - (band.households - rank) * (mean + 1))
  } by {
    groups.rising_curve_sags(actual, mean, rank)
  }
}

// A wish that the band's first `rank` households earn `income` between them.
pub data Mark { rank: Count, income: Cents }

// Follows the marks as far as the band allows. The result fits whatever they are, so the
// floating-point code that proposes them can't break a rule.
pub fn Band.follow(self, marks: [Mark]) -> List<Group> {
  claim fits(result, self)

  var placed = List<Group>(), rest = self
  for mark in marks {
    invariant headcount(placed) + rest.households == @households
    invariant total_income(placed) + rest.income == @income
    invariant is_rising(placed) and all_earn_between(placed, @least, rest.least)
    invariant @least <= rest.least and rest.most == @most

    households = mark.rank - (@households - rest.households)
    if households <= 0 or households >= rest.households { continue }

    wished = (mark.income - (@income - rest.income)) / households
    richer = rest.without_poorest(households, wished) else continue
    placed.push(Group { households, earns: richer.least })
    rest = richer
  }

  placed + rest.even()
}

// Pays the poorest households as near to `wished` each as it can, and returns the band that the
// others form, whose `least` is what was paid. It's none if that would leave them too much.
fn Band.without_poorest(self, households: Count, wished: Int) -> Band? {
  require 0 < households < @households
  claim if result is some(rest) {
    rest.households == @households - households
      and rest.income == @income - households * rest.least
      and rest.least >= @least
      and rest.most == @most
  }

  others = @households - households
  earns = min(max(wished, @least), @income / @households)
  income = @income - households * earns
  if income > i128(others) * @most { return none }
  Band { households: others, income, least: earns, most: @most }
}
