// A population is a list of groups, from the poorest to the richest. All of it is in whole
// households and whole cents, so no total is ever off by a rounding.
part proofs/groups

pub type Count = Int where it >= 0
pub type Cents = Int where it >= 0

// Some households that each earn the same.
pub data Group { households: Count, earns: Cents }

pub spec fn headcount(groups: [Group]) -> Int {
  claim result >= 0

  groups.sum(group => group.households)
}

pub spec fn total_income(groups: [Group]) -> Int {
  claim result >= 0

  groups.sum(group => group.households * group.earns)
}

pub spec fn is_rising(groups: [Group]) -> Bool {
  every later in 0..groups.size {
    every earlier in 0..later { groups[earlier].earns <= groups[later].earns }
  }
}

// Nobody in an earlier band earns more than anybody in a later one.
pub spec fn are_in_order(spreads: [List<Group>]) -> Bool {
  every later in 0..spreads.size {
    every earlier in 0..later { earn_no_more(spreads[earlier], spreads[later]) }
  }
}

pub spec fn earn_no_more(poorer: [Group], richer: [Group]) -> Bool {
  every low in poorer {
    every high in richer { low.earns <= high.earns }
  }
}

pub spec fn all_earn_between(groups: [Group], least: Int, most: Int) -> Bool {
  every group in groups { least <= group.earns <= most }
}

// The Lorenz curve: what the first `rank` households earn between them.
pub spec fn lorenz(groups: [Group], rank: Int) -> Int {
  claim if rank <= 0 { result == 0 }
  claim if rank >= headcount(groups) { result == total_income(groups) }

  last = groups.last() else return 0
  poorer = groups[..groups.size - 1]
  lorenz(poorer, rank) + min(max(rank - headcount(poorer), 0), last.households) * last.earns
}

// The two curves have the same ends, and the first is nowhere above the second.
pub spec fn lies_under(lower: [Group], upper: [Group]) -> Bool {
  headcount(lower) == headcount(upper)
    and total_income(lower) == total_income(upper)
    and every rank in 0..=headcount(lower) { lorenz(lower, rank) <= lorenz(upper, rank) }
}

pub fn income_of_poorest(groups: [Group], rank: Count) -> Cents {
  claim result == lorenz(groups, rank)

  var households = 0, income = 0
  for group in groups {
    income += (rank - households).clamp(0, group.households) * group.earns
    households += group.households
  }

  income
}
