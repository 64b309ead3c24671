// A household is poor if it earns less than the poverty line.
import ./band { Band, fits }
import ./groups { Cents, Count, Group, all_earn_between, headcount, total_income }

part proofs/poverty

pub spec fn poor_among(groups: [Group], line: Int) -> Int {
  groups.sum(group => if group.earns < line { group.households } else { 0 })
}

// Some households that fit the band have just this many poor.
pub spec fn can_have_poor(band: Band, line: Int, count: Int) -> Bool {
  any actual: List<Group> { fits(actual, band) and poor_among(actual, line) == count }
}

// The fewest are poor when they all sit at the band's floor, and the others exactly on the line.
pub fn fewest_poor(band: Band, line: Cents) -> Count {
  claim every actual: List<Group> {
    if fits(actual, band) { result <= poor_among(actual, line) }
  } by {
    line_limits_income(actual, band.least, band.most, line)
  }

  claim can_have_poor(band, line, result) by { count_is_reached(band, line, result) }

  if line <= band.least { return 0 }
  if line > band.most { return band.households }
  households_to_cover(i128(band.households) * line - band.income, line - band.least)
}

// The most are poor when they all sit a cent under the line, and the others at the band's ceiling.
pub fn most_poor(band: Band, line: Cents) -> Count {
  claim every actual: List<Group> {
    if fits(actual, band) { poor_among(actual, line) <= result }
  } by {
    line_limits_income(actual, band.least, band.most, line)
  }

  claim can_have_poor(band, line, result) by { count_is_reached(band, line, result) }

  if line <= band.least { return 0 }
  if line > band.most { return band.households }
  surplus = band.income - i128(band.households) * (line - 1)
  band.households - households_to_cover(surplus, band.most - (line - 1))
}

fn households_to_cover(amount: i128, per_household: Int) -> Count {
  require per_household > 0
  claim every count: Count {
    if count * per_household >= amount { result <= count }
  }

  if amount <= 0 { 0 } else { Int((amount - 1) / per_household + 1) }
}
