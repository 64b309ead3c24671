// The "Households" column, which has counts or percentages, and the counts that it gives.
import ../rules/apportion { apportion, is_apportioned }
import ../rules/groups { Count }
import ./numbers { read_count, read_percentage }
import ./sheet { Sheet }

pub type Notation = count | percentage

// It's none if the cell can't be read as either.
pub fn notation_of(text: Str) -> Notation? {
  if read_percentage(text) is not none { return :percentage }
  if read_count(text) is not none { :count } else { none }
}

// How each cell that can be read is written, from Band 1 on.
pub fn notations_in(typed: Sheet) -> List<Notation> {
  typed.rows.filter_map(row => notation_of(row.households))
}

pub fn is_mix(typed: Sheet) -> Bool {
  notations = notations_in(typed)
  notations.has(:count) and notations.has(:percentage)
}

// It's none unless every band has a percentage that can be read.
pub fn percentages_of(typed: Sheet) -> List<Count>? {
  claim (result is none)
    == (typed.rows.is_empty() or any row in typed.rows { read_percentage(row.households) is none })
  claim if result is some(found) {
    found.size == typed.rows.size
      and every at, row in typed.rows { read_percentage(row.households) == found[at] }
  }

  found = typed.rows.filter_map(row => read_percentage(row.households))
  if found.is_empty() or found.size < typed.rows.size { none } else { found }
}

// What percentages add up to. Printed ones are rounded, so a sum that's near 100 is scaled to it.
pub type Sum = exact | scaled(basis_points: Int) | wrong(basis_points: Int)

fn Sum.of(percentages: [Count]) -> Sum {
  sum = percentages.sum()
  if sum == 100_00 { return :exact }
  if 99_00 <= sum <= 101_00 { :scaled(sum) } else { :wrong(sum) }
}

// It's none unless the sheet has percentages.
pub fn percentage_sum(typed: Sheet) -> Sum? { Sum.of(try percentages_of(typed)) }

// Each band's households: the count that was typed, or its percentage's share of the survey total.
pub fn counts_of(typed: Sheet) -> List<Count?> {
  claim result.size == typed.rows.size
  claim if percentages_of(typed) is some(weights)
      and 99_00 <= weights.sum() <= 101_00
      and read_count(typed.total) is some(total) {
    not result.has(none) and is_apportioned(result.filter_map(it => it), total, weights)
  } else {
    every at, row in typed.rows { result[at] == read_count(row.households) }
  }

  if percentages_of(typed) is some(weights)
      and Sum.of(weights) is not :wrong(_)
      and read_count(typed.total) is some(total) {
    return apportion(total, weights).map(count => some(count))
  }

  typed.rows.map(row => read_count(row.households))
}
