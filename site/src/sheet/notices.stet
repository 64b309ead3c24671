// What she has to be told about an accepted table of percentages. None of it changes a figure.
import ../rules/survey { Survey }
import ./households { percentages_of }
import ./numbers { percent_from_basis_points }
import ./sheet { Sheet }

// The bands whose percentages give no households, although they have an income. That can only be an
// average, since a total with no households gets the table rejected.
pub fn bands_left_out(typed: Sheet, accepted: Survey) -> List<Int> {
  require typed.rows.size == accepted.bands.size

  // With percentages, no income that she typed is left out of the figures unless its band is named.
  claim if percentages_of(typed) is not none {
    every at, row in typed.rows {
      if typed.amount(row.income) is some(cents) and cents > 0 {
        accepted.bands[at].households > 0 or result.has(at)
      }
    }
  }

  // No other band is named, and none in a table of counts.
  claim every at in result {
    percentages_of(typed) is not none
      and 0 <= at < typed.rows.size
      and accepted.bands[at].households == 0
      and typed.amount(typed.rows[at].income) is some(cents)
      and cents > 0
  }

  if percentages_of(typed) is none { return [] }
  List.filled_by(typed.rows.size, at => Int(at)).filter(at => {
    accepted.bands[at].households == 0
      and typed.amount(typed.rows[at].income) is some(cents)
      and cents > 0
  })
}

pub fn left_out_text(bands: [Int]) -> Text {
  require not bands.is_empty()

  names = bands.map(at => "Band {at + 1}")
  last = names.size - 1
  fact = if last == 0 {
    "{names[0]} is left out: its percentage gives no households, although its average is"
  } else {
    "{names[..last].join(", ")} and {names[last]} are left out: "
      + "their percentages give no households, although their averages are"
  }

  "{fact} above 0. The true Gini may be far outside the range."
}

pub fn scaled_text(basis_points: Int) -> Text {
  "The percentages add up to {percent_from_basis_points(basis_points)}, so they were scaled to 100%."
}

expect left_out_text([0, 2, 9])
  == "Band 1, Band 3 and Band 10 are left out: their percentages give no households, although "
    + "their averages are above 0. The true Gini may be far outside the range."
