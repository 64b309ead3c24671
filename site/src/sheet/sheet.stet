// The statistician's work, as she typed it. It's kept as text so that a mistake can be shown and
// mended where it stands.
import json { Json }
import ../rules/apportion { apportion, is_apportioned }
import ../rules/cut_offs { Placing }
import ../rules/groups { Cents, Count }
import ../rules/shape { Shape }
import ./numbers { money, read_amount, read_count, read_percentage }

// That's enough for a table of percentiles.
pub const max_bands = 100

// `income` is the whole band's, or each household's if `is_average`. `cut_off` is about the one
// between this band and the next.
pub data Row {
  from: Text = "",
  under: Text = "",
  households: Text = "",
  income: Text = "",
  is_average: Bool = false,
  shape: Shape = :smooth,
  cut_off: Placing = :start,
}

pub Row is Json

pub data Sheet {
  title: Text = "",
  currency: Text = "FJ$",
  total: Text = "",
  poverty_line: Text = "",
  rows: List<Row> = [],
} where rows.size <= max_bands

pub Sheet is Json

pub fn Sheet.amount(self, typed: Str) -> Cents? { read_amount(typed, @currency) }

pub fn Sheet.money(self, cents: Int) -> Text { money(cents, @currency) }

// It's none unless every band has a percentage that can be read.
pub fn Sheet.percentages(self) -> List<Count>? {
  claim (result is none)
    == (@rows.is_empty() or any row in @rows { read_percentage(row.households) is none })
  claim if result is some(found) {
    found.size == @rows.size
      and every at, row in @rows { read_percentage(row.households) == found[at] }
  }

  found = @rows.filter_map(row => read_percentage(row.households))
  if found.is_empty() or found.size < @rows.size { none } else { found }
}

// The percentages' sum, if it's further from 100 than their rounding is allowed to take it.
pub fn Sheet.wrong_sum(self) -> Int? {
  sum = (try @percentages()).sum()
  if 99_00 <= sum <= 101_00 { none } else { sum }
}

// Each band's households: the count that was typed, or its percentage's share of the survey total.
pub fn Sheet.counts(self) -> List<Count?> {
  claim result.size == @rows.size
  claim if @percentages() is some(weights)
      and 99_00 <= weights.sum() <= 101_00
      and read_count(@total) is some(total) {
    not result.has(none) and is_apportioned(result.filter_map(it => it), total, weights)
  } else {
    every at, row in @rows { result[at] == read_count(row.households) }
  }

  if @percentages() is some(weights)
      and @wrong_sum() is none
      and read_count(@total) is some(total) {
    return apportion(total, weights).map(count => some(count))
  }

  @rows.map(row => read_count(row.households))
}

// A new band starts where the last one ends.
pub fn Sheet.add_row(edit self) {
  if @rows.size == max_bands { return }

  from = @rows.last()?.under else "0"
  @rows.push(Row { from })
}

// The band before it has a new neighbor, so the cut-off between them starts afresh.
pub fn Sheet.remove_row(edit self, at: Int) {
  _ = @rows.remove(at)
  if at > 0 { @rows[at - 1].cut_off = :start }
}

// Gives every band one shape, and puts the cut-offs after the `unknown` bands where that needs
// them. An even band fits between any.
pub fn Sheet.all_shaped(self, chosen: Shape, unknown: [Int]) -> Sheet {
  var rows = @rows.map(row => Row { ..row, shape: chosen })
  for at in unknown {
    if chosen == :smooth { rows[at].cut_off = :start }
    if chosen == :split { rows[at].cut_off = :most_unequal }
  }

  Sheet { ..self, rows }
}
