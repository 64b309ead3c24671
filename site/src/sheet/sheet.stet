// The statistician's work, as she typed it. It's kept as text so that a mistake can be shown and
// mended where it stands.
import json { Json }
import ../rules/apportion { apportion, is_apportioned }
import ../rules/cut_offs { Placing }
import ../rules/groups { Cents, Count }
import ../rules/shape { Shape }
import ./numbers { max_households, money, read_amount, read_count, read_percentage }

// That's enough for a table of percentiles.
pub const max_bands = 100

// `income` is the whole band's, or each household's if `is_average`. `cut_off` is about the one
// between this band and the next.
pub data Row {
  from: Text = "",
  under: Text = "",
  households: Text = "",
  income: Text = "",
  is_average: Bool = false,
  shape: Shape = :smooth,
  cut_off: Placing = :start,
}

pub Row is Json

pub data Sheet {
  title: Text = "",
  currency: Text = "FJ$",
  total: Text = "",
  poverty_line: Text = "",
  rows: List<Row> = [],
} where rows.size <= max_bands

pub Sheet is Json

pub fn Sheet.amount(self, typed: Str) -> Cents? { read_amount(typed, @currency) }

pub fn Sheet.money(self, cents: Int) -> Text { money(cents, @currency) }

// It's none unless every band has a percentage that can be read.
pub fn Sheet.percentages(self) -> List<Count>? {
  claim (result is none)
    == (@rows.is_empty() or any row in @rows { read_percentage(row.households) is none })
  claim if result is some(found) {
    found.size == @rows.size
      and every at, row in @rows { read_percentage(row.households) == found[at] }
  }

  found = @rows.filter_map(row => read_percentage(row.households))
  if found.is_empty() or found.size < @rows.size { none } else { found }
}

// The percentages' sum, if it's further from 100 than their rounding is allowed to take it.
pub fn Sheet.wrong_sum(self) -> Int? {
  sum = (try @percentages()).sum()
  if 99_00 <= sum <= 101_00 { none } else { sum }
}

// Each band's households: the count that was typed, or its percentage's share of the survey total.
pub fn Sheet.counts(self) -> List<Count?> {
  claim result.size == @rows.size
  claim if @percentages() is some(weights)
      and 99_00 <= weights.sum() <= 101_00
      and read_count(@total) is some(total) {
    not result.has(none) and is_apportioned(result.filter_map(it => it), total, weights)
  } else {
    every at, row in @rows { result[at] == read_count(row.households) }
  }

  if @percentages() is some(weights)
      and @wrong_sum() is none
      and read_count(@total) is some(total) {
    return apportion(total, weights).map(count => some(count))
  }

  @rows.map(row => read_count(row.households))
}

// A new band starts where the last one ends.
pub fn Sheet.add_row(edit self) {
  if @rows.size == max_bands { return }

  from = @rows.last()?.under else "0"
  @rows.push(Row { from })
}

// The band before it has a new neighbor, so the cut-off between them starts afresh.
pub fn Sheet.remove_row(edit self, at: Int) {
  _ = @rows.remove(at)
  if at > 0 { @rows[at - 1].cut_off = :start }
}

// Gives every band one shape, and puts the cut-offs after the `unknown` bands where that needs
// them. An even band fits between any.
pub fn Sheet.all_shaped(self, chosen: Shape, unknown: [Int]) -> Sheet {
  var rows = @rows.map(row => Row { ..row, shape: chosen })
  for at in unknown {
    if chosen == :smooth { rows[at].cut_off = :start }
    if chosen == :split { rows[at].cut_off = :most_unequal }
  }

  Sheet { ..self, rows }
}

// Bands go by their lower limits, or by their averages if any of those is blank. Those that can't
// be read go last. A move can pass a household between tied percentages, and so change their
// averages, which is why one round may not be enough.
pub fn Sheet.sort_rows(edit self) {
  // In a mix of counts and percentages, no band is moved for its average.
  claim if (old @rows).any(row => row.from.is_blank())
      and (old @rows).any(row => read_count(row.households) is not none)
      and (old @rows).any(row => read_percentage(row.households) is not none) {
    @rows == old @rows
  }

  is_by_average = @rows.any(row => row.from.is_blank())

  // In a mix only the counts give averages, so all the other bands would go last.
  if is_by_average and @is_mix() { return }

  for _ in 0..@rows.size {
    sorted = if is_by_average {
      @rows_by_average()
    } else {
      @rows.sorted_by(row => @amount(row.from) else Int.max_value())
    }

    if sorted == @rows { return }
    @rows = sorted.map(row => Row { ..row, cut_off: :start })
  }
}

fn Sheet.is_mix(self) -> Bool {
  @rows.any(row => read_count(row.households) is not none)
    and @rows.any(row => read_percentage(row.households) is not none)
}

// An empty band with no limits could go anywhere, so it keeps its place.
fn Sheet.rows_by_average(self) -> List<Row> {
  counts = @counts()
  var sorted = List
    .filled_by(@rows.size, at => at)
    .filter(at => not @rows[at].fits_anywhere(counts[at]))
    .sorted_by(at => @level(@rows[at], counts[at]) else i128.max_value())
    .map(at => @rows[at])
  for at, row in @rows {
    if row.fits_anywhere(counts[at]) { sorted.insert(at, row) }
  }

  sorted
}

fn Row.fits_anywhere(self, count: Count?) -> Bool {
  count == 0 and @from.is_blank() and @under.is_blank()
}

// The band's average, in parts of a cent that are small enough to tell any two apart. An empty band
// has none, and goes by an income within its limits.
fn Sheet.level(self, row: Row, count: Count?) -> i128? {
  parts = i128(max_households) * max_households
  households = try count
  if households == 0 {
    return parts * (@amount(row.from) else ((try @amount(row.under)) - 1))
  }

  parts * (try @amount(row.income)) / if row.is_average { 1 } else { households }
}
