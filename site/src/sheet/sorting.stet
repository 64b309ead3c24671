// What "Sort by income" does.
import ../rules/groups { Count }
import ./households { counts_of, is_mix }
import ./numbers { max_households, read_count, read_percentage }
import ./sheet { Row, Sheet }

// Bands go by their lower limits, or by their averages if any of those is blank. Those that can't
// be read go last. A move can pass a household between tied percentages, and so change their
// averages, which is why one round may not be enough.
pub fn sort_rows(edit typed: Sheet) {
  // In a mix of counts and percentages, no band is moved for its average.
  claim if (old typed.rows).any(row => row.from.is_blank())
      and (old typed.rows).any(row => read_count(row.households) is not none)
      and (old typed.rows).any(row => read_percentage(row.households) is not none) {
    typed.rows == old typed.rows
  }

  is_by_average = typed.rows.any(row => row.from.is_blank())

  // In a mix only the counts give averages, so all the other bands would go last.
  if is_by_average and is_mix(typed) { return }

  for _ in 0..typed.rows.size {
    sorted = if is_by_average {
      rows_by_average(typed)
    } else {
      typed.rows.sorted_by(row => typed.amount(row.from) else Int.max_value())
    }

    if sorted == typed.rows { return }
    typed.rows = sorted.map(row => Row { ..row, cut_off: :start })
  }
}

// An empty band with no limits could go anywhere, so it keeps its place.
fn rows_by_average(typed: Sheet) -> List<Row> {
  counts = counts_of(typed)
  var sorted = List
    .filled_by(typed.rows.size, at => at)
    .filter(at => not fits_anywhere(typed.rows[at], counts[at]))
    .sorted_by(at => level(typed, typed.rows[at], counts[at]) else i128.max_value())
    .map(at => typed.rows[at])
  for at, row in typed.rows {
    if fits_anywhere(row, counts[at]) { sorted.insert(at, row) }
  }

  sorted
}

fn fits_anywhere(row: Row, count: Count?) -> Bool {
  count == 0 and row.from.is_blank() and row.under.is_blank()
}

// The band's average, in parts of a cent that are small enough to tell any two apart. An empty band
// has none, and goes by an income within its limits.
fn level(typed: Sheet, row: Row, count: Count?) -> i128? {
  parts = i128(max_households) * max_households
  households = try count
  if households == 0 {
    return parts * (typed.amount(row.from) else ((try typed.amount(row.under)) - 1))
  }

  parts * (try typed.amount(row.income)) / if row.is_average { 1 } else { households }
}
