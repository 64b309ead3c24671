// The statistician's work, as she typed it. It's kept as text so that a mistake can be shown and
// mended where it stands.
import json { Json }
import ../rules/cut_offs { Placing }
import ../rules/groups { Cents }
import ../rules/shape { Shape }
import ./numbers { money, read_amount }

// That's enough for a table of percentiles.
pub const max_bands = 100

// `income` is the whole band's, or each household's if `is_average`. `cut_off` is about the one
// between this band and the next.
pub data Row {
  from: Text = "",
  under: Text = "",
  households: Text = "",
  income: Text = "",
  is_average: Bool = false,
  shape: Shape = :smooth,
  cut_off: Placing = :start,
}

pub Row is Json

pub data Sheet {
  title: Text = "",
  currency: Text = "FJ$",
  total: Text = "",
  poverty_line: Text = "",
  rows: List<Row> = [],
} where rows.size <= max_bands

pub Sheet is Json

pub fn Sheet.amount(self, typed: Str) -> Cents? { read_amount(typed, @currency) }

pub fn Sheet.money(self, cents: Int) -> Text { money(cents, @currency) }

// A new band starts where the last one ends.
pub fn Sheet.add_row(edit self) {
  if @rows.size == max_bands { return }

  from = @rows.last()?.under else "0"
  @rows.push(Row { from })
}

// The band before it has a new neighbor, so the cut-off between them starts afresh.
pub fn Sheet.remove_row(edit self, at: Int) {
  _ = @rows.remove(at)
  if at > 0 { @rows[at - 1].cut_off = :start }
}

// Gives every band one shape, and puts the cut-offs after the `unknown` bands where that needs
// them. An even band fits between any.
pub fn Sheet.all_shaped(self, chosen: Shape, unknown: [Int]) -> Sheet {
  var rows = @rows.map(row => Row { ..row, shape: chosen })
  for at in unknown {
    if chosen == :smooth { rows[at].cut_off = :start }
    if chosen == :split { rows[at].cut_off = :for_highest_gini }
  }

  Sheet { ..self, rows }
}
