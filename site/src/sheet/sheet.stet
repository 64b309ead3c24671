// The statistician's work, as she typed it. It's kept as text so that a mistake can be shown and
// mended where it stands.
import json { Json }
import ../rules/groups { Cents }
import ../rules/shape { Shape }
import ./numbers { money, read_amount }

// That's enough for a table of percentiles.
pub const max_bands = 100

// `income` is the whole band's, or each household's if `is_average`.
pub data Row {
  from: Text = "",
  under: Text = "",
  households: Text = "",
  income: Text = "",
  is_average: Bool = false,
  shape: Shape = :smooth,
}

pub Row is Json

pub data Sheet {
  title: Text = "",
  currency: Text = "FJ$",
  total: Text = "",
  poverty_line: Text = "",
  rows: List<Row> = [],
} where rows.size <= max_bands

pub Sheet is Json

pub fn Sheet.amount(self, typed: Str) -> Cents? { read_amount(typed, @currency) }

pub fn Sheet.money(self, cents: Int) -> Text { money(cents, @currency) }
