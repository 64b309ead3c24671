// The statistician's work, as she typed it. It's kept as text so that a mistake can be shown and
// mended where it stands.
import json { Json }
import ../rules/cut_offs { Placing }
import ../rules/groups { Cents }
import ../rules/shape { Shape }
import ./numbers { money, read_amount, read_count }

// That's enough for a table of percentiles.
pub const max_bands = 100

// `income` is the whole band's, or each household's if `is_average`. `cut_off` is about the one
// between this band and the next.
pub data Row {
  from: Text = "",
  under: Text = "",
  households: Text = "",
  income: Text = "",
  is_average: Bool = false,
  shape: Shape = :smooth,
  cut_off: Placing = :start,
}

pub Row is Json

pub data Sheet {
  title: Text = "",
  currency: Text = "FJ$",
  total: Text = "",
  poverty_line: Text = "",
  rows: List<Row> = [],
} where rows.size <= max_bands

pub Sheet is Json

pub fn Sheet.amount(self, typed: Str) -> Cents? { read_amount(typed, @currency) }

pub fn Sheet.money(self, cents: Int) -> Text { money(cents, @currency) }

// A new band starts where the last one ends.
pub fn Sheet.add_row(edit self) {
  if @rows.size == max_bands { return }

  from = @rows.last()?.under else "0"
  @rows.push(Row { from })
}

pub fn Sheet.remove_row(edit self, at: Int) { _ = @rows.remove(at) }

// Bands whose lower limits can't be read go last.
pub fn Sheet.sort_rows(edit self) {
  currency = @currency
  @rows.sort_by(row => read_amount(row.from, currency) else Int.max_value())
}

pub table Cell | title: Str {
  from         | "At least"
  under        | "Under"
  households   | "Households"
  total        | "Total income"
  average      | "Average income"
}

// Whether the cell is worked out from the others, and wasn't typed.
pub fn Row.derives(self, cell: Cell) -> Bool {
  cell == if @is_average { Cell.total } else { Cell.average }
}

pub fn Row.set(edit self, cell: Cell, text: Str) {
  match cell {
    :from => @from = text
    :under => @under = text
    :households => @households = text
    :total | :average => {
      @income = text
      @is_average = cell == :average
    }
  }
}

pub fn Sheet.cell_text(self, row: Row, cell: Cell) -> Text {
  match cell {
    :from => row.from
    :under => row.under
    :households => row.households
    :total | :average => if row.derives(cell) { @other_income(row) else "" } else { row.income }
  }
}

// The band's average if its total was typed, and its total if its average was.
fn Sheet.other_income(self, row: Row) -> Text? {
  (amount, households) = (try @amount(row.income), try read_count(row.households))
  if row.is_average { return money(try amount.checked_mul(households), "") }
  if households == 0 { return none }
  money((amount + households / 2) / households, "")
}
