// The sheet's fields and cells: what each one shows, and what typing in it changes.
import ../rules/groups { Count }
import ./numbers { money }
import ./sheet { Row, Sheet }

pub table Column | title: Str {
  from           | "At least"
  under          | "Under"
  households     | "Households"
  total          | "Total income"
  average        | "Average income"
}

// For a column of limits, the band that ends at its cell in row `at`.
pub fn Column.band_below(self, at: Int) -> Int? {
  match self {
    :from if at > 0 => at - 1
    :under => at
    else => none
  }
}

// Whether the row's cell in this column is worked out from its others, and wasn't typed.
pub fn Column.is_derived_in(self, row: Row) -> Bool {
  self == if row.is_average { Column.total } else { Column.average }
}

// A part of the sheet that she can type in.
pub type Field = title | currency | total | poverty_line | cell(at: Int, column: Column)

pub fn write(edit typed: Sheet, field: Field, text: Str) {
  match field {
    :title => typed.title = text
    :currency => typed.currency = text
    :total => typed.total = text
    :poverty_line => typed.poverty_line = text
    :cell(at, column) => write_cell(edit typed, at, column, text)
  }
}

fn write_cell(edit typed: Sheet, at: Int, column: Column, text: Str) {
  edit row = typed.rows[at]
  match column {
    :from => row.from = text
    :under => row.under = text
    :households => row.households = text
    :total | :average => {
      row.income = text
      row.is_average = column == :average
    }
  }

  // Typing a limit makes it a published one, so what was assumed for it is forgotten.
  if column.band_below(at) is some(below) and not text.is_blank() {
    typed.rows[below].cut_off = :start
  }
}

pub fn cell_text(typed: Sheet, row: Row, count: Count?, column: Column) -> Text {
  if column.is_derived_in(row) { return other_income(typed, row, count) else "" }

  match column {
    :from => row.from
    :under => row.under
    :households => row.households
    :total | :average => row.income
  }
}

// The band's average if its total was typed, and its total if its average was.
fn other_income(typed: Sheet, row: Row, count: Count?) -> Text? {
  (amount, households) = (try typed.amount(row.income), try count)
  if row.is_average { return money(try amount.checked_mul(households), "") }
  if households == 0 { return none }
  money((amount + households / 2) / households, "")
}

// What a limit's cell stands for while it's blank.
pub fn blank_text(typed: Sheet, at: Int, column: Column) -> Text {
  other_side = match column {
    :from => typed.rows.get(at - 1)?.under else "0"
    :under => typed.rows.get(at + 1)?.from else "no ceiling"
    else => return ""
  }

  if other_side.is_blank() { "unknown" } else { other_side }
}
