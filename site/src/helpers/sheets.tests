// Helpers that build sheets, and read them without the page.
import ../rules/curve { Curve }
import ../sheet/reading { read }
import ../sheet/sheet { Row, Sheet }

// A sheet with no limits, from each band's households and total.
pub fn without_limits(total: Str, figures: [(Str, Str)]) -> Sheet {
  Sheet { total, rows: figures.map(((households, income)) => Row { households, income }) }
}

pub fn curve_of(typed: Sheet) -> Curve {
  :accepted(survey) = read(typed) else panic("this table should be accepted")
  Curve.shaped(survey, typed.rows.map(row => row.shape), typed.rows.map(row => row.cut_off))
}
