// The page's state: the sheet, and all that follows from it.
import ./rules/curve { Curve }
import ./sheet/examples
import ./sheet/reading { read }

pub var typed = examples.five_bands()

pub live verdict = read(@typed)
pub live shapes = @typed.rows.map(row => row.shape)
pub live poverty_line = @typed.amount(@typed.poverty_line)

// It's none while the table is rejected.
pub live shown: Curve? = match @verdict {
  :accepted(survey) => Curve.shaped(survey, @shapes)
  :rejected(_) => none
}
