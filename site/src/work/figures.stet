// All that follows from the sheet, and from any drag that's under way.
import ../rules/curve { Curve }
import ../rules/cut_offs { Placing, after_move }
import ../sheet/households { counts_of, percentage_sum }
import ../sheet/notices { bands_left_out }
import ../sheet/reading { read }
import ../sheet/rejections { Problem }
import ./dragging
import ./saved

live verdict = read(saved.typed)
pub live counts = counts_of(saved.typed)
pub live poverty_line = saved.typed.amount(saved.typed.poverty_line)

pub live shapes = List.filled_by(saved.typed.rows.size, at => {
  if dragging.drag is some(held) and held.at == at and held.grip is :curve(pulled) {
    pulled
  } else {
    saved.typed.rows[at].shape
  }
})

live saved_placings = saved.typed.rows.map(row => row.cut_off)

pub live placings = if dragging.drag?.grip is some(:cut_off(after, to)) {
  placings_with(after, to)
} else {
  @saved_placings
}

// The placings with one cut-off moved. Another tab's change may take that away while it's held.
pub fn placings_with(after: Int, to: Int) -> List<Placing> {
  if @verdict is :accepted(survey) and survey.is_unknown_after(after) {
    return after_move(survey, @saved_placings, after, to)
  }

  @saved_placings
}

// It's none while the table is rejected.
pub live shown: Curve? = match @verdict {
  :accepted(survey) => Curve.shaped(survey, @shapes, @placings)
  :rejected(_) => none
}

pub live problems: List<Problem> = if @verdict is :rejected(found) { found } else { [] }

pub fn is_at_fault(at: Int) -> Bool { @problems.any(problem => problem.bands.has(at)) }

pub live left_out: List<Int> = match @verdict {
  :accepted(survey) => bands_left_out(saved.typed, survey)
  :rejected(_) => []
}

pub live scaled_from: Int? = match @verdict {
  :accepted(_) if percentage_sum(saved.typed) is some(:scaled(sum)) => sum
  else => none
}
