// A band's limits in words, such as "FJ$10,000 to under FJ$20,000".
import ../rules/survey { Survey }
import ./sheet { Sheet }

// `cut_off` is what to call a limit that's unknown. Only the top band can have no ceiling.
pub fn limits_text(typed: Sheet, from: Int?, under: Int?, is_top: Bool, cut_off: Str) -> Text {
  start = from.map(it => typed.money(it)) else "an {cut_off}"
  if under is some(end) { return "{start} to under {typed.money(end)}" }
  if is_top { return "{start} and over" }
  if from is none { "between {cut_off}s" } else { "{start} to an {cut_off}" }
}

// A survey keeps every limit that was published, so the table needn't be read again.
pub fn accepted_limits_text(typed: Sheet, accepted: Survey, at: Int) -> Text {
  (band, is_top) = (accepted.bands[at], at + 1 == accepted.bands.size)
  has_ceiling = if is_top {
    not typed.rows[at].under.is_blank()
  } else {
    not accepted.is_unknown_after(at)
  }

  from = if accepted.is_unknown_after(at - 1) { none } else { some(Int(band.least)) }
  under = if has_ceiling { some(band.most + 1) } else { none }
  limits_text(typed, from, under, is_top, "assumed cut-off")
}
