// Where unknown cut-offs make the Gini index highest. With every band split between its cut-offs,
// raising one widens the gaps in the band below it, and narrows those in the band above. The sum of
// the gaps between all pairs is concave in the cut-offs, so it's highest where those two balance.
// These are only proposals, so a slip here can't break a rule, or make a range too narrow.
import ./band { Band }
import ./bisection { bisect }
import ./survey { Survey }

// The top of each band. Each is the best for the ones before it, to the nearest cent.
pub fn cut_offs_for_highest_gini(survey: Survey) -> List<Int> {
  var tops = List<Int>()
  for at, band in survey.bands {
    if not survey.is_unknown_after(at) {
      tops.push(band.most)
      continue
    }

    (least, later) = (max(band.least, tops.last() else 0), survey.bands[at + 1..])
    spare = band.income - band.households * least
    tops.push(bisect(max(least, later[0].least), band.most, cents => {
      on_top = F64(2 * spare / (2 * (cents - least) + 1))
      band.households > 0 and should_rise(band, later, F64(cents) + 0.5, on_top * (on_top + 1.0))
    }))
  }

  tops
}

// Whether it pays to raise the cut-off above `band` from `value`, if each cent adds `gain` to the
// gaps below it, and the later cut-offs are then placed as well as they can be.
pub fn should_rise(band: Band, later: [Band], value: F64, gain: F64) -> Bool {
  if value >= F64(band.most) { return false }

  skipped = later.find_where(it => it.households > 0) else return true
  next = later[skipped]
  households = F64(next.households)
  if value < F64(next.least) or gain > households * (households - 1.0) { return true }

  // A cent costs the next band k(k + 1) if k of its households sit on the cut-off. That passes the
  // gain once there are `poorer` of them, as there are if its own top is at `balance` or higher.
  poorer = min((0.5 + (0.25 + gain).sqrt()).floor(), households - 1.0)
  richer = households - poorer
  balance = (F64(next.income) - poorer * value) / richer
  not should_rise(next, later[skipped + 1..], balance, richer * (households - gain / poorer))
}
