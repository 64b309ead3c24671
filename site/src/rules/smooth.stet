// Smooth curves for a band. Floats propose them, and `Band.follow` makes them exact.
import ./band { Band, Mark, fits }
import ./exponential { Exponential }
import ./groups { Cents, Group, lorenz }

// A curve rises in this many steps, or in one for each household if there are fewer.
const max_steps = 200

// The curve that assumes the least beyond the band's own figures.
pub fn smoothest(band: Band) -> List<Group> {
  claim fits(result, band)

  band.follow(smooth_marks(band))
}

// Whether some curve that fits the band passes through this point.
pub spec fn is_reachable(mark: Mark, band: Band) -> Bool {
  richer = band.households - mark.rank
  mean = band.income / max(band.households, 1)
  0 < mark.rank < band.households
    and mark.income >= max(mark.rank * band.least, band.income - richer * band.most)
    and mark.income <= max(mark.rank * mean, band.income - richer * (mean + 1))
}

// The smoothest curve that also passes through a mark. The mark cuts the band in two, and the
// income where they meet is chosen so that households are as dense on one side as on the other.
pub fn smoothest_through(band: Band, mark: Mark) -> List<Group> {
  proved require is_reachable(mark, band)
  claim fits(result, band)
  claim lorenz(result, mark.rank) == mark.income

  lowest = mark.income.ceil_div(mark.rank)
  highest = (band.income - mark.income) / (band.households - mark.rank)
  var low = lowest, high = highest
  while low < high {
    middle = low + (high - low) / 2
    (below, above) = cut(band, mark, middle)
    if log_densities(below).1 > log_densities(above).0 { low = middle + 1 } else { high = middle }
  }

  (lower, upper) = cut(band, mark, low)
  (poorer, richer) = (smoothest(lower), smoothest(upper))
  proof groups.curves_join(poorer, richer, mark.rank)
  poorer + richer
}

fn cut(band: Band, mark: Mark, boundary: Cents) -> (Band, Band) {
  (households, income) = (band.households - mark.rank, band.income - mark.income)
  (
    Band { households: mark.rank, income: mark.income, least: band.least, most: boundary },
    Band { households, income, least: boundary, most: band.most },
  )
}

fn smooth_marks(band: Band) -> List<Mark> {
  spread = spread_of(band)
  steps = min(band.households, max_steps)
  List.filled_by(steps, step => {
    rank = step * band.households / steps
    share = spread.partial_mean(F64(rank) / F64(band.households))
    above_floor =
      (share * F64(band.households) * width(band)).round().to_int_clamped(0, band.income)
    Mark { rank, income: rank * band.least + above_floor }
  })
}

fn width(band: Band) -> F64 { F64(max(band.most - band.least, 1)) }

fn spread_of(band: Band) -> Exponential {
  above_floor = F64(band.income - band.households * band.least)
  Exponential.with_mean(above_floor / F64(max(band.households, 1)) / width(band))
}

// How densely the households lie at the band's two limits, as logarithms.
fn log_densities(band: Band) -> (F64, F64) {
  (at_least, at_most) = spread_of(band).log_densities()
  scale = (F64(band.households) / width(band)).ln()
  (at_least + scale, at_most + scale)
}
