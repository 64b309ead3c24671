// Where a band's households and their incomes go in the chart of its incomes.
import ../rules/band { Band }
import ../rules/groups { Group }
import ../rules/survey { Survey }
import ./plot { Frame, Point, ratio }

pub const frame = Frame { left: 86.0, top: 24.0, width: 490.0, height: 104.0 }

// It spans all that the band's households could earn, so it stays still as a cut-off moves. `top`
// is the income at the top of the frame.
pub data IncomeScale { widest: Band, top: Int }

// An open band's richest household could flatten all the rest, so its scale stops short.
pub fn IncomeScale.of(survey: Survey, at: Int, is_open: Bool) -> IncomeScale {
  widest = survey.bands[at]
  top = if is_open {
    4 * (widest.income / widest.households) - 3 * widest.least
  } else if survey.is_unknown_after(at) {
    widest.most
  } else {
    widest.most + 1
  }

  IncomeScale { widest, top: max(widest.least + 1, top) }
}

pub fn IncomeScale.y_of(self, income: Int) -> F64 {
  frame.y(min(ratio(income - @widest.least, @top - @widest.least), 1.0))
}

// The top of an open band's scale stands for all that's above it.
pub fn IncomeScale.income_at(self, y: F64) -> Int {
  share = (frame.y(0.0) - y) / frame.height
  if share >= 1.0 { @widest.most } else { round_amount(@widest.least, @top, share) }
}

// The outline of the groups' bars. They stand on a sill, so that households on the band's floor can
// still be seen.
pub fn IncomeScale.bars(self, groups: [Group]) -> List<Point> {
  sill = frame.y(0.0) + 5.0
  var points: List<Point> = [Point { x: frame.left, y: sill }], rank = 0
  for group in groups {
    y = @y_of(group.earns)
    points.push(Point { x: @x_of(rank), y })
    rank += group.households
    points.push(Point { x: @x_of(rank), y })
  }

  points + [Point { x: @x_of(rank), y: sill }]
}

fn IncomeScale.x_of(self, rank: Int) -> F64 { frame.x(ratio(rank, @widest.households)) }

// The amount that's a `share` of the way up a chart, without the digits that are under a pixel.
fn round_amount(bottom: Int, top: Int, share: F64) -> Int {
  if share <= 0.0 { return bottom }

  var unit = 1
  while unit * 2000 <= top - bottom { unit *= 10 }

  exact = bottom + (share * F64(top - bottom)).round().to_int_clamped(0, top - bottom)
  (exact + unit / 2) / unit * unit
}

expect round_amount(8000_00, 24_500_00, 0.3333) == 13_500_00 and round_amount(3, 9, 0.5) == 6
