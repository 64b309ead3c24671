// Where a curve's bands go in a drawing.
import ../rules/band { Band }
import ../rules/curve { Curve }
import ../rules/groups { Count, Group, income_of_poorest }

pub data Point { x: F64, y: F64 }

// The box that a chart's data is drawn in.
pub data Frame { left: F64, top: F64, width: F64, height: F64 }

// The shares run from 0 to 1, rightward and upward.
pub fn Frame.x(self, share: F64) -> F64 { @left + share * @width }
pub fn Frame.y(self, share: F64) -> F64 { @top + (1.0 - share) * @height }

// One band's piece of the curve, hung between two pins. It sags below the straight line between
// them by `sag_scale` for each cent that its poorer households fall short of an equal share.
pub data Piece {
  key at: Int,
  band: Band,
  spread: List<Group>,
  start: Point,
  end: Point,
  sag_scale: F64,
}

// A piece for each band that has any households.
pub fn pieces_of(shown: Curve, frame: Frame) -> List<Piece> {
  survey = shown.survey
  sag_scale = frame.height / F64(survey.income)
  var pieces = List<Piece>(), households = 0, income = 0
  var start = Point { x: frame.x(0.0), y: frame.y(0.0) }
  for at, band in survey.bands {
    if band.households == 0 { continue }

    households += band.households
    income += band.income
    end = Point {
      x: frame.x(ratio(households, survey.households)),
      y: frame.y(ratio(income, survey.income)),
    }

    pieces.push(Piece { at, band, spread: shown.spreads[at], start, end, sag_scale })
    start = end
  }

  pieces
}

pub fn Piece.point_at(self, rank: Count) -> Point { @place(rank, income_of_poorest(@spread, rank)) }

pub fn Piece.line(self) -> List<Point> { @trace(@spread) }

// The outline of everywhere that the curve may go.
pub fn Piece.room(self) -> List<Point> { @trace(@band.split()) + @trace(@band.even()).reversed() }

fn Piece.trace(self, spread: [Group]) -> List<Point> {
  var points: List<Point> = [@start], rank = 0, income = 0
  for group in spread {
    rank += group.households
    income += group.households * group.earns
    points.push(@place(rank, income))
  }

  points
}

fn Piece.place(self, rank: Int, income: Int) -> Point {
  along = ratio(rank, @band.households)
  shortfall = along * F64(@band.income) - F64(income)
  Point {
    x: between(@start.x, @end.x, along),
    y: between(@start.y, @end.y, along) + shortfall * @sag_scale,
  }
}

fn between(from: F64, to: F64, along: F64) -> F64 { from + (to - from) * along }

pub fn ratio(part: Int, all: Int) -> F64 { F64(part) / F64(all) }

// As SVG's `points` attribute has them.
pub fn points_text(points: [Point]) -> Text {
  points.map(point => "{point.x.to_fixed(2)},{point.y.to_fixed(2)}").join(" ")
}
