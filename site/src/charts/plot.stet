// Where a curve's bands go in a drawing.
import ../rules/band { Band }
import ../rules/curve { Curve }
import ../rules/groups { Count, Group, income_of_poorest }
import ../rules/shape { Shape }

pub data Point { x: F64, y: F64 }

pub fn Point.minus(self, other: Point) -> Point { Point { x: @x - other.x, y: @y - other.y } }

fn Point.distance_to(self, other: Point) -> F64 { (@x - other.x).hypot(@y - other.y) }

// The box that a chart's data is drawn in.
pub data Frame { left: F64, top: F64, width: F64, height: F64 }

// The shares run from 0 to 1, rightward and upward.
pub fn Frame.x(self, share: F64) -> F64 { @left + share * @width }
pub fn Frame.y(self, share: F64) -> F64 { @top + (1.0 - share) * @height }

// One band's piece of the curve, hung between two pins. It sags below the straight line between
// them by `sag_scale` for each cent that its poorer households fall short of an equal share.
// `assumed` is the band between its assumed cut-offs, and `widest` is as wide as the table lets it
// be.
pub data Piece {
  key at: Int,
  assumed: Band,
  widest: Band,
  spread: List<Group>,
  start: Point,
  end: Point,
  sag_scale: F64,
}

// A piece for each band that has any households.
pub fn pieces_of(shown: Curve, frame: Frame) -> List<Piece> {
  survey = shown.survey
  sag_scale = frame.height / F64(survey.income)
  var pieces = List<Piece>(), households = 0, income = 0
  var start = Point { x: frame.x(0.0), y: frame.y(0.0) }
  for at, band in survey.bands {
    if band.households == 0 { continue }

    households += band.households
    income += band.income
    end = Point {
      x: frame.x(ratio(households, survey.households)),
      y: frame.y(ratio(income, survey.income)),
    }

    pieces.push(Piece {
      at,
      assumed: shown.assumed[at],
      widest: band,
      spread: shown.spreads[at],
      start,
      end,
      sag_scale,
    })

    start = end
  }

  pieces
}

pub fn Piece.point_at(self, rank: Count) -> Point { @place(rank, income_of_poorest(@spread, rank)) }

pub fn Piece.line(self) -> List<Point> { @trace(@spread) }

// The outline of everywhere that the curve may go, wherever the unknown cut-offs lie.
pub fn Piece.room(self) -> List<Point> {
  @trace(@widest.split()) + @trace(@widest.even()).reversed()
}

// The lowest that the curve goes between the cut-offs that are now assumed.
pub fn Piece.lowest_line(self) -> List<Point> { @trace(@assumed.split()) }

// The point of the curve that's nearest to another.
pub fn Piece.nearest(self, to: Point) -> Point {
  line = @line()
  candidates = List.filled_by(line.size - 1, at => nearest_between(line[at], line[at + 1], to))
  candidates.min_by(point => point.distance_to(to)) else panic("a piece has households")
}

pub fn Piece.distance_to(self, point: Point) -> F64 { @nearest(point).distance_to(point) }

// The shape that brings the curve as near to a point as the band allows.
pub fn Piece.shape_toward(self, point: Point) -> Shape {
  along = ((point.x - @start.x) / (@end.x - @start.x)).clamp(0.0, 1.0)
  shortfall = (point.y - between(@start.y, @end.y, along)) / @sag_scale
  rank = shape.rank_near(@assumed, along)
  Shape.toward(@assumed, rank, ratio(rank, @assumed.households) * F64(@assumed.income) - shortfall)
}

fn Piece.trace(self, spread: [Group]) -> List<Point> {
  var points: List<Point> = [@start], rank = 0, income = 0
  for group in spread {
    rank += group.households
    income += group.households * group.earns
    points.push(@place(rank, income))
  }

  points
}

fn Piece.place(self, rank: Int, income: Int) -> Point {
  along = ratio(rank, @assumed.households)
  shortfall = along * F64(@assumed.income) - F64(income)
  Point {
    x: between(@start.x, @end.x, along),
    y: between(@start.y, @end.y, along) + shortfall * @sag_scale,
  }
}

fn nearest_between(start: Point, end: Point, to: Point) -> Point {
  (run, away) = (end.minus(start), to.minus(start))
  squared_length = run.x * run.x + run.y * run.y
  if squared_length == 0.0 { return start }

  along = ((away.x * run.x + away.y * run.y) / squared_length).clamp(0.0, 1.0)
  Point { x: between(start.x, end.x, along), y: between(start.y, end.y, along) }
}

fn between(from: F64, to: F64, along: F64) -> F64 { from + (to - from) * along }

pub fn ratio(part: Int, all: Int) -> F64 { F64(part) / F64(all) }

// As SVG's `points` attribute has them.
pub fn points_text(points: [Point]) -> Text {
  points.map(point => "{point.x.to_fixed(2)},{point.y.to_fixed(2)}").join(" ")
}
