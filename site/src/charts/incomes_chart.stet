// What each of a band's households earns, which is the slope of the curve above it.
import ../rules/curve { Curve }
import ../rules/groups { Group }
import ../work
import ./plot { Frame, Point, points_text, ratio }

const frame = Frame { left: 86.0, top: 24.0, width: 490.0, height: 104.0 }

// An assumed cut-off, which is the one `after` a band.
data CutOff { key after: Int, value: Int, handle: Point }

// The chart spans all that the band's households could earn, so it stays still as a cut-off moves.
pub view IncomesChart(shown: Curve, at: Int, is_open: Bool) {
  live band = shown.survey.bands[at]

  // An open band's richest household could flatten all the rest, so its chart stops short.
  live top = max(
    @band.least + 1,
    if is_open {
      4 * (@band.income / @band.households) - 3 * @band.least
    } else if shown.survey.is_unknown_after(at) {
      @band.most
    } else {
      @band.most + 1
    },
  )

  // The handles are apart, so that either can be taken when the cut-offs meet.
  live cut_offs = [(at - 1, 0.6), (at, 0.26)].filter_map(((after, along)) => {
    value = try shown.assumed_after(after)
    CutOff { after, value, handle: Point { x: frame.x(along), y: y_of(value) } }
  })

  fn y_of(income: Int) -> F64 {
    frame.y(min(ratio(income - @band.least, @top - @band.least), 1.0))
  }

  // The bars stand on a sill, so that households on the band's floor can still be seen.
  fn bars(groups: [Group]) -> Text {
    sill = frame.y(0.0) + 5.0
    var points: List<Point> = [Point { x: frame.left, y: sill }], rank = 0
    for group in groups {
      points.push(Point { x: frame.x(ratio(rank, @band.households)), y: y_of(group.earns) })
      rank += group.households
      points.push(Point { x: frame.x(ratio(rank, @band.households)), y: y_of(group.earns) })
    }

    points_text(points + [Point { x: frame.x(ratio(rank, @band.households)), y: sill }])
  }

  <svg
    class="chart"
    id="incomes"
    viewBox="0 0 596 156"
    role="img"
    aria-label="What the band’s households earn"
  >
    for side in 0..=1 {
      y = frame.y(F64(side))
      <line class="grid" x1="0" x2={frame.x(1.0)} y1={y} y2={y}/>
    }
    <text class="axis-title" x="0" y="82">"Incomes"</text>
    <text class="edge" x="0" y={frame.y(0.0) + 20.0}>{work.typed.money(@band.least)}</text>
    <text class="edge" x="0" y={frame.top - 6.0}>
      {work.typed.money(@top)} if is_open { "+" }
    </text>
    <polygon class="earners" points={bars(shown.spreads[at])}/>
    if work.poverty_line is some(line) and line > @band.least {
      <polygon class="poor" points={bars(shown.spreads[at].filter(group => group.earns < line))}/>
      if line < @top {
        <line
          class="poverty-line"
          x1={frame.x(0.0)}
          x2={frame.x(1.0)}
          y1={y_of(line)}
          y2={y_of(line)}
        />
        <text class="poverty-label" x={frame.left + 4.0} y={y_of(line) - 6.0}>"Poverty line"</text>
      }
    }
    <text x={frame.x(0.5)} y="152" text-anchor="middle">
      "The band’s households, poorest first"
    </text>
    for cut_off in @cut_offs {
      Point { x, y } = cut_off.handle
      <g class="cut-off">
        <line class="assumed" x1={frame.x(0.0)} x2={frame.x(1.0)} y1={y} y2={y}/>
        <text x={x + 12.0} y={if cut_off.after == at { y - 8.0 } else { y + 5.0 }}>
          "Assumed {work.typed.money(cut_off.value)}"
        </text>
      </g>
    }
  </svg>
}
