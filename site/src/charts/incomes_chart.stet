// What each of a band's households earns, which is the slope of the curve above it.
import ../rules/curve { Curve }
import ../rules/cut_offs { allowed }
import ../rules/groups { Group }
import ../work/changes
import ../work/dragging
import ../work/figures
import ../work/saved
import ./drag_chart { DragChart, Press }
import ./handle { Handle, Nudge }
import ./plot { Frame, Point, points_text, ratio }

const width = 596.0
const height = 156.0
const frame = Frame { left: 86.0, top: 24.0, width: 490.0, height: 104.0 }

// How near a cut-off a press has to be to take hold of it.
const reach = 20.0

// An assumed cut-off, which is the one `after` a band.
data CutOff { key after: Int, value: Int, handle: Point }

// The nearer line is the one that's taken, or the nearer handle where two lines all but meet.
fn CutOff.distance_to(self, point: Point) -> F64 {
  (point.y - @handle.y).abs() + (point.x - @handle.x).abs() / 30.0
}

// The chart spans all that the band's households could earn, so it stays still as a cut-off moves.
pub view IncomesChart(shown: Curve, at: Int, is_open: Bool) {
  live widest = shown.survey.bands[at]

  // An open band's richest household could flatten all the rest, so its chart stops short.
  live top = max(
    @widest.least + 1,
    if is_open {
      4 * (@widest.income / @widest.households) - 3 * @widest.least
    } else if shown.survey.is_unknown_after(at) {
      @widest.most
    } else {
      @widest.most + 1
    },
  )

  // The handles are apart, so that either can be taken when the cut-offs meet.
  live assumed = [(at - 1, 0.6), (at, 0.26)].filter_map(((after, along)) => {
    value = try shown.assumed_after(after)
    CutOff { after, value, handle: Point { x: frame.x(along), y: y_of(value) } }
  })

  fn y_of(income: Int) -> F64 {
    frame.y(min(ratio(income - @widest.least, @top - @widest.least), 1.0))
  }

  // The bars stand on a sill, so that households on the band's floor can still be seen.
  fn bars(groups: [Group]) -> Text {
    sill = frame.y(0.0) + 5.0
    var points: List<Point> = [Point { x: frame.left, y: sill }], rank = 0
    for group in groups {
      points.push(Point { x: frame.x(ratio(rank, @widest.households)), y: y_of(group.earns) })
      rank += group.households
      points.push(Point { x: frame.x(ratio(rank, @widest.households)), y: y_of(group.earns) })
    }

    points_text(points + [Point { x: frame.x(ratio(rank, @widest.households)), y: sill }])
  }

  fn take_hold(press: Press) {
    taken = @assumed
        .filter(it => (press.point.y - it.handle.y).abs() <= reach)
        .min_by(it => it.distance_to(press.point))
      else return
    dragging.take_cut_off(press.event, at, taken.after, press.point.minus(taken.handle))
  }

  fn pull(y: F64) {
    held = dragging.drag else return
    :cut_off(after, was) = held.grip else return
    if (y - y_of(was)).abs() < 0.01 { return }

    // The top of an open band's chart stands for all that's above it.
    share = (frame.y(0.0) - y) / frame.height
    to = if share >= 1.0 { @widest.most } else { round_amount(@widest.least, @top, share) }
    dragging.pull(:cut_off(after, to))
  }

  fn nudged(cut_off: CutOff, nudge: Nudge) -> Int {
    (lowest, highest) = allowed(shown.survey, cut_off.after)
    step = max((min(highest, @top) - lowest) / nudge.steps, 1)
    match nudge.key {
      :up | :right => cut_off.value + step
      :down | :left => min(cut_off.value - step, @top)
      :home => lowest
      :end => highest
    }
  }

  <DragChart
    id="incomes"
    width={width}
    height={height}
    role={if @assumed.is_empty() { "img" } else { "group" }}
    aria-label="What the band’s households earn"
    on.press={take_hold(value)}
    on.pull={pull(value.y)}
  >
    for side in 0..=1 {
      y = frame.y(F64(side))
      <line class="grid" x1="0" x2={frame.x(1.0)} y1={y} y2={y}/>
    }
    <text class="axis-title" x="0" y="82">"Incomes"</text>
    <text class="edge" x="0" y={frame.y(0.0) + 20.0}>{saved.typed.money(@widest.least)}</text>
    <text class="edge" x="0" y={frame.top - 6.0}>
      {saved.typed.money(@top)} if is_open { "+" }
    </text>
    <polygon class="earners" points={bars(shown.spreads[at])}/>
    if figures.poverty_line is some(line) and line > @widest.least {
      <polygon class="poor" points={bars(shown.spreads[at].filter(group => group.earns < line))}/>
      if line < @top {
        <line
          class="poverty-line"
          x1={frame.x(0.0)}
          x2={frame.x(1.0)}
          y1={y_of(line)}
          y2={y_of(line)}
        />
        <text class="poverty-label" x={frame.left + 4.0} y={y_of(line) - 6.0}>"Poverty line"</text>
      }
    }
    <text x={frame.x(0.5)} y="152" text-anchor="middle">
      "The band’s households, poorest first"
    </text>
    for cut_off in @assumed {
      Point { x, y } = cut_off.handle
      (lowest, highest) = allowed(shown.survey, cut_off.after)
      <g class="cut-off">
        <line class="halo" x1={frame.x(0.0)} x2={frame.x(1.0)} y1={y} y2={y}/>
        <line class="assumed" x1={frame.x(0.0)} x2={frame.x(1.0)} y1={y} y2={y}/>
        <text x={x + 12.0} y={if cut_off.after == at { y - 8.0 } else { y + 5.0 }}>
          "Assumed {saved.typed.money(cut_off.value)}"
        </text>

        // A finger drags the cut-off here, and scrolls the page anywhere else.
        <line
          class="grip"
          x1={frame.x(0.0)}
          x2={frame.x(1.0)}
          y1={y}
          y2={y}
          stroke-width={2.0 * reach}
          on.touchstart={event.prevent_default()}
        />
        <Handle
          at={at}
          center={cut_off.handle}
          size={7.0}
          aria-label="Assumed cut-off between bands {cut_off.after + 1} and {cut_off.after + 2}"
          aria-orientation="vertical"
          aria-valuemin={ratio(lowest, 100)}
          aria-valuemax={ratio(highest, 100)}
          aria-valuenow={ratio(cut_off.value, 100)}
          aria-valuetext={saved.typed.money(cut_off.value)}
          on.nudge={changes.move_cut_off(cut_off.after, nudged(cut_off, value))}
        />
      </g>
    }
  </DragChart>
}

// The amount that's a `share` of the way up a chart, without the digits that are under a pixel.
fn round_amount(bottom: Int, top: Int, share: F64) -> Int {
  if share <= 0.0 { return bottom }

  var unit = 1
  while unit * 2000 <= top - bottom { unit *= 10 }

  exact = bottom + (share * F64(top - bottom)).round().to_int_clamped(0, top - bottom)
  (exact + unit / 2) / unit * unit
}

expect round_amount(8000_00, 24_500_00, 0.3333) == 13_500_00 and round_amount(3, 9, 0.5) == 6
