// An assumed cut-off's dashed line in the chart of a band's incomes, and the ways to move it.
import ../rules/curve { Curve }
import ../rules/cut_offs { allowed }
import ../rules/survey { Survey }
import ../work/changes
import ../work/dragging
import ../work/saved
import ./drag_chart { Press }
import ./handle { Handle, Nudge }
import ./income_scale { IncomeScale, frame }
import ./plot { Point, ratio }

// How near a cut-off a press has to be to take hold of it.
const reach = 20.0

// An assumed cut-off, which is the one `after` a band.
pub data CutOff { key after: Int, value: Int, handle: Point }

// The handles are apart, so that either can be taken when the cut-offs meet.
pub fn cut_offs_beside(shown: Curve, at: Int, scale: IncomeScale) -> List<CutOff> {
  [(at - 1, 0.6), (at, 0.26)].filter_map(((after, along)) => {
    value = try shown.assumed_after(after)
    CutOff { after, value, handle: Point { x: frame.x(along), y: scale.y_of(value) } }
  })
}

pub fn take_nearest(drawn: [CutOff], at: Int, press: Press) {
  taken = drawn
      .filter(it => (press.point.y - it.handle.y).abs() <= reach)
      .min_by(it => it.distance_to(press.point))
    else return
  dragging.take_cut_off(press.event, at, taken.after, press.point.minus(taken.handle))
}

// The nearer line is the one that's taken, or the nearer handle where two lines all but meet.
fn CutOff.distance_to(self, point: Point) -> F64 {
  (point.y - @handle.y).abs() + (point.x - @handle.x).abs() / 30.0
}

// A pointer that hasn't moved leaves the cut-off's cents as they are.
pub fn pull_to(y: F64, scale: IncomeScale) {
  some(:cut_off(after, was)) = dragging.drag?.grip else return
  if (y - scale.y_of(was)).abs() < 0.01 { return }

  dragging.pull(:cut_off(after, scale.income_at(y)))
}

fn CutOff.nudged(self, nudge: Nudge, survey: Survey, scale: IncomeScale) -> Int {
  (lowest, highest) = allowed(survey, @after)
  step = max((min(highest, scale.top) - lowest) / nudge.steps, 1)
  match nudge.key {
    :up | :right => @value + step
    :down | :left => min(@value - step, scale.top)
    :home => lowest
    :end => highest
  }
}

// `at` is the band whose chart it's in.
pub view CutOffLine(cut_off: CutOff, survey: Survey, at: Int, scale: IncomeScale) {
  Point { x, y } = cut_off.handle
  (lowest, highest) = allowed(survey, cut_off.after)

  <g class="cut-off">
    <line class="halo" x1={frame.x(0.0)} x2={frame.x(1.0)} y1={y} y2={y}/>
    <line class="assumed" x1={frame.x(0.0)} x2={frame.x(1.0)} y1={y} y2={y}/>
    <text x={x + 12.0} y={if cut_off.after == at { y - 8.0 } else { y + 5.0 }}>
      "Assumed {saved.typed.money(cut_off.value)}"
    </text>

    // A finger drags the cut-off here, and scrolls the page anywhere else.
    <line
      class="grip"
      x1={frame.x(0.0)}
      x2={frame.x(1.0)}
      y1={y}
      y2={y}
      stroke-width={2.0 * reach}
      on.touchstart={event.prevent_default()}
    />
    <Handle
      at={at}
      center={cut_off.handle}
      size={7.0}
      aria-label="Assumed cut-off between bands {cut_off.after + 1} and {cut_off.after + 2}"
      aria-orientation="vertical"
      aria-valuemin={ratio(lowest, 100)}
      aria-valuemax={ratio(highest, 100)}
      aria-valuenow={ratio(cut_off.value, 100)}
      aria-valuetext={saved.typed.money(cut_off.value)}
      on.nudge={changes.move_cut_off(cut_off.after, cut_off.nudged(value, survey, scale))}
    />
  </g>
}
