// What each of a band's households earns, which is the slope of the curve above it.
import ../rules/curve { Curve }
import ../rules/groups { Group }
import ../work/figures
import ../work/saved
import ./cut_off_line { CutOffLine, cut_offs_beside, pull_to, take_nearest }
import ./drag_chart { DragChart }
import ./income_scale { IncomeScale, frame }
import ./plot { points_text }

pub view IncomesChart(shown: Curve, at: Int, is_open: Bool) {
  live scale = IncomeScale.of(shown.survey, at, is_open)
  live cut_offs = cut_offs_beside(shown, at, @scale)

  <DragChart
    id="incomes"
    width={596.0}
    height={156.0}
    role={if @cut_offs.is_empty() { "img" } else { "group" }}
    aria-label="What the band’s households earn"
    on.press={take_nearest(@cut_offs, at, value)}
    on.pull={pull_to(value.y, @scale)}
  >
    <IncomeAxis scale={@scale} is_open={is_open}/>
    <polygon class="earners" points={points_text(@scale.bars(shown.spreads[at]))}/>
    if figures.poverty_line is some(line) and line > @scale.widest.least {
      <Poverty spread={shown.spreads[at]} line={line} scale={@scale}/>
    }
    <text x={frame.x(0.5)} y="152" text-anchor="middle">
      "The band’s households, poorest first"
    </text>
    for cut_off in @cut_offs {
      <CutOffLine cut_off={cut_off} survey={shown.survey} at={at} scale={@scale}/>
    }
  </DragChart>
}

view IncomeAxis(scale: IncomeScale, is_open: Bool) {
  for side in 0..=1 {
    y = frame.y(F64(side))
    <line class="grid" x1="0" x2={frame.x(1.0)} y1={y} y2={y}/>
  }
  <text class="axis-title" x="0" y="82">"Incomes"</text>
  <text class="edge" x="0" y={frame.y(0.0) + 20.0}>{saved.typed.money(scale.widest.least)}</text>
  <text class="edge" x="0" y={frame.top - 6.0}>
    {saved.typed.money(scale.top)} if is_open { "+" }
  </text>
}

// The households that are poor, and the poverty line if it's on the scale.
view Poverty(spread: [Group], line: Int, scale: IncomeScale) {
  <polygon class="poor" points={points_text(scale.bars(spread.filter(it => it.earns < line)))}/>
  if line < scale.top {
    y = scale.y_of(line)
    <line class="poverty-line" x1={frame.x(0.0)} x2={frame.x(1.0)} y1={y} y2={y}/>
    <text class="poverty-label" x={frame.left + 4.0} y={y - 6.0}>"Poverty line"</text>
  }
}
