import ../rules/curve { Curve }
import ../rules/findings { poor_households }
import ../work/band_focus
import ../work/figures
import ./plot { Frame, Point, pieces_of, points_text, ratio }
import ./rope { RopeChart }

const width = 596.0
const height = 572.0
const frame = Frame { left: 70.0, top: 14.0, width: 500.0, height: 500.0 }

pub view LorenzChart(shown: Curve) {
  live pieces = pieces_of(shown, frame)
  live in_focus = band_focus.among(shown.assumed)

  <figure>
    <RopeChart
      id="lorenz"
      aria-label="Lorenz curve"
      width={width}
      height={height}
      pieces={@pieces}
      dot_size={if @pieces.size > 20 { 1.5 } else { 4.5 }}
    >
      if @pieces.first_where(it => it.at == @in_focus) is some(piece) {
        feet = [piece.end, piece.start].map(pin => Point { x: pin.x, y: frame.y(0.0) })
        <polygon class="in-focus" points={points_text(piece.line() + feet)}/>
      }
      <Axes/>
      if figures.poverty_line is some(line) {
        share = ratio(poor_households(shown, line).estimate, shown.survey.households)
        <rect
          class="poor"
          x={frame.left}
          y={frame.y(0.0) + 4.0}
          width={share * frame.width}
          height="6"
        />
      }
      <polygon class="gap" points={points_text(@pieces.flat_map(piece => piece.line()))}/>
    </RopeChart>
    <Legend in_focus={@in_focus} has_assumed={not shown.survey.unknown_cut_offs().is_empty()}/>
  </figure>
}

view Legend(in_focus: Int, has_assumed: Bool) {
  <ul class="legend">
    <li><span class="key key-pin"></span>"Published totals"</li>
    <li><span class="key key-rope"></span>"Your curve"</li>
    <li><span class="key key-room"></span>"Room that the bands allow"</li>
    if has_assumed {
      <li><span class="key key-assumed"></span>"Lowest with the assumed cut-offs"</li>
    }
    <li><span class="key key-poor"></span>"Households in poverty"</li>
    <li><span class="key key-focus"></span>"Band {in_focus + 1}, in the close-up"</li>
  </ul>
}

pub view EmptyChart() {
  <svg class="chart" viewBox="0 0 {width} {height}" opacity="0.5" aria-hidden="true"><Axes/></svg>
}

view Axes() {
  for step in 0..=5 {
    share = F64(step) / 5.0
    (x, y) = (frame.x(share), frame.y(share))
    <line class="grid" x1={x} x2={x} y1={frame.y(0.0)} y2={frame.y(1.0)}/>
    <line class="grid" x1={frame.x(0.0)} x2={frame.x(1.0)} y1={y} y2={y}/>
    <text x={x} y={frame.y(0.0) + 26.0} text-anchor="middle">"{step * 20}%"</text>
    <text x={frame.left - 9.0} y={y + 4.0} text-anchor="end">"{step * 20}%"</text>
  }
  <line class="equality" x1={frame.x(0.0)} y1={frame.y(0.0)} x2={frame.x(1.0)} y2={frame.y(1.0)}/>
  <g text-anchor="middle">
    <text transform="translate({frame.x(0.49)} {frame.y(0.51)}) rotate(-45)">
      "If every household earned the same"
    </text>
    <text class="axis-title" x={frame.x(0.5)} y={frame.y(0.0) + 51.0}>
      "Share of households, poorest first"
    </text>
    <text class="axis-title" transform="translate(16 {frame.y(0.5)}) rotate(-90)">
      "Share of all income"
    </text>
  </g>
}
