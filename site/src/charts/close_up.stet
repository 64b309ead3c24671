// One band's piece of the curve, hung level and stretched, so that its room is easy to work in.
import ../rules/curve { Curve }
import ../sheet/numbers { percent_from_ratio }
import ./plot { Frame, Piece, Point }
import ./rope { RopeChart }

const frame = Frame { left: 86.0, top: 28.0, width: 490.0, height: 140.0 }

pub view CloseUp(shown: Curve, at: Int) {
  live bands = shown.survey.bands
  live poorer = @bands[..at].sum(band => band.households)

  <RopeChart
    id="close-up"
    aria-label="Close-up of band {at + 1}"
    width={596.0}
    height={178.0}
    pieces={[stretched(shown, at)]}
    dot_size={7.0}
  >
    <text class="axis-title" x="0" y="80">"Curve,"</text>
    <text class="axis-title" x="0" y="80" dy="1.2em">"magnified"</text>
    <text class="edge" x={frame.x(0.0)} y="14" text-anchor="middle">
      {percent_from_ratio(@poorer, shown.survey.households)}
    </text>
    <text class="edge" x={frame.x(1.0)} y="14" text-anchor="middle">
      {percent_from_ratio(@poorer + @bands[at].households, shown.survey.households)}
    </text>
    <text x={frame.x(0.5)} y="18" text-anchor="middle">"↑ more equal · less equal ↓"</text>
  </RopeChart>
}

fn stretched(shown: Curve, at: Int) -> Piece {
  unscaled = Piece {
    at,
    assumed: shown.assumed[at],
    widest: shown.survey.bands[at],
    spread: shown.spreads[at],
    start: Point { x: frame.x(0.0), y: frame.top },
    end: Point { x: frame.x(1.0), y: frame.top },
    sag_scale: 1.0,
  }

  var deepest = 1.0
  for corner in unscaled.room() { deepest = max(deepest, corner.y - frame.top) }
  Piece { ..unscaled, sag_scale: frame.height / deepest }
}
