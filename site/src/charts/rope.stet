// The curve itself, with its pins and the room that it has to move in, and the ways to move it.
import ../rules/shape { Pull, Shape, can_bend, full_scale }
import ../sheet/numbers { percent_from_ratio }
import ../work/changes
import ../work/dragging
import ../work/figures
import ./drag_chart { DragChart, Press }
import ./handle { Handle, Nudge }
import ./plot { Piece, Point, points_text }

// How near the curve a press has to be to take hold of it.
const reach = 30.0

// `children` are drawn behind the curve.
pub view RopeChart(
  width: F64,
  height: F64,
  pieces: [Piece],
  dot_size: F64,
  children: view(),
  ...svg,
) {
  fn take_hold(press: Press) {
    piece = pieces.filter(it => can_bend(it.assumed)).min_by(it => it.distance_to(press.point))
      else return
    if piece.distance_to(press.point) > reach { return }

    dragging.take_curve(press.event, piece.at, press.point.minus(piece.nearest(press.point)))
  }

  fn pull(to: Point) {
    held = dragging.drag else return
    piece = pieces.first_where(it => it.at == held.at) else return
    if held.grip is :curve(_) { dragging.pull(:curve(piece.shape_toward(to))) }
  }

  <DragChart
    width={width}
    height={height}
    role="group"
    on.press={take_hold(value)}
    on.pull={pull(value)}
    ...
  >
    children()
    for piece in pieces {
      line = points_text(piece.line())
      <g class="piece" data-band={piece.at + 1}>
        <polygon class="room" points={points_text(piece.room())}/>
        if piece.assumed != piece.widest {
          <polyline class="assumed" points={points_text(piece.lowest_line())}/>
        }
        <polyline class="rope" points={line}/>

        // A finger drags the curve here, and scrolls the page anywhere else.
        if can_bend(piece.assumed) {
          <polyline
            class="grip"
            points={line}
            stroke-width={2.0 * reach}
            on.touchstart={event.prevent_default()}
          />
        }
      </g>
    }
    if pieces.first() is some(first) {
      <circle class="pin" cx={first.start.x} cy={first.start.y} r={dot_size}/>
    }
    for piece in pieces {
      <circle class="pin" cx={piece.end.x} cy={piece.end.y} r={dot_size}/>
    }
    for piece in pieces {
      if can_bend(piece.assumed) and figures.shapes.get(piece.at) is some(chosen) {
        <CurveHandle piece={piece} chosen={chosen} size={dot_size}/>
      }
    }
  </DragChart>
}

view CurveHandle(piece: Piece, chosen: Shape, size: F64) {
  live center = piece.point_at(chosen.handle_rank(piece.assumed))
  live held = chosen.as_pull(piece.assumed)

  fn nudged(nudge: Nudge) -> Shape {
    step = full_scale / nudge.steps
    match nudge.key {
      :up => chosen.nudged(piece.assumed, 0, -step)
      :down => chosen.nudged(piece.assumed, 0, step)
      :left => chosen.nudged(piece.assumed, -step, 0)
      :right => chosen.nudged(piece.assumed, step, 0)
      :home => :even
      :end => :split
    }
  }

  <Handle
    at={piece.at}
    center={@center}
    size={size}
    aria-label="Curve in band {piece.at + 1}"
    aria-valuenow={@held.depth * 100 / full_scale}
    aria-valuetext={position_text(@held)}
    on.nudge={changes.reshape(piece.at, nudged(value))}
  />
}

fn position_text(held: Pull) -> Text {
  down = percent_from_ratio(held.depth, full_scale)
  "{down} of the way down, {percent_from_ratio(held.along, full_scale)} along"
}
