// The curve itself, with its pins and the room that it has to move in, and the ways to move it.
import ../rules/shape { Shape, can_bend, full_scale }
import ../sheet/numbers { percent_from_ratio }
import ../work/band_focus
import ../work/changes
import ../work/dragging
import ../work/figures
import ./plot { Piece, points_text }

// How near the curve a press has to be to take hold of it.
const reach = 30.0
pub const key_step = full_scale / 20
pub const fine_key_step = full_scale / 500  // That's under a pixel of the close-up.

// `children` are drawn behind the curve.
pub view RopeChart(
  width: F64,
  height: F64,
  pieces: [Piece],
  dot_size: F64,
  children: view(),
  ...svg,
) {
  fn press(event: PointerEvent) {
    if event.button != 0 or (dragging.drag is some(held) and held.pointer != event.id) { return }

    point = dragging.position(event, width, height)
    piece =
      pieces.filter(it => can_bend(it.assumed)).min_by(it => it.distance_to(point)) else return
    if piece.distance_to(point) > reach { return }

    dragging.take_curve(event, piece.at, point.minus(piece.nearest(point)))
  }

  fn pull(event: PointerEvent) {
    held = dragging.drag else return
    piece = pieces.first_where(it => it.at == held.at) else return
    if held.pointer != event.id or held.grip is not :curve(_) { return }

    dragging.pull(
      :curve(piece.shape_toward(dragging.position(event, width, height).minus(held.offset)))
    )
  }

  <svg
    class="chart"
    class.dragging={dragging.drag is not none}
    viewBox="0 0 {width} {height}"
    role="group"
    on.pointerdown={press(event)}
    on.pointermove={pull(event)}
    on.pointerup={dragging.let_go(event.id)}
    on.pointercancel={dragging.cancel()}
    ...
  >
    children()
    for piece in pieces {
      line = points_text(piece.line())
      <g class="piece" data-band={piece.at + 1}>
        <polygon class="room" points={points_text(piece.room())}/>
        if piece.assumed != piece.widest {
          <polyline class="assumed" points={points_text(piece.lowest_line())}/>
        }
        <polyline class="rope" points={line}/>

        // A finger drags the curve here, and scrolls the page anywhere else.
        if can_bend(piece.assumed) {
          <polyline
            class="grip"
            points={line}
            stroke-width={2.0 * reach}
            on.touchstart={event.prevent_default()}
          />
        }
      </g>
    }
    if pieces.first() is some(first) {
      <circle class="pin" cx={first.start.x} cy={first.start.y} r={dot_size}/>
    }
    for piece in pieces {
      <circle class="pin" cx={piece.end.x} cy={piece.end.y} r={dot_size}/>
    }
    for piece in pieces {
      if can_bend(piece.assumed) and figures.shapes.get(piece.at) is some(chosen) {
        <Handle piece={piece} chosen={chosen} size={dot_size}/>
      }
    }
  </svg>
}

view Handle(piece: Piece, chosen: Shape, size: F64) {
  live center = piece.point_at(chosen.handle_rank(piece.assumed))
  live held = chosen.as_pull(piece.assumed)

  fn press(event: KeyEvent) {
    if event.ctrl or event.alt or event.meta { return }

    step = if event.shift { fine_key_step } else { key_step }
    next: Shape = match event.key {
      "ArrowUp" => chosen.nudged(piece.assumed, 0, -step)
      "ArrowDown" => chosen.nudged(piece.assumed, 0, step)
      "ArrowLeft" => chosen.nudged(piece.assumed, -step, 0)
      "ArrowRight" => chosen.nudged(piece.assumed, step, 0)
      "Home" => :even
      "End" => :split
      else => return
    }

    event.prevent_default()
    changes.reshape(piece.at, next)
  }

  <circle
    class="handle"
    cx={@center.x}
    cy={@center.y}
    r={size}
    tabindex="0"
    role="slider"
    aria-label="Curve in band {piece.at + 1}"
    aria-valuenow={@held.depth * 100 / full_scale}
    aria-valuetext="{percent_from_ratio(@held.depth, full_scale)} of the way down, {percent_from_ratio(@held.along, full_scale)} along"
    on.focus={band_focus.move_to(piece.at)}
    on.keydown={press(event)}
  />
}
