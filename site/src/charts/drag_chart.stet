// A chart in which something can be dragged, by one pointer at a time.
import ../work/dragging
import ../work/typing { Origin }
import ./plot { Point }

// `point` is in the chart's own units.
pub data Press { event: PointerEvent, point: Point }

// `on.press` may start a drag. `on.pull` is then given the point that what's held should go to.
pub view DragChart(
  width: F64,
  height: F64,
  on.press: Press,
  on.pull: Point,
  children: view(),
  ...svg,
) {
  fn position(event: PointerEvent) -> Point {
    pixels = (dragging.drag?.origin else Origin.corner).pixels_to(event)
    Point { x: pixels.x * width / event.width, y: pixels.y * height / event.height }
  }

  fn pointer_down(event: PointerEvent) {
    if event.button != 0 or (dragging.drag is some(held) and held.pointer != event.id) { return }
    on.press(Press { event, point: position(event) })
  }

  fn pointer_move(event: PointerEvent) {
    held = dragging.drag else return
    if held.pointer == event.id { on.pull(position(event).minus(held.offset)) }
  }

  <svg
    class="chart"
    class.dragging={dragging.drag is not none}
    viewBox="0 0 {width} {height}"
    on.pointerdown={pointer_down(event)}
    on.pointermove={pointer_move(event)}
    on.pointerup={dragging.let_go(event.id)}
    on.pointercancel={dragging.cancel()}
    ...
  >
    children()
  </svg>
}
