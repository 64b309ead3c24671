// The handle by which the keys move a band's curve or a cut-off.
import ../work/band_focus
import ./plot { Point }

// How many presses of an arrow take a handle right across its room.
const steps = 20
const fine_steps = 500  // One of those is under a pixel of the close-up.

pub type Key = up | down | left | right | home | end

// An arrow moves the handle by one of `steps` equal parts of its room.
pub data Nudge { key: Key, steps: Int }

// Giving it the focus brings band `at` into the close-up.
pub view Handle(at: Int, center: Point, size: F64, on.nudge: Nudge, ...circle) {
  fn key_down(event: KeyEvent) {
    if event.ctrl or event.alt or event.meta { return }

    key: Key = match event.key {
      "ArrowUp" => :up
      "ArrowDown" => :down
      "ArrowLeft" => :left
      "ArrowRight" => :right
      "Home" => :home
      "End" => :end
      else => return
    }

    event.prevent_default()
    on.nudge(Nudge { key, steps: if event.shift { fine_steps } else { steps } })
  }

  <circle
    class="handle"
    cx={center.x}
    cy={center.y}
    r={size}
    tabindex="0"
    role="slider"
    on.focus={band_focus.move_to(at)}
    on.keydown={key_down(event)}
    ...
  />
}
