// The drag that's under way. It shows at once, but only changes the sheet when it's let go.
import ../charts/plot { Point }
import ../rules/shape { Shape, can_bend }
import ./band_focus
import ./changes
import ./figures
import ./saved
import ./typing { Origin }

// What a drag has hold of, and where it has taken it. A cut-off is the one `after` a band.
pub type Grip = curve(Shape) | cut_off(after: Int, to: Int)

// `at` is its band, and `offset` is how far from the curve or the cut-off the pointer took hold.
pub data Drag { at: Int, pointer: Int, origin: Origin, offset: Point, grip: Grip }

pub var drag: Drag? = none

// Each of these saves what she was typing first, which may leave nothing there to drag.
pub fn take_curve(press: PointerEvent, at: Int, offset: Point) {
  origin = typing.save_for_drag(press)
  shown = figures.shown else return
  if not can_bend(shown.assumed[at]) { return }

  start(Drag { at, pointer: press.id, origin, offset, grip: :curve(saved.typed.rows[at].shape) })
}

pub fn take_cut_off(press: PointerEvent, at: Int, after: Int, offset: Point) {
  origin = typing.save_for_drag(press)
  shown = figures.shown else return
  if shown.assumed[at].households == 0 { return }

  value = shown.assumed_after(after) else return
  start(Drag { at, pointer: press.id, origin, offset, grip: :cut_off(after, value) })
}

fn start(held: Drag) {
  @drag = held
  band_focus.move_to(held.at)
}

pub fn pull(grip: Grip) {
  if edit @drag is some(held) { held.grip = grip }
}

pub fn let_go(pointer: Int) {
  if @drag is some(held) and held.pointer == pointer {
    match held.grip {
      :curve(pulled) => changes.reshape(held.at, pulled)
      :cut_off(after, to) => changes.move_cut_off(after, to)
    }
  }
}

pub fn cancel() { @drag = none }
