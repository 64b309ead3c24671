// The page's state: the sheet, any drag that's under way, and all that follows from them.
import ./charts/plot { Point }
import ./rules/curve { Curve }
import ./rules/shape { Shape }
import ./sheet/examples
import ./sheet/reading { read }
import ./sheet/sheet { Sheet }

// A drag shows its shape at once, but only changes the sheet when it's let go. `offset` is how far
// from the curve the pointer took hold of it.
pub data Drag { at: Int, pointer: Int, offset: Point, shape: Shape }

pub var typed = examples.five_bands()
pub var drag: Drag? = none

pub live verdict = read(@typed)
pub live poverty_line = @typed.amount(@typed.poverty_line)

pub live shapes = List.filled_by(@typed.rows.size, at => {
  if @drag is some(held) and held.at == at { held.shape } else { @typed.rows[at].shape }
})

// It's none while the table is rejected.
pub live shown: Curve? = match @verdict {
  :accepted(survey) => Curve.shaped(survey, @shapes)
  :rejected(_) => none
}

// Every change to the sheet goes through here. It ends any drag, whose band may have changed.
pub fn change(make_change: fn(edit Sheet)) {
  @drag = none
  var next = @typed
  make_change(edit next)
  @typed = next
}

pub fn reshape(at: Int, chosen: Shape) { change((edit it) => it.rows[at].shape = chosen) }

pub fn hold(held: Drag) { @drag = held }

pub fn let_go(pointer: Int) {
  if @drag is some(held) and held.pointer == pointer { reshape(held.at, held.shape) }
}

pub fn cancel_drag() { @drag = none }
