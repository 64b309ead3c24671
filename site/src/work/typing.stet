// When a field is saved. What she types waits here, and the sheet gets it at the first of these:
//
// 1. She presses Enter, goes to another field, or leaves hers without pressing on anything. It's
//    saved at once (`SheetField`).
// 2. She presses on something else. Saving can shift the page, and take a button from under the
//    pointer, so it waits for the release (`follow_press`). If that's on the close-up's buttons,
//    the close-up also stays on their band (`save_beside`).
// 3. Her press starts a drag. The figures have to follow that, so it's saved at once, and the drag
//    ignores any shift of the page (`save_for_drag`).
// 4. The sheet is about to be changed, replaced, undone or redone. Her typing came first, so it's
//    saved first (`save`).
import router
import ../charts/plot { Point }
import ../sheet/cells { Field, write }
import ./band_focus
import ./changes
import ./figures
import ./saved

// `is_left` is true if she has left the field by a press that's still held.
data Unsaved { field: Field, text: Text, is_left: Bool = false }

var unsaved: Unsaved? = none

task ask_before_losing_it {
  run while @unsaved is not none

  await router.ask_before_leaving("Leave without saving this field?")
}

pub fn save() {
  Unsaved { field, text, is_left: _ } = @unsaved.take() else return
  changes.record((edit it) => write(edit it, field, text))
}

// It doesn't wait for `on.change`, which never comes if she types just what was shown. The field
// that she comes from is saved at once, so that this one's text is new before she selects any.
pub view SheetField(field: Field, saved_text: Str, ...input) {
  <input
    value={unsaved_text(field) else saved_text}
    on.input={type_in(field, value)}
    on.keydown={if event.key == "Enter" { save() }}
    on.focus={save()}
    on.blur={leave()}
    ...
  />
}

fn unsaved_text(field: Field) -> Text? {
  if @unsaved is some(it) and it.field == field { it.text } else { none }
}

fn type_in(field: Field, text: Str) {
  if @unsaved?.field != field { save() }
  @unsaved = Unsaved { field, text }
}

fn leave() {
  if follow_press.running and edit @unsaved is some(it) { it.is_left = true } else { save() }
}

// The page calls this for every press. It runs until the release, which comes just before the
// click.
pub action follow_press() {
  skip if running

  // The others are for a release that the page never hears.
  await Window.wait_for(["mouseup", "contextmenu", "dragend", "blur", "keydown"])
  if @unsaved is some(it) and it.is_left { save() }
}

// For a release on the buttons of the close-up's band, which a new poverty line mustn't take away.
pub fn save_beside(at: Int) {
  save()
  if figures.shown is some(curve) and band_focus.among(curve.assumed) != at {
    band_focus.move_to(at)
  }
}

// What a drag measures the pointer from. That's its chart's top left corner, unless its press saved
// a field. Then it's where that corner `was` in the window, so the drag goes only as far as the
// pointer does, even if the chart has moved.
pub type Origin = corner | was(Point)

pub fn save_for_drag(press: PointerEvent) -> Origin {
  if @unsaved is none { return :corner }

  save()
  :was(Point { x: press.client_x - press.x, y: press.client_y - press.y })
}

pub fn Origin.pixels_to(self, event: PointerEvent) -> Point {
  match self {
    :corner => Point { x: event.x, y: event.y }
    :was(corner) => Point { x: event.client_x, y: event.client_y }.minus(corner)
  }
}

// Another tab may have removed the band that she's typing in.
pub fn forget_if_removed() {
  if @unsaved?.field is some(:cell(at, _)) and at >= saved.typed.rows.size { @unsaved = none }
}
