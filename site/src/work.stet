// The page's state: the sheet, any typing or drag that's under way, and all that follows from them.
import router
import storage
import widgets/dialog
import widgets/toasts
import ./charts/plot { Point }
import ./history { History }
import ./rules/band { Band }
import ./rules/curve { Curve }
import ./rules/cut_offs { Placing, after_move }
import ./rules/shape { Shape, can_bend }
import ./sheet/cells { Field, write }
import ./sheet/examples
import ./sheet/households { counts_of, percentage_sum }
import ./sheet/notices { bands_left_out }
import ./sheet/reading { read }
import ./sheet/rejections { Problem }
import ./sheet/sheet { Sheet }

// What a drag has hold of, and where it has taken it. A cut-off is the one `after` a band.
pub type Grip = curve(Shape) | cut_off(after: Int, to: Int)

// A drag shows at once, but only changes the sheet when it's let go. `at` is its band, and `offset`
// is how far from the curve or the cut-off the pointer took hold of it. If the press saved a field,
// which can shift the page, `corner` is where the chart was in the window before that.
pub data Drag { at: Int, pointer: Int, offset: Point, grip: Grip, corner: Point? }

// What she has typed in a field, until she presses Enter or leaves it.
data Typing { field: Field, text: Text, is_left: Bool = false }

// Only `:unsent` outlasts a crash. Earlier releases saved in `:local`, which is read until there's
// a newer sheet.
live earlier = storage.slot("sheet", examples.five_bands())
live saved = storage.slot("sheet", Sheet {}, area: :unsent, on.outside_change: follow_other_tab())
var steps = History<Sheet>.new(max_steps: 200)
pub var drag: Drag? = none
var typing: Typing? = none
var chosen_band: Int? = none

pub live typed = @saved.found else @earlier.value
live verdict = read(@typed)
pub live counts = counts_of(@typed)
pub live poverty_line = @typed.amount(@typed.poverty_line)
pub live can_undo = @steps.can_undo(@typed)
pub live can_redo = @steps.can_redo()

pub live shapes = List.filled_by(@typed.rows.size, at => {
  if @drag is some(held) and held.at == at and held.grip is :curve(pulled) {
    pulled
  } else {
    @typed.rows[at].shape
  }
})

live saved_placings = @typed.rows.map(row => row.cut_off)

pub live placings = if @drag?.grip is some(:cut_off(after, to)) {
  placings_with(after, to)
} else {
  @saved_placings
}

// It's none while the table is rejected.
pub live shown: Curve? = match @verdict {
  :accepted(survey) => Curve.shaped(survey, @shapes, @placings)
  :rejected(_) => none
}

pub live problems: List<Problem> = if @verdict is :rejected(found) { found } else { [] }

pub live left_out: List<Int> = match @verdict {
  :accepted(survey) => bands_left_out(@typed, survey)
  :rejected(_) => []
}

pub live scaled_from: Int? = if @verdict is :accepted(_)
    and percentage_sum(@typed) is some(:scaled(sum)) {
  sum
} else {
  none
}

pub fn is_at_fault(at: Int) -> Bool { @problems.any(problem => problem.bands.has(at)) }

task guard_typing {
  run while @typing is not none

  await router.ask_before_leaving("Leave without saving this field?")
}

pub fn unsaved_text(field: Field) -> Text? {
  if @typing is some(it) and it.field == field { it.text } else { none }
}

pub fn type_in(field: Field, text: Str) {
  if @typing?.field != field { save_typing() }
  @typing = Typing { field, text }
}

pub fn save_typing() {
  Typing { field, text, is_left: _ } = @typing.take() else return
  record((edit it) => write(edit it, field, text))
}

// Saving a field can move the button that's being pressed. So if a press is how she leaves it, it
// waits for the release, which comes just before the click.
pub fn leave_field() {
  if follow_press.running and edit @typing is some(it) { it.is_left = true } else { save_typing() }
}

pub action follow_press() {
  skip if running

  // The others are for a release that the page never hears.
  await Window.wait_for(["mouseup", "contextmenu", "dragend", "blur", "keydown"])
  if @typing is some(it) and it.is_left { save_typing() }
}

// For a press on the buttons of the close-up's band, which a new poverty line mustn't take away.
pub fn save_typing_beside(at: Int) {
  save_typing()
  if @shown is some(curve) and band_in_focus(curve.assumed) != at { focus_on(at) }
}

// What she was typing came first, so it's saved first.
pub fn change(make_change: fn(edit Sheet)) {
  save_typing()
  record(make_change)
}

// Every change to the sheet goes through here. It ends any drag, whose band may have changed.
fn record(make_change: fn(edit Sheet), is_replaced: Bool = false) {
  @drag = none
  var next = copy @typed
  make_change(edit next)
  if next == @typed { return }

  @steps.record(@typed, is_replaced)
  @saved.set(next)
}

// It's true at once if the table has nothing of her own to lose.
pub fn ask_to_replace() -> Bool {
  save_typing()
  if not examples.has_own_figures(@typed) { return true }

  detail = "Undo can bring it back, but only until this page is closed or reloaded. "
    + "A change in another tab also ends Undo."
  await dialog.confirm("Replace your table?", detail: detail, accept: "Replace")
}

pub fn open(another: Sheet) {
  @chosen_band = none
  if another == @typed { return }

  record((edit it) => it = another, is_replaced: true)
  toasts.show("The table was replaced. Undo brings the last one back.")
}

pub fn step_back() {
  save_typing()
  @drag = none
  var next = copy @typed
  if @steps.undo(edit next) { @saved.set(next) }
}

pub fn step_forward() {
  save_typing()
  @drag = none
  var next = copy @typed
  if @steps.redo(edit next) { @saved.set(next) }
}

// Once another tab has changed the sheet, Undo here would erase its work. It may also have removed
// the band that's being typed in.
fn follow_other_tab() {
  @drag = none
  @steps.clear()
  if @typing?.field is some(:cell(at, _)) and at >= @typed.rows.size { @typing = none }
}

pub fn reshape(at: Int, chosen: Shape) { change((edit it) => it.rows[at].shape = chosen) }

pub fn move_cut_off(after: Int, to: Int) {
  moved = placings_with(after, to)
  change((edit it) => for at, placing in moved { it.rows[at].cut_off = placing })
}

// Another tab's change may take a cut-off away while it's held.
fn placings_with(after: Int, to: Int) -> List<Placing> {
  if @verdict is :accepted(survey) and survey.is_unknown_after(after) {
    return after_move(survey, @saved_placings, after, to)
  }

  @saved_placings
}

pub fn focus_on(at: Int) { @chosen_band = at }

// Until a band with households is chosen, it's the one that the poverty line runs through.
pub fn band_in_focus(bands: [Band]) -> Int {
  if @chosen_band is some(at) and at < bands.size and bands[at].households > 0 { return at }

  line = @poverty_line else 0
  bands.find_where(it => it.households > 0 and it.most >= line)
    else bands.find_last_where(it => it.households > 0)
    else panic("a survey has households")
}

// Starts to drag a band's curve, or the cut-off `after` a band. What she was typing is saved first,
// so that the figures follow it, and that may leave nothing there to drag.
pub fn take_hold(event: PointerEvent, at: Int, offset: Point, after: Int? = none) {
  corner = @typing.map(_ => Point { x: event.client_x - event.x, y: event.client_y - event.y })
  save_typing()
  curve = @shown else return
  band = curve.assumed[at]
  grip: Grip = match after {
    some(below) if band.households > 0 => :cut_off(below, curve.assumed_after(below) else return)
    none if can_bend(band) => :curve(@typed.rows[at].shape)
    else => return
  }

  @drag = Drag { at, pointer: event.id, offset, grip, corner }
  focus_on(at)
}

// Where the pointer is in a chart of this size. A drag goes only as far as the pointer does, even
// if its press shifted the page.
pub fn position(event: PointerEvent, width: F64, height: F64) -> Point {
  pixels = if @drag is some(held) and held.corner is some(corner) {
    Point { x: event.client_x, y: event.client_y }.minus(corner)
  } else {
    Point { x: event.x, y: event.y }
  }

  Point { x: pixels.x * width / event.width, y: pixels.y * height / event.height }
}

pub fn pull(grip: Grip) {
  if edit @drag is some(held) { held.grip = grip }
}

pub fn let_go(pointer: Int) {
  if @drag is some(held) and held.pointer == pointer {
    match held.grip {
      :curve(pulled) => reshape(held.at, pulled)
      :cut_off(after, to) => move_cut_off(after, to)
    }
  }
}

pub fn cancel_drag() { @drag = none }
