// The page's state: the sheet, any typing or drag that's under way, and all that follows from them.
import storage
import widgets/dialog
import widgets/toasts
import ./history { History }
import ./rules/curve { Curve }
import ./rules/cut_offs { Placing, after_move }
import ./rules/shape { Shape }
import ./sheet/examples
import ./sheet/households { counts_of, percentage_sum }
import ./sheet/notices { bands_left_out }
import ./sheet/reading { read }
import ./sheet/rejections { Problem }
import ./sheet/sheet { Sheet }
import ./work/band_focus
import ./work/dragging
import ./work/typing

// Only `:unsent` outlasts a crash. Earlier releases saved in `:local`, which is read until there's
// a newer sheet.
live earlier = storage.slot("sheet", examples.five_bands())
live saved = storage.slot("sheet", Sheet {}, area: :unsent, on.outside_change: follow_other_tab())
var steps = History<Sheet>.new(max_steps: 200)

pub live typed = @saved.found else @earlier.value
live verdict = read(@typed)
pub live counts = counts_of(@typed)
pub live poverty_line = @typed.amount(@typed.poverty_line)
pub live can_undo = @steps.can_undo(@typed)
pub live can_redo = @steps.can_redo()

pub live shapes = List.filled_by(@typed.rows.size, at => {
  if dragging.drag is some(held) and held.at == at and held.grip is :curve(pulled) {
    pulled
  } else {
    @typed.rows[at].shape
  }
})

live saved_placings = @typed.rows.map(row => row.cut_off)

pub live placings = if dragging.drag?.grip is some(:cut_off(after, to)) {
  placings_with(after, to)
} else {
  @saved_placings
}

// It's none while the table is rejected.
pub live shown: Curve? = match @verdict {
  :accepted(survey) => Curve.shaped(survey, @shapes, @placings)
  :rejected(_) => none
}

pub live problems: List<Problem> = if @verdict is :rejected(found) { found } else { [] }

pub live left_out: List<Int> = match @verdict {
  :accepted(survey) => bands_left_out(@typed, survey)
  :rejected(_) => []
}

pub live scaled_from: Int? = if @verdict is :accepted(_)
    and percentage_sum(@typed) is some(:scaled(sum)) {
  sum
} else {
  none
}

pub fn is_at_fault(at: Int) -> Bool { @problems.any(problem => problem.bands.has(at)) }

// What she was typing came first, so it's saved first.
pub fn change(make_change: fn(edit Sheet)) {
  typing.save()
  record(make_change)
}

// Every change to the sheet goes through here. It ends any drag, whose band may have changed.
pub fn record(make_change: fn(edit Sheet), is_replaced: Bool = false) {
  dragging.cancel()
  var next = copy @typed
  make_change(edit next)
  if next == @typed { return }

  @steps.record(@typed, is_replaced)
  @saved.set(next)
}

// It's true at once if the table has nothing of her own to lose.
pub fn ask_to_replace() -> Bool {
  typing.save()
  if not examples.has_own_figures(@typed) { return true }

  detail = "Undo can bring it back, but only until this page is closed or reloaded. "
    + "A change in another tab also ends Undo."
  await dialog.confirm("Replace your table?", detail: detail, accept: "Replace")
}

pub fn open(another: Sheet) {
  band_focus.reset()
  if another == @typed { return }

  record((edit it) => it = another, is_replaced: true)
  toasts.show("The table was replaced. Undo brings the last one back.")
}

pub fn step_back() {
  typing.save()
  dragging.cancel()
  var next = copy @typed
  if @steps.undo(edit next) { @saved.set(next) }
}

pub fn step_forward() {
  typing.save()
  dragging.cancel()
  var next = copy @typed
  if @steps.redo(edit next) { @saved.set(next) }
}

// Once another tab has changed the sheet, Undo here would erase its work. It may also have removed
// the band that's being typed in.
fn follow_other_tab() {
  dragging.cancel()
  @steps.clear()
  typing.forget_if_removed()
}

pub fn reshape(at: Int, chosen: Shape) { change((edit it) => it.rows[at].shape = chosen) }

pub fn move_cut_off(after: Int, to: Int) {
  moved = placings_with(after, to)
  change((edit it) => for at, placing in moved { it.rows[at].cut_off = placing })
}

// Another tab's change may take a cut-off away while it's held.
fn placings_with(after: Int, to: Int) -> List<Placing> {
  if @verdict is :accepted(survey) and survey.is_unknown_after(after) {
    return after_move(survey, @saved_placings, after, to)
  }

  @saved_placings
}
