// Changing the sheet, replacing it, and Undo. Each of them ends any drag, whose band may be gone.
import widgets/dialog
import widgets/toasts
import ../rules/shape { Shape }
import ../sheet/examples
import ../sheet/sheet { Sheet }
import ./band_focus
import ./dragging
import ./figures
import ./history { History }
import ./saved
import ./typing

var steps = History<Sheet>.new(max_steps: 200)

pub live can_undo = @steps.can_undo(saved.typed)
pub live can_redo = @steps.can_redo()

pub fn make(change: fn(edit Sheet)) {
  typing.save()
  record(change)
}

// Every change goes through here, including her typing.
pub fn record(change: fn(edit Sheet), is_replaced: Bool = false) {
  dragging.cancel()
  var next = copy saved.typed
  change(edit next)
  if next == saved.typed { return }

  @steps.record(saved.typed, is_replaced)
  saved.set(next)
}

pub fn reshape(at: Int, chosen: Shape) { make((edit it) => it.rows[at].shape = chosen) }

pub fn move_cut_off(after: Int, to: Int) {
  moved = figures.placings_with(after, to)
  make((edit it) => for at, placing in moved { it.rows[at].cut_off = placing })
}

// It's true at once if the table has nothing of her own to lose.
pub fn ask_to_replace() -> Bool {
  typing.save()
  if not examples.has_own_figures(saved.typed) { return true }

  detail = "Undo can bring it back, but only until this page is closed or reloaded. "
    + "A change in another tab also ends Undo."
  await dialog.confirm("Replace your table?", detail: detail, accept: "Replace")
}

pub fn open(another: Sheet) {
  band_focus.reset()
  if another == saved.typed { return }

  record((edit it) => it = another, is_replaced: true)
  toasts.show("The table was replaced. Undo brings the last one back.")
}

pub type Step = undo | redo

pub fn take_step(step: Step) {
  typing.save()
  dragging.cancel()
  var next = copy saved.typed
  has_moved = match step {
    :undo => @steps.undo(edit next)
    :redo => @steps.redo(edit next)
  }

  if has_moved { saved.set(next) }
}

// Once another tab has changed the sheet, Undo here would erase its work.
pub fn follow_other_tab() {
  dragging.cancel()
  @steps.clear()
  typing.forget_if_removed()
}
