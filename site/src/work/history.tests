// With so few versions, one often comes round again.
type Version = Int where 0 <= it <= 5
type Step = change(Version) | replace(Version) | undo | redo

// Undoes for as long as it's offered, and gives every version that was shown.
fn undo_all(edit history: History<Int>, edit present: Int) -> List<Int> {
  var shown: List<Int> = [present]
  while history.can_undo(present) {
    expect history.undo(edit present) and shown.size < 1000
    shown.push(present)
  }

  expect not history.undo(edit present)
  shown
}

test "after any change, Undo reaches every version that was replaced, and Redo comes back" (
  steps: List<Step>,
) {
  var history = History<Int>.new(max_steps: 2), present = 0, replaced = List<Int>()
  for step in steps {
    match step {
      :undo => _ = history.undo(edit present)
      :redo => _ = history.redo(edit present)
      :change(next) | :replace(next) => {
        if next == present { continue }

        before = present
        if step is :replace(_) { replaced.push(before) }
        history.record(before, is_replaced: step is :replace(_))
        present = next

        var trial = copy history, at = copy present
        shown = undo_all(edit trial, edit at)
        expect shown[1] == before and replaced.all(it => shown.has(it))
        for version in shown.reversed()[1..] { expect trial.redo(edit at) and at == version }
        expect not trial.can_redo()
      }
    }
  }
}

test "only the latest small steps are kept, and none once the history is cleared" {
  var history = History<Int>.new(max_steps: 3), present = 10
  for before in 0..10 {
    history.record(before, is_replaced: before == 2 or before == 4)
  }

  expect undo_all(edit history, edit present) == [10, 9, 8, 7, 4, 2]

  expect history.redo(edit present)
  history.clear()
  expect not history.can_undo(present) and not history.can_redo()
}
