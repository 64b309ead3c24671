// The versions of her work that Undo and Redo go between.
import extra/undo

pub type History<T> { steps: undo.History<T> }

pub fn History.new<T>(max_steps: Size) -> History<T> {
  History { steps: undo.History<T>.new(max_steps: max_steps) }
}

// Adds a step for a change that has been made.
pub fn History.record<T: Copy>(edit self, before: T, is_replaced: Bool) {
  from before

  @steps.record(before)
}

pub fn History.can_undo<T>(self, present: T) -> Bool { @steps.can_undo() }
pub fn History.can_redo<T>(self) -> Bool { @steps.can_redo() }

pub fn History.undo<T>(edit self, edit present: T) -> Bool { @steps.undo(edit present) }
pub fn History.redo<T>(edit self, edit present: T) -> Bool { @steps.redo(edit present) }

pub fn History.clear<T>(edit self) { @steps.clear() }
