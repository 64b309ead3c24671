// The versions of her work that Undo and Redo go between.

// `past` has the latest steps, up to `max_steps`, and `future` has the versions that Undo has left
// since the last change. When the steps run out, Undo goes on through the versions that were
// `replaced` and that it hasn't yet shown, which only `clear` forgets.
pub type History<T> {
  max_steps: Size,
  past: List<T> = [],
  future: List<T> = [],
  replaced: List<T> = [],
}

pub fn History.new<T>(max_steps: Size) -> History<T> { History { max_steps } }

// Adds a step for a change that has been made.
pub fn History.record<T: Copy + Equal>(edit self, take before: T, is_replaced: Bool) {
  claim @replaced == if is_replaced { old @replaced + [old before] } else { old @replaced }
  claim @future.is_empty()

  if is_replaced { @replaced.push(before) }
  @past.push(before)
  if @past.size > @max_steps { @past.remove_range(0, @past.size - @max_steps) }
  @future.clear()
}

pub fn History.can_undo<T: Copy + Equal>(self, present: T) -> Bool {
  claim result or @has_shown_all(present)

  not @past.is_empty() or @next_replaced(present) is not none
}

pub fn History.can_redo<T>(self) -> Bool { not @future.is_empty() }

// Each of these returns false, and does nothing, if there's nowhere to go.
pub fn History.undo<T: Copy + Equal>(edit self, edit present: T) -> Bool {
  claim @replaced == old @replaced
  claim if result {
    @future == old @future + [old present]
  } else {
    @future == old @future and present == old present and @has_shown_all(present)
  }

  earlier = @past.pop() else @next_replaced(present) else return false
  @future.push(replace(edit present, earlier))
  true
}

pub fn History.redo<T: Copy + Equal>(edit self, edit present: T) -> Bool {
  claim @replaced == old @replaced
  claim old @future == if result { @future + [present] } else { @future }

  later = @future.pop() else return false
  @past.push(replace(edit present, later))
  true
}

pub fn History.clear<T>(edit self) { self = History { max_steps: @max_steps } }

fn History.next_replaced<T: Copy + Equal>(self, present: T) -> T? {
  @replaced.last_where(it => it != present and not @future.has(it))
}

// Every version that was replaced is on show, or has been since the last change.
spec fn History.has_shown_all<T: Equal>(self, present: T) -> Bool {
  every version in @replaced { version == present or @future.has(version) }
}
