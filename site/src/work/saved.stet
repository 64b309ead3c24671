// The sheet, which is kept in the browser's storage. Only changes.stet may `set` it.
import storage
import ../sheet/examples
import ../sheet/sheet { Sheet }
import ./changes

// Only `:unsent` outlasts a crash. Earlier releases saved in `:local`, which is read until there's
// a newer sheet.
live earlier = storage.slot("sheet", examples.five_bands())

live latest =
  storage.slot("sheet", Sheet {}, area: :unsent, on.outside_change: changes.follow_other_tab())

pub live typed = @latest.found else @earlier.value

pub fn set(next: Sheet) { @latest.set(next) }
