part of reading

// What `stated_band` gives for a row that has been read.
spec fn as_stated(it: Entry) -> Published {
  (households, income) = (it.figures?.households else 0, it.figures?.income else 0)
  Published { from: it.from, under: it.under, households, income }
}

// Each band is among the entries, or else is named as unreadable.
spec fn accounts_for(stated: [Published?], entries: [Entry], problems: [Problem]) -> Bool {
  entries.map(as_stated) == stated.filter_map(it => it)
    and problems.is_empty() == not stated.has(none)
    and names_the_unreadable(problems, stated)
}

// The entries are those of the sheet's first rows, with their counts and no income over the limit.
spec fn have_counts(entries: [Entry], typed: Sheet, counts: [Count?]) -> Bool {
  every at, it in entries {
    it.figures?.households == counts[at]
      and as_stated(it).income <= max_cents
      and has_households(typed, typed.rows[at])
  }
}
