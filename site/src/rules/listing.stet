// A curve's households, as they're listed in the file that's downloaded.
import ./curve { Curve, joined }
import ./groups { Cents, Count, Group, headcount, total_income }

// `band` is a position in the table, and the running totals include this entry's group.
pub data Entry { band: Size, group: Group, households_so_far: Count, income_so_far: Cents }

pub spec fn groups_of(entries: [Entry]) -> [Group] { entries.map(entry => entry.group) }

pub spec fn groups_in_band(entries: [Entry], band: Int) -> [Group] {
  groups_of(entries.filter(entry => entry.band == band))
}

pub spec fn inhabited(groups: [Group]) -> [Group] {
  claim headcount(result) == headcount(groups) and total_income(result) == total_income(groups)

  groups.filter(group => group.households > 0)
}

pub spec fn has_running_totals(entries: [Entry]) -> Bool {
  every at, entry in entries {
    entry.households_so_far == headcount(groups_of(entries[..at + 1]))
      and entry.income_so_far == total_income(groups_of(entries[..at + 1]))
  }
}

pub fn list_households(shown: Curve) -> List<Entry> {
  // They're the curve's own households, in its order.
  claim groups_of(result) == inhabited(shown.everyone)

  // They add up to what was published, in each band and in the whole survey.
  claim every at, band in shown.survey.bands {
    headcount(groups_in_band(result, at)) == band.households
      and total_income(groups_in_band(result, at)) == band.income
  }

  claim headcount(groups_of(result)) == shown.survey.households
  claim has_running_totals(result)

  proof curve.keeps_the_rules(shown)
  var entries = List<Entry>()
  for band, spread in shown.spreads {
    invariant groups_of(entries) == inhabited(joined(shown.spreads[..band]))
    invariant has_running_totals(entries)
    invariant every at in 0..shown.spreads.size {
      groups_in_band(entries, at) == if at < band { inhabited(shown.spreads[at]) } else { [] }
    }

    add_band(edit entries, band, spread)
  }

  entries
}

fn add_band(edit entries: List<Entry>, band: Size, spread: [Group]) {
  proved require has_running_totals(entries)
  claim has_running_totals(entries)
  claim groups_of(entries) == groups_of(old entries) + inhabited(spread)
  claim every at: Size {
    groups_in_band(entries, at)
      == groups_in_band(old entries, at) + if at == band { inhabited(spread) } else { [] }
  }

  for done, group in spread {
    invariant has_running_totals(entries)
    invariant groups_of(entries) == groups_of(old entries) + inhabited(spread[..done])
    invariant every at: Size {
      groups_in_band(entries, at)
        == groups_in_band(old entries, at) + if at == band { inhabited(spread[..done]) } else { [] }
    }

    if group.households == 0 { continue }

    households_so_far = (entries.last()?.households_so_far else 0) + group.households
    income_so_far = (entries.last()?.income_so_far else 0) + group.households * group.earns
    entries.push(Entry { band, group, households_so_far, income_so_far })
  }
}
