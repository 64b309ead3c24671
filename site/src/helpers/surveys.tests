// Helpers that build the bands and surveys of the rules' tests.
import ../rules/band { Band }
import ../rules/cut_offs { Placing }
import ../rules/groups { Cents, Count, Group }
import ../rules/survey { Published, Survey }

pub type Small = Int where 0 <= it <= 40

// Each household's income.
pub fn incomes(groups: [Group]) -> List<Int> {
  groups.flat_map(group => List.filled(group.households, Int(group.earns)))
}

// The band that would be published for households who earn these amounts above `least`.
pub fn band_of(least: Small, extras: [Small]) -> Band {
  Band {
    households: extras.size,
    income: extras.sum(extra => least + extra),
    least,
    most: least + 40,
  }
}

pub fn expect_fit(groups: [Group], band: Band) {
  earned = incomes(groups)
  expect (earned.size, earned.sum()) == (band.households, band.income)
  expect earned == earned.sorted()
  expect earned.all(income => band.least <= income <= band.most)
}

pub fn row(from: Cents?, under: Cents?, households: Count, income: Cents) -> Published {
  Published { from, under, households, income }
}

pub fn village() -> Survey {
  table = [
    Published { from: 0, under: 10, households: 3, income: 13 },
    Published { from: 10, under: 20, households: 2, income: 28 },
    Published { from: 20, under: none, households: 2, income: 70 },
  ]
  Survey.of(table, 7) else panic("these bands agree")
}

// A table with no limits, from each band's households and income.
pub fn unlimited(figures: [(Int, Int)]) -> List<Published> {
  figures.map(((households, income)) => Published { from: none, under: none, households, income })
}

pub fn survey_of(table: [Published]) -> Survey {
  Survey.of(table, table.sum(row => row.households)) else panic("these bands should agree")
}

pub fn unmoved(bands: Size) -> List<Placing> { List.filled(bands, Placing.start) }
