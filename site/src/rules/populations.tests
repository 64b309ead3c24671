// A slow, plain model of a table with blank limits. It lists every population that gives the table,
// as each household's income, and shares no code with the rules.
import random
import ./curve { Curve }
import ./findings { Finding, gini_index, poor_households }
import ./shares { share_of_poorest, share_of_richest }
import ./survey { Published, Survey }

// Every rising list of this many incomes, from `least` up, with this total.
fn sharings(households: Int, income: Int, least: Int) -> List<List<Int>> {
  if households == 0 {
    return if income == 0 { [[]] } else { [] }
  }

  var found = List<List<Int>>()
  for first in least..=income / households {
    for rest in sharings(households - 1, income - first, first) { found.push([first] + rest) }
  }

  found
}

fn limits_in(table: [Published]) -> List<Int?> {
  table.flat_map(row => [row.from.map(it => Int(it)), row.under.map(it => Int(it))])
}

// A household is at or over every limit that comes before it, and under every one after it.
fn populations(table: [Published]) -> List<List<Int>> {
  limits = limits_in(table)
  var found: List<List<Int>> = [[]]
  for at, row in table {
    least = limits[..2 * at + 1].filter_map(it => it).max() else 0
    under = limits[2 * at + 1..].filter_map(it => it).min() else Int.max_value()
    found = found.flat_map(poorer => {
      sharings(row.households, row.income, max(least, poorer.last() else 0))
        .filter(own => own.all(earns => earns < under))
        .map(own => poorer + own)
    })
  }

  found
}

fn has_sound_limits(table: [Published]) -> Bool {
  var limits = limits_in(table)
  limits[0] = limits[0] else 0
  for later, high in limits {
    for earlier, low in limits[..later] {
      is_same_cut_off = earlier % 2 == 1 and later == earlier + 1
      if low is some(a) and high is some(b) and (a > b or (a == b and not is_same_cut_off)) {
        return false
      }
    }
  }

  true
}

// A few households are tallied in bands, and most limits are left out. Some figures are misprinted.
fn small_table(seed: u32) -> List<Published> {
  var rng = random.new(seed), table = List<Published>(), earns = 0
  for _ in 0..1 + rng.below(5) {
    (from, households) = (earns, rng.below(4))
    var income = 0
    for _ in 0..households {
      earns += rng.below(3)
      income += earns
    }

    under = if rng.below(5) == 0 { some(earns + rng.below(3)) } else { none }
    earns = under else earns
    table.push(Published {
      from: if rng.below(5) == 0 { some(from + rng.below(2)) } else { none },
      under,
      households,
      income: if rng.below(8) == 0 { rng.below(income + 4) } else { income },
    })
  }

  table
}

fn accepted(table: [Published]) -> Survey? { Survey.of(table, table.sum(row => row.households)) }

fn nearest(part: Int, all: Int) -> Int { (2 * part + all) / (2 * all) }

// Cutting each household in ten makes every tenth whole.
fn share(incomes: [Int], from: Int, to: Int) -> Int {
  parts = incomes.flat_map(income => List.filled(10, income))
  nearest(100 * parts[from * incomes.size..to * incomes.size].sum(), incomes.sum())
}

fn expect_range(found: Finding, figures: [Int]) {
  expect figures.min() == found.lowest and figures.max() == found.highest
}

test "a table with sound limits and some income is accepted just if a population gives it" (
  seed: u32,
) {
  table = small_table(seed)
  is_possible = has_sound_limits(table) and populations(table).any(it => it.sum() > 0)
  expect (accepted(table) is not none) == is_possible
}

test "the ranges of poverty and of the shares are those of every population" (seed: u32) {
  table = small_table(seed)
  shown = Curve.most_equal(accepted(table) else return)
  all = populations(table)
  for line in 0..20 {
    expect_range(poor_households(shown, line), all.map(it => it.count(earns => earns < line)))
  }

  tenths = Int(seed % 11)
  expect_range(share_of_poorest(shown, tenths), all.map(it => share(it, 0, tenths)))
  expect_range(share_of_richest(shown, tenths), all.map(it => share(it, 10 - tenths, 10)))
}

fn gini(incomes: [Int]) -> Int {
  gaps = incomes.sum(one => incomes.sum(other => (one - other).abs()))
  nearest(10_000 * gaps, 2 * incomes.size * incomes.sum())
}

// Half a cent on every cut-off moves the index by no more than half a cent over the average income.
test "the Gini's range covers every population, and is over by half a cent's worth at most" (
  seed: u32,
) {
  table = small_table(seed)
  survey = accepted(table) else return
  (found, indexes) = (gini_index(Curve.most_equal(survey)), populations(table).map(it => gini(it)))
  highest = indexes.max() else panic("an accepted table has a population")
  expect indexes.min() == found.lowest
  expect highest <= found.highest <= highest + 5000 * survey.households / survey.income
}
