// The values that her estimate assumes for a survey's unknown cut-offs.
import json { Json }
import ./band { Band }
import ./bisection { bisect }
import ./groups { Cents }
import ./survey { Survey }
import ./trade_off { cut_offs_for_highest_gini }

// Where she wants the cut-off above a band, if it's unknown. It's only a wish, which is followed as
// far as the table allows, so none is impossible for any table.
pub type Placing = start | for_highest_gini | moved(to: Cents)

// Saved tables have `for_highest_gini` under its earlier name.
pub Placing is Json { for_highest_gini as "most_unequal" }

// The bands have the same figures between limits that are no wider, and none ends above the start
// of a later one.
pub spec fn narrows(assumed: [Band], widest: [Band]) -> Bool {
  assumed.size == widest.size and every at, band in assumed {
    (band.households, band.income) == (widest[at].households, widest[at].income)
      and widest[at].least <= band.least
      and band.most <= widest[at].most
      and every earlier in 0..at { assumed[earlier].most <= band.least }
  }
}

// The survey's bands, each between its published or assumed cut-offs.
pub fn assumed_bands(survey: Survey, placings: [Placing]) -> List<Band> {
  require placings.size == survey.bands.size
  claim narrows(result, survey.bands)

  // Two bands meet at an assumed cut-off, and a published limit is never moved.
  claim result.first()?.least == survey.bands.first()?.least
  claim result.last()?.most == survey.bands.last()?.most
  claim every at in 1..result.size {
    if survey.is_unknown_after(at - 1) {
      result[at - 1].most == result[at].least
    } else {
      result[at - 1].most == survey.bands[at - 1].most
        and result[at].least == survey.bands[at].least
    }
  }

  for_highest: List<Int> = if placings.has(:for_highest_gini) {
    cut_offs_for_highest_gini(survey)
  } else {
    []
  }

  var assumed = List<Band>()
  for at, band in survey.bands {
    least = max(band.least, assumed.last()?.most else 0)
    most = if survey.is_unknown_after(at) {
      wished = match placings[at] {
        :start => starting_value(survey, at)
        :for_highest_gini => for_highest[at]
        :moved(to) => to
      }

      wished.clamp(max(least, survey.bands[at + 1].least), band.most)
    } else {
      band.most
    }

    assumed.push(Band { ..band, least, most })
  }

  assumed
}

// The geometric mean of the averages on either side, to the nearest cent. It looks past an empty
// band, which has no average. If one side has nobody at all, the other gets all the room.
fn starting_value(survey: Survey, at: Size) -> Int {
  var below: Int = at, above: Int = at + 1
  while survey.bands[below].households == 0 and survey.is_unknown_after(below - 1) { below -= 1 }
  while survey.bands[above].households == 0 and survey.is_unknown_after(above) { above += 1 }

  (poorer, richer) = (survey.bands[below], survey.bands[above])
  if poorer.households == 0 { return poorer.least }
  if richer.households == 0 { return richer.most }

  // A float would lose the cents of a large income. This finds the first cent that's less than half
  // a cent under the mean, by comparing the squares of their doubles.
  square = 4 * i128(poorer.income) * richer.income / poorer.households / richer.households
  bisect(0, richer.income, cents => i128(2 * cents + 1) * (2 * cents + 1) <= square)
}

// The lowest and the highest that the table allows for the cut-off above a band.
pub fn allowed(survey: Survey, at: Int) -> (Cents, Cents) {
  require survey.is_unknown_after(at)

  (survey.bands[at + 1].least, survey.bands[at].most)
}

// The placings once the cut-off above a band has been moved as near to `wanted` as it can go. Only
// a cut-off across an empty band can be in its way, and that's pushed along.
pub fn after_move(survey: Survey, placings: [Placing], at: Int, wanted: Int) -> List<Placing> {
  (lowest, highest) = allowed(survey, at)
  (to, before) = (wanted.clamp(lowest, highest), assumed_bands(survey, placings))
  List.filled_by(placings.size, other => {
    was = before[other].most
    if (other <= at and was > to) or (other >= at and was < to) {
      Placing.moved(to)
    } else {
      placings[other]
    }
  })
}
