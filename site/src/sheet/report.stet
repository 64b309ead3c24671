// The results, as a table, as a paragraph to quote and as a file.
import csv
import fields
import ../rules/curve { Curve }
import ../rules/findings { Finding, gini_index, income_below, poor_households }
import ./numbers { gini_text, money, percent }
import ./sheet { Sheet }

pub data Measure { name: Text, lowest: Text, estimate: Text, highest: Text }
pub Measure is fields.Fields

pub fn measures(typed: Sheet, shown: Curve) -> List<Measure> {
  var listed: List<Measure> = [measure("Gini index", gini_index(shown), gini_text)]
  if typed.amount(typed.poverty_line) is some(line) {
    poor = poor_households(shown, line)
    listed.push(measure("Households in poverty", poor, count => count.with_commas()))
    listed.push(measure("Poverty rate", poor, count => percent(count, shown.survey.households)))
  }

  listed + [share_of_poorest(shown, 2), share_of_poorest(shown, 4), share_of_richest(shown, 1)]
}

fn measure(name: Str, found: Finding, text: fn(Int) -> Text) -> Measure {
  Measure {
    name,
    lowest: text(found.lowest),
    estimate: text(found.estimate),
    highest: text(found.highest),
  }
}

fn share_of_poorest(shown: Curve, tenths: Int) -> Measure {
  name = "Income share, poorest {tenths * 10}%"
  measure(name, income_of_tenths(shown, tenths), income => percent(income, shown.survey.income))
}

// The richest have the least when the others have the most.
fn share_of_richest(shown: Curve, tenths: Int) -> Measure {
  (all, others) = (shown.survey.income, income_of_tenths(shown, 10 - tenths))
  theirs = Finding {
    lowest: all - others.highest,
    estimate: all - others.estimate,
    highest: all - others.lowest,
  }

  measure("Income share, richest {tenths * 10}%", theirs, income => percent(income, all))
}

// A household that straddles the cut counts in proportion, as it does on the drawn curve.
fn income_of_tenths(shown: Curve, tenths: Int) -> Finding {
  cut = shown.survey.households * tenths
  (before, after) = (income_below(shown, cut / 10), income_below(shown, cut / 10 + 1))
  Finding {
    lowest: part_way(before.lowest, after.lowest, cut % 10),
    estimate: part_way(before.estimate, after.estimate, cut % 10),
    highest: part_way(before.highest, after.highest, cut % 10),
  }
}

fn part_way(from: Int, to: Int, tenths: Int) -> Int { from + (to - from) * tenths / 10 }

pub fn summary(typed: Sheet, shown: Curve) -> Text {
  index = gini_index(shown)
  households = shown.survey.households.with_noun("household", "households")
  bands = shown.survey.bands.size.with_noun("income band", "income bands")
  inequality = "For {households} in {bands}, "
    + "the Gini index is estimated at {gini_text(index.estimate)}. "
    + "The lowest that the bands allow is {gini_text(index.lowest)}, "
    + "and the highest is {gini_text(index.highest)}."

  line = typed.amount(typed.poverty_line) else return inequality
  poor = poor_households(shown, line)
  "{inequality} The number of households under {typed.money(line)} "
    + "is estimated at {poor.estimate.with_commas()}, "
    + "and lies between {poor.lowest.with_commas()} and {poor.highest.with_commas()}."
}

// The results, and then the households behind them, so that someone else can check the figures.
pub fn csv_text(typed: Sheet, shown: Curve) -> Text {
  var file = csv.Writer.for_people(',')
  file.write_row(["Title", typed.title])
  file.write_row(["Summary", summary(typed, shown)])
  file.write_row([""])
  file.write_row(["Measure", "Lowest", "Estimate", "Highest"])
  for it in measures(typed, shown) {
    file.write_row([it.name, plain(it.lowest), plain(it.estimate), plain(it.highest)])
  }

  file.write_row([""])
  file.write_row(["Band", "Households", "Each earns", "Households so far", "Income so far"])
  var households = 0, income = 0
  for at, spread in shown.spreads {
    for group in spread {
      if group.households == 0 { continue }

      households += group.households
      income += group.households * group.earns
      (earns, so_far) = (plain(money(group.earns, "")), plain(money(income, "")))
      file.write_row(["{at + 1}", "{group.households}", earns, "{households}", so_far])
    }
  }

  file.take_text()
}

fn plain(number: Str) -> Text { number.replace(",", "") }
