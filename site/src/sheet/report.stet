// The results, as a table, as a paragraph to quote and as a file.
import csv
import fields
import ../rules/curve { Curve }
import ../rules/findings { Finding, gini_index, poor_households }
import ../rules/listing { list_households }
import ../rules/shares { share_of_poorest, share_of_richest }
import ./numbers { gini_text, money, percent_from_ratio, percent_from_thousandths }
import ./sheet { Sheet }

pub data Measure { name: Text, lowest: Text, estimate: Text, highest: Text }
pub Measure is fields.Fields

pub fn measures(typed: Sheet, shown: Curve) -> List<Measure> {
  var listed: List<Measure> = [measure("Gini index", gini_index(shown), gini_text)]
  if typed.amount(typed.poverty_line) is some(line) {
    poor = poor_households(shown, line)
    listed.push(measure("Households in poverty", poor, count => count.with_commas()))
    listed.push(
      measure("Poverty rate", poor, count => percent_from_ratio(count, shown.survey.households))
    )
  }

  listed + [
    measure("Income share, poorest 20%", share_of_poorest(shown, 2), percent_from_thousandths),
    measure("Income share, poorest 40%", share_of_poorest(shown, 4), percent_from_thousandths),
    measure("Income share, richest 10%", share_of_richest(shown, 1), percent_from_thousandths),
  ]
}

fn measure(name: Str, found: Finding, text: fn(Int) -> Text) -> Measure {
  Measure {
    name,
    lowest: text(found.lowest),
    estimate: text(found.estimate),
    highest: text(found.highest),
  }
}

pub fn summary(typed: Sheet, shown: Curve) -> Text {
  index = gini_index(shown)
  households = shown.survey.households.with_noun("household", "households")
  bands = shown.survey.bands.size.with_noun("income band", "income bands")
  inequality = "For {households} in {bands}, "
    + "the Gini index is estimated at {gini_text(index.estimate)}. "
    + "The lowest that the bands allow is {gini_text(index.lowest)}, "
    + "and the highest is {gini_text(index.highest)}."

  unknown = shown.survey.unknown_cut_offs().size
  caveat = if unknown == 0 {
    ""
  } else {
    " For the estimates, {unknown.with_noun("cut-off was", "cut-offs were")} assumed. The ranges assume none."
  }

  line = typed.amount(typed.poverty_line) else return inequality + caveat
  poor = poor_households(shown, line)
  "{inequality} The number of households under {typed.money(line)} "
    + "is estimated at {poor.estimate.with_commas()}, "
    + "and lies between {poor.lowest.with_commas()} and {poor.highest.with_commas()}.{caveat}"
}

// The results, and then the households behind them, so that someone else can check the figures.
pub fn csv_text(typed: Sheet, shown: Curve) -> Text {
  var file = csv.Writer.for_people(',')
  file.write_row(["Title", typed.title])
  file.write_row(["Summary", summary(typed, shown)])
  file.write_row([""])
  file.write_row(["Measure", "Lowest", "Estimate", "Highest"])
  for it in measures(typed, shown) {
    file.write_row([it.name, plain(it.lowest), plain(it.estimate), plain(it.highest)])
  }

  unknown = shown.survey.unknown_cut_offs()
  if not unknown.is_empty() {
    file.write_row([""])
    file.write_row(["Assumed cut-off", "Income"])
    for at in unknown {
      file.write_row([
        "Between bands {at + 1} and {at + 2}",
        plain(money(shown.assumed[at].most, "")),
      ])
    }
  }

  file.write_row([""])
  file.write_row(["Band", "Households", "Each earns", "Households so far", "Income so far"])
  for entry in list_households(shown) {
    file.write_row([
      "{entry.band + 1}",
      "{entry.group.households}",
      plain(money(entry.group.earns, "")),
      "{entry.households_so_far}",
      plain(money(entry.income_so_far, "")),
    ])
  }

  // Without this mark, Excel doesn't read the file as UTF-8.
  "\u{feff}{file.take_text()}"
}

fn plain(number: Str) -> Text { number.replace(",", "") }
