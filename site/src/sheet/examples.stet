// Tables to try the page with. Their figures are made up, and their titles say so.
import ./sheet { Row, Sheet }

pub fn five_bands() -> Sheet {
  Sheet {
    title: "Fiji in five bands (made-up figures)",
    total: "200,000",
    poverty_line: "14,000",
    rows: [
      row("0", "10,000", "30,400", "200,640,000"),
      row("10,000", "20,000", "66,200", "979,760,000"),
      row("20,000", "35,000", "58,100", "1,528,030,000"),
      row("35,000", "60,000", "32,500", "1,452,750,000"),
      row("60,000", "", "12,800", "1,254,400,000"),
    ],
  }
}

// Each of the five bands is cut in two, which shows how finer bands narrow the range.
pub fn ten_bands() -> Sheet {
  Sheet {
    ..five_bands(),
    title: "Fiji in ten bands (made-up figures)",
    rows: [
      row("0", "5,000", "8,000", "25,920,000"),
      row("5,000", "10,000", "22,400", "174,720,000"),
      row("10,000", "15,000", "35,000", "439,950,000"),
      row("15,000", "20,000", "31,200", "539,810,000"),
      row("20,000", "27,000", "33,000", "767,250,000"),
      row("27,000", "35,000", "25,100", "760,780,000"),
      row("35,000", "45,000", "18,500", "730,750,000"),
      row("45,000", "60,000", "14,000", "722,000,000"),
      row("60,000", "100,000", "9,400", "695,600,000"),
      row("100,000", "", "3,400", "558,800,000"),
    ],
  }
}

// Each tenth of the households has its average, and no limits.
pub fn deciles() -> Sheet {
  averages = [
    "5,400", "9,800", "12,700", "15,600", "18,800", "22,800", "27,500", "33,700", "44,500",
    "80,000",
  ]
  Sheet {
    ..five_bands(),
    title: "Fiji in deciles (made-up figures)",
    rows: averages.map(income => Row { households: "20,000", income, is_average: true }),
  }
}

// It's small enough that each household can be seen.
pub fn village() -> Sheet {
  Sheet {
    title: "A village’s week (made-up figures)",
    total: "14",
    poverty_line: "260",
    rows: [
      row("0", "150", "4", "360"), row("150", "500", "7", "2,100"), row("500", "", "3", "2,700"),
    ],
  }
}

pub fn misprinted() -> Sheet {
  var typed = Sheet { ..five_bands(), title: "Three misprints (made-up figures)" }
  typed.rows[0].households = "34,000"
  typed.rows[1].under = "25,000"
  typed.rows[3].income = "145,275,000"
  typed
}

pub fn blank() -> Sheet { Sheet { rows: [Row { from: "0" }] } }

// Whether a sheet holds anything that picking an example wouldn't bring back, apart from its
// shapes and its assumed cut-offs.
pub fn has_own_figures(typed: Sheet) -> Bool {
  unshaped = Sheet {
    ..typed,
    rows: typed.rows.map(it => Row { ..it, shape: :smooth, cut_off: :start }),
  }

  not [five_bands(), ten_bands(), deciles(), village(), misprinted(), blank()].has(unshaped)
}

fn row(from: Str, under: Str, households: Str, income: Str) -> Row {
  Row { from, under, households, income }
}
