// Tables to try the page with. Their figures are made up, and their titles say so.
import ./sheet { Row, Sheet }

pub fn five_bands() -> Sheet {
  Sheet {
    title: "Fiji in five bands (made-up figures)",
    total: "200,000",
    poverty_line: "14,000",
    rows: [
      row("0", "10,000", "30,400", "200,640,000"),
      row("10,000", "20,000", "66,200", "979,760,000"),
      row("20,000", "35,000", "58,100", "1,528,030,000"),
      row("35,000", "60,000", "32,500", "1,452,750,000"),
      row("60,000", "", "12,800", "1,254,400,000"),
    ],
  }
}

fn row(from: Str, under: Str, households: Str, income: Str) -> Row {
  Row { from, under, households, income }
}
