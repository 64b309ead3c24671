// Helpers that read the downloaded file back, as someone who's checking it would.
import csv

pub data Listed { band: Int, households: Int, earns: Int }

fn cents(cell: Str) -> Int {
  (units, decimals) = cell.cut('.')
  whole_number(units) * 100 + whole_number((decimals else "").pad_end(2, fill: '0'))
}

fn whole_number(cell: Str) -> Int {
  cell.parse_digits(10) else panic("that isn't a whole number")
}

// The file's households. They have to be poorest first, with the right running totals.
pub fn listed_in(file: Str) -> List<Listed> {
  rows = csv.rows(file, ',').filter(cells => cells.size == 5)
  expect rows[0] == ["Band", "Households", "Each earns", "Households so far", "Income so far"]

  var listed = List<Listed>(), households = 0, income = 0
  for cells in rows[1..] {
    it = Listed {
      band: whole_number(cells[0]),
      households: whole_number(cells[1]),
      earns: cents(cells[2]),
    }

    households += it.households
    income += it.households * it.earns
    expect (whole_number(cells[3]), cents(cells[4])) == (households, income)
    expect it.households > 0 and it.earns >= (listed.last()?.earns else 0)
    listed.push(it)
  }

  listed
}

// Each band's households, and its income in cents.
pub fn band_totals(file: Str, bands: Int) -> List<(Int, Int)> {
  var totals = List.filled(bands, (0, 0))
  for it in listed_in(file) {
    totals[it.band - 1].0 += it.households
    totals[it.band - 1].1 += it.households * it.earns
  }

  totals
}
