// Reading bands from a spreadsheet's cells, or from a CSV file.
import csv
import unicode
import ./sheet { Row, max_bands }

pub data Refusal { reason: Text }

// This only sorts the cells into rows. The sheet then checks what they say, as if they'd been
// typed.
pub fn rows_from(text: Str, is_average: Bool) -> List<Row> {
  separator = separator_of(text)
  repaired = csv.repair(text, separator, csv.Leniency { trim_around_quotes: true })
  var lines = csv.rows(repaired, separator) catch e {
    fail Refusal { reason: "The quotation marks on line {e.line} don’t match." }
  }

  lines.retain(cells => not cells.all(cell => cell.is_blank()))
  if starts_with_heading(lines) { _ = lines.remove(0) }
  if lines.is_empty() { fail Refusal { reason: "There are no bands here yet." } }
  if lines.size > max_bands {
    fail Refusal { reason: "There are {lines.size} bands, and the page takes {max_bands}." }
  }

  // Two columns may come with blank cells after them, as four may.
  columns = if lines[0].size < 4 or lines.all(cells => is_blank_after(cells, 2)) { 2 } else { 4 }
  var rows = List<Row>()
  for at, line in lines {
    if line.size < columns or not is_blank_after(line, columns) {
      needed = if at == 0 { "2 or 4" } else { "{columns}" }
      fail Refusal {
        reason: "Band {at + 1} has {line.size.with_noun("column", "columns")}, and needs {needed}.",
      }
    }

    cells = List<Text>.filled(4 - columns, "") + line
    rows.push(Row {
      from: cells[0].trim(),
      under: cells[1].trim(),
      households: cells[2].trim(),
      income: cells[3].trim(),
      is_average,
    })
  }

  rows
}

fn is_blank_after(cells: [Text], columns: Int) -> Bool {
  cells[min(columns, cells.size)..].all(cell => cell.is_blank())
}

// The first of several lines may be a heading, which can hold any mark. `csv.guess_separator` goes
// by that line, and can then take the commas in pasted numbers for separators.
fn separator_of(text: Str) -> csv.Separator {
  lines = text.trim().replace("\r", "\n")
  bands = lines.cut('\n').1 else text
  if bands.has('\t') { '\t' } else if bands.has(';') { ';' } else { ',' }
}

// A heading may hold a year, but none of its cells begins with a digit, as a count does. Nor do its
// first two end with one, as amounts do in any currency, unless it's a lone title. If the line
// could be a band with no limits, that goes for all its cells. A doubtful line is kept, since the
// sheet then names it.
fn starts_with_heading(lines: [List<Text>]) -> Bool {
  cells = lines.first() else return false
  filled = cells.map(cell => cell.trim()).filter(cell => not cell.is_empty())
  has_count = filled.any(cell => cell[0].is_digit())
  has_no_limits = cells.size > 2
    and cells[..2].all(cell => cell.is_blank())
    and lines[1..].any(line => line[0].is_blank())
  has_amount = if has_no_limits {
    cells.any(ends_in_digit)
  } else {
    filled.size > 1 and cells[..2].any(ends_in_digit)
  }

  not has_count and not has_amount
}

// A percent sign may follow it, as in "<1%".
fn ends_in_digit(cell: Text) -> Bool {
  figure = cell.trim().strip_suffix("%").map(rest => unicode.trim(rest)) else cell.trim()
  figure.bytes.last() is some(byte) and byte.is_digit()
}

const two_bands = [
  Row { from: "0", under: "1,000", households: "3", income: "1,500" },
  Row { from: "1,000", households: "2", income: "9,000" },
]

expect rows_from("0\t1,000\t3\t1,500\n1,000\t\t2\t9,000\n\t\t\t\n", false) == two_bands

expect rows_from("From;To;Homes;Income 2026\r\n0; 1,000;3;1,500;\r\n1,000;;2;9,000;", false)
  == two_bands

expect rows_from(`0,"1,000",3,"1,500"`, false) == two_bands[..1]
expect rows_from(" 0; 1,000; 3; 1,500\n 1,000; ; 2; 9,000", false) == two_bands

expect rows_from("0,1,000,3,1,500", false) fails Refusal {
  reason: "Band 1 has 6 columns, and needs 2 or 4.",
}

expect rows_from("From,To,Homes,Income", false) fails Refusal {
  reason: "There are no bands here yet.",
}

expect rows_from("0,10,3,15\n10,,2,\"90", false) fails Refusal {
  reason: "The quotation marks on line 2 don’t match.",
}

expect rows_from("0,1,1,0\n".repeat(100), false).size == 100

expect rows_from("0,1,1,0\n".repeat(101), false) fails Refusal {
  reason: "There are 101 bands, and the page takes 100.",
}

test "a first band with no count isn't taken for a heading" {
  expect rows_from("$0,$100,-,$500\n$100,,2,$900", false).size == 2
}

test "a semicolon in the heading isn't taken for the separator" {
  expect rows_from("From,Under,Homes,Income (FJ$; yearly)\n0,100,1,50", false).size == 1
}

test "a space may come before a quoted cell" {
  expect rows_from(`0, "1,000", 3, "1,500"`, false) == two_bands[..1]
}
