// Reading the numbers that people type, and writing the ones that the page shows.
import unicode
import ../rules/gini { gini_scale }
import ../rules/groups { Cents, Count }
import ../rules/shares { thousandths }

// These keep every sum and product of a full sheet within the integers that hold it.
pub const max_households = 10_000_000_000
pub const max_cents = 100_000_000_000_000 * 100

pub fn read_count(typed: Str) -> Count? { read_whole(typed.trim(), max_households) }

// A percentage is held in basis points, which are hundredths of a percent, so this is 100%.
const all_households = 100_00

// Reads a percentage such as "15.2%" or "20 %". A spreadsheet may write a no-break space there.
pub fn read_percentage(typed: Str) -> Count? {
  claim if result is some(basis_points) { basis_points <= 100_00 and read_count(typed) is none }

  read_hundredths(unicode.trim(try typed.trim().strip_suffix("%")), all_households)
}

// Text that could be taken for a part of the number after it is neither read nor written there.
pub fn is_currency(text: Str) -> Bool {
  not text.trim().starts_with(".")
    and not text.bytes.any(byte => byte.is_digit())
    and not [",", "-", "−", "–"].any(mark => text.contains(mark))
}

// Reads an amount such as "12,500.50" or "FJ$ 900".
pub fn read_amount(typed: Str, currency: Str) -> Cents? {
  text = typed.trim()
  bare = if is_currency(currency) { text.strip_prefix(currency.trim()) else text } else { text }
  read_hundredths((bare.strip_prefix("$") else bare).trim(), max_cents)
}

// Reads a number with up to two decimal places. The result and the limit are in hundredths.
fn read_hundredths(text: Str, limit: Int) -> Count? {
  (digits, decimals) = text.cut('.')
  units = try read_whole(digits, limit / 100)
  places = decimals else return units * 100
  if places.size > 2 { return none }
  number = units * 100 + try read_whole(places.pad_end(2, fill: '0'), 99)
  if number <= limit { number } else { none }
}

// A comma has to mark thousands, so that "1,5" and "0,500" aren't taken for 15 and 500.
fn read_whole(text: Str, limit: Int) -> Count? {
  number = try text.replace(",", "").parse_digits(10)
  if text.has(',') and text != number.with_commas() { return none }
  if number <= limit { Count.of(number) } else { none }
}

// Leaves out the cents if there are none.
pub fn money(cents: Int, currency: Str) -> Text {
  symbol = if is_currency(currency) { currency } else { "" }
  units = "{symbol}{(cents / 100).with_commas()}"
  if cents % 100 == 0 { units } else { "{units}.{(cents % 100).zero_pad(2)}" }
}

pub fn gini_text(index: Int) -> Text { "{index / gini_scale}.{(index % gini_scale).zero_pad(4)}" }

// Writes what `read_percentage` reads, with no more decimal places than it needs.
pub fn percent_from_basis_points(basis_points: Int) -> Text {
  if basis_points % 100 == 0 { return "{basis_points / 100}%" }
  if basis_points % 10 == 0 { return percent_from_thousandths(basis_points / 10) }
  "{basis_points / 100}.{(basis_points % 100).zero_pad(2)}%"
}

// These two always have one decimal place.
pub fn percent_from_thousandths(share: Int) -> Text { "{share / 10}.{share % 10}%" }

pub fn percent_from_ratio(part: Int, all: Int) -> Text {
  percent_from_thousandths(thousandths(part, all))
}

expect read_amount(" FJ$ 12,500.5", "FJ$") == 1_250_050
expect read_amount("$0.07", "") == 7
expect read_amount("14,000", "1") == 1_400_000
expect read_count("200,000") == 200_000

expect (gini_text(905), percent_from_ratio(2, 3), percent_from_ratio(1, 2000))
  == ("0.0905", "66.7%", "0.1%")

test "text that isn't plainly a number is refused" {
  typed = each("", "-5", "1,5", "1.234", ",100", "1e3", "2.-1", "ten", "100,000,000,000,001")
  expect read_amount(typed, "FJ$") is none and read_count(typed) is none
}

test "a misplaced comma, or a part of a cent, is refused" {
  expect read_amount(each("1000,000", "1,0000", "1.001"), "") is none
}

test "10 billion households and 100 trillion of income are read, and no more" {
  expect read_count("10,000,000,000") == 10_000_000_000
  expect read_count("10,000,000,001") is none
  expect read_amount("100,000,000,000,000.00", "") == 10_000_000_000_000_000
  expect read_amount("100,000,000,000,000.01", "") is none
}

test "a count is read with or without its commas" (count: u32) {
  expect read_count("{count}") == Int(count) and read_count(Int(count).with_commas()) == Int(count)
}

test "an amount that's shown can be read back" (cents: u32) {
  expect read_amount(money(cents, "FJ$"), "FJ$") == Int(cents)
}

test "a half that's written with a decimal comma isn't taken for 500" {
  expect read_amount("0,500", "FJ$") is none and read_count("0,500") is none
}

test "a sign or a point isn't taken off an amount as its currency" {
  expect read_amount("-50", "-") is none and read_amount(".50", ".") is none
}

test "a digit in the currency doesn't run into the amounts that are shown" {
  expect money(14_000_00, "1") == "14,000"
}
