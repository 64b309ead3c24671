// Every text of up to `size` of these pieces.
fn texts_from(pieces: [Str], size: Int) -> List<Text> {
  var texts: List<Text> = [""]
  if size == 0 { return texts }

  for rest in texts_from(pieces, size - 1) {
    for piece in pieces { texts.push("{piece}{rest}") }
  }

  texts
}

// A whole number is written in plain digits, which may be padded with zeros, or in thousands.
fn count_spellings(count: Int) -> List<Text> {
  List.filled_by(8, width => count.zero_pad(width)) + [count.with_commas()]
}

fn amount_spellings(cents: Int) -> List<Text> {
  var endings: List<Text> = [".{(cents % 100).zero_pad(2)}"]
  if cents % 10 == 0 { endings.push(".{cents % 100 / 10}") }
  if cents % 100 == 0 { endings += ["", "."] }
  count_spellings(cents / 100).flat_map(units => endings.map(ending => units + ending))
}

test "whatever is read as a number is one of the ways to write that number" {
  for typed in texts_from(["0", "5", ",", ".", "-"], 6) {
    if read_count(typed) is some(count) { expect count_spellings(count).has(typed) }
    if read_amount(typed, "") is some(cents) { expect amount_spellings(cents).has(typed) }
  }
}

test "no currency changes what a bare number is read as" {
  texts = texts_from(["5", ",", ".", "-", "−", " "], 3)
  for currency in texts {
    for typed in texts {
      expect read_amount(typed, currency) == read_amount(typed, "")
    }
  }
}

test "in any currency, an amount is shown with just its own digits, and reads back" (cents: u32) {
  for currency in texts_from(["R", "$", "€", "1", ",", ".", "-", " "], 2) {
    shown = money(cents, currency)
    expect shown.bytes.filter(it => it.is_digit())
      == money(cents, "").bytes.filter(it => it.is_digit())
    expect read_amount(shown, currency) == Int(cents)
  }
}

test "a real currency is shown as it was typed" {
  currency = each("FJ$", "FJD ", "Rs.", "€", "Vatu ")
  expect money(50_00, currency) == "{currency}50" and read_amount("{currency}50", currency) == 50_00
}

test "a percentage is read with or without a space, from 0 to 100" {
  space = each("", " ", "\u{a0}", "\u{202f}")
  numbers = ["0", "0.07", " 15.2", "29.05", "100", "100.00"]
  expect numbers.filter_map(number => read_percentage("{number}{space}% "))
    == [0, 7, 15_20, 29_05, 100_00, 100_00]
}

test "text that isn't plainly a percentage is refused" {
  typed = each("33.125%", "133%", "100.01%", "-5%", "33,1%", "%", "", "15", "%5", "5%%", "$5%")
  expect read_percentage(typed) is none
}

test "every percentage that's shown can be read back, and never as a count or an amount" {
  for basis_points in 0..=100_00 {
    text = percent_from_basis_points(basis_points)
    expect read_percentage(text) == basis_points
    expect read_count(text) is none and read_amount(text, "%") is none
  }
}

expect [98_00, 98_90, 101_01].map(percent_from_basis_points) == ["98%", "98.9%", "101.01%"]
