part of findings

// Each band's households can be chosen without regard to the others'.
proof fn counts_add_up(bands: List<Band>, at: Size, line: Int, before: Int, count: Int) {
  require at < bands.size
  require is_possible_count(bands[..at], line, before), can_have_poor(bands[at], line, count)
  claim is_possible_count(bands[..at + 1], line, before + count)

  prove every spreads: List<List<Group>> {
    if all_fit(spreads, bands[..at]) and poor_among(joined(spreads), line) == before {
      is_possible_count(bands[..at + 1], line, before + count)
    }
  } by {
    prove every actual: List<Group> {
      if fits(actual, bands[at]) and poor_among(actual, line) == count {
        is_possible_count(bands[..at + 1], line, before + count)
      }
    } by {
      is_an_example(spreads + [actual], bands[..at + 1], line)
    }
  }
}

proof fn is_an_example(spreads: List<List<Group>>, bands: [Band], line: Int) {
  require all_fit(spreads, bands)
  claim is_possible_count(bands, line, poor_among(joined(spreads), line))
}
