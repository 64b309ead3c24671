import ./band { Band }
import ../helpers/surveys { unmoved, village }

// Its households earn 0, 4, 9, 14, 14, 20 and 50.
fn mixed() -> Curve { Curve.shaped(village(), [:split, :even, :split], unmoved(3)) }

// The gaps between all pairs add up to 328, 374 and 382, and 7 households times 111 is 777.
expect gini_index(mixed()) == Finding { lowest: 4221, estimate: 4813, highest: 4916 }
expect poor_households(mixed(), 15) == Finding { lowest: 4, estimate: 5, highest: 5 }
expect poor_households(mixed(), 14) == Finding { lowest: 3, estimate: 3, highest: 4 }
expect poor_households(mixed(), 10) == Finding { lowest: 3, estimate: 3, highest: 3 }

test "the poverty range is the one that trying every population gives" {
  (income, line) = (each(12..=32), each(2..=9))
  var counts = List<Int>()
  for code in 0..6 * 6 * 6 * 6 {
    earned = [1, 6, 36, 216].map(place => 3 + code / place % 6)
    if earned.sum() == income { counts.push(earned.count(it => it < line)) }
  }

  four = Band { households: 4, income, least: 3, most: 8 }
  expect counts.min() == fewest_poor(four, line) and counts.max() == most_poor(four, line)
}
