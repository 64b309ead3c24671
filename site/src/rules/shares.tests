import ../helpers/surveys { unmoved, village }

// Its households earn 0, 4, 9, 14, 14, 35 and 35, or 111 in all. The extremes are 4, 4, 5, 14, 14,
// 35, 35 and 0, 4, 9, 10, 18, 20, 50.
fn mixed() -> Curve { Curve.shaped(village(), [:split, :even, :even], unmoved(3)) }

// Half is 3.5 households, who hold 13 + 5 or 13 + 7.
expect share_of_poorest(mixed(), 5) == Finding { lowest: 162, estimate: 180, highest: 180 }

// A fifth is 1.4 households, who hold 0 + 1.6 or 4 + 1.6.
expect share_of_poorest(mixed(), 2) == Finding { lowest: 14, estimate: 14, highest: 50 }

// A tenth is 0.7 of the richest household, which earns from 35 to 50.
expect share_of_richest(mixed(), 1) == Finding { lowest: 221, estimate: 221, highest: 315 }

expect share_of_poorest(mixed(), 0) == Finding { lowest: 0, estimate: 0, highest: 0 }
expect share_of_richest(mixed(), 10) == Finding { lowest: 1000, estimate: 1000, highest: 1000 }
