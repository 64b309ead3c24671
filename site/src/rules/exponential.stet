// Of all the ways to spread incomes between two limits with a given average, a cut-off exponential
// assumes the least: it has the most entropy. Here the limits are 0 and 1.

// Below this rate the spread is as good as uniform, and the formulas would lose their digits.
const flat_rate = 1e-5

// The density falls away from 0 at `rate`, or from 1 if it's mirrored.
pub type Exponential { rate: F64, is_mirrored: Bool }

pub fn Exponential.with_mean(mean: F64) -> Exponential {
  wanted = min(mean, 1.0 - mean).clamp(1e-18, 0.5)
  var low = 0.0, high = 1.0 / wanted
  for _ in 0..50 {
    rate = (low + high) / 2.0
    if mean_at(rate) > wanted { low = rate } else { high = rate }
  }

  Exponential { rate: low, is_mirrored: mean > 0.5 }
}

// What the poorest `share` contribute to the mean. At a share of 1, that's the mean itself.
pub fn Exponential.partial_mean(self, share: F64) -> F64 {
  if not @is_mirrored { return partial_mean_at(@rate, share) }
  share - mean_at(@rate) + partial_mean_at(@rate, 1.0 - share)
}

// The density at 0 and at 1, as logarithms, since the thin end may be too small for a float.
pub fn Exponential.log_densities(self) -> (F64, F64) {
  if @rate < flat_rate { return (0.0, 0.0) }
  thick = (-@rate / (-@rate).expm1()).ln()
  if @is_mirrored { (thick - @rate, thick) } else { (thick, thick - @rate) }
}

fn mean_at(rate: F64) -> F64 {
  if rate < flat_rate { 0.5 } else { 1.0 / rate - 1.0 / rate.expm1() }
}

fn partial_mean_at(rate: F64, share: F64) -> F64 {
  if rate < flat_rate { return share * share / 2.0 }
  if share >= 1.0 { return mean_at(rate) }

  whole_drop = (-rate).expm1()
  drop = share * whole_drop
  (drop - (1.0 + drop) * drop.log1p()) / (rate * whole_drop)
}

expect Exponential.with_mean(0.5).partial_mean(0.5).is_near(0.125, 1e-6)

// Far from its upper limit it's a plain exponential, whose poorer half holds 15.34% of the income.
expect Exponential.with_mean(0.001).partial_mean(0.5).is_near(0.0001534, 1e-7)

test "it has the mean that was asked for" {
  mean = each(0.0, 1e-9, 0.2, 0.499999, 0.5, 0.7, 1.0)
  expect Exponential.with_mean(mean).partial_mean(1.0).is_near(mean, 1e-6)
}
