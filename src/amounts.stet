// Amounts of money and numbers of shares, both exact.

pub type Cents = Decimal(2)
pub type Money = Cents where it >= 0

pub type Billionths = Decimal(9)
pub type Shares = Billionths where it >= 0

// A total has outgrown its type, which for shares is about nine billion.
pub data TooLarge {}

// Nine billion shares, in billionths.
pub const sure_to_fit = 9_000_000_000_000_000_000

pub type Positive = Int where it > 0

// A split gives `after` shares for every `before`.
pub data Ratio { after: Positive, before: Positive }

// What a split rounds to, in billionths of a share.
pub type Step = Int where it == 1 or it == 1000

// Most records give shares to six places at most. A split of such a number is rounded to six places
// too, or a later sale of "all 66.666667 shares" would be a little more than was held.
pub fn step_of(shares: Shares) -> Step {
  if shares.units % 1000 == 0 { 1000 } else { 1 }
}

// The number of steps that's nearest to `units` times the ratio. A half goes up.
pub spec fn steps_in(units: Int, ratio: Ratio, step: Step) -> Int {
  (units * ratio.after + ratio.before * step / 2) / (ratio.before * step)
}

pub fn Ratio.apply(self, shares: Shares, step: Step) -> Shares {
  claim fails == (steps_in(shares.units, self, step) * step > Int.max_value())
  claim if fails { shares.units * @after > sure_to_fit * @before }
  claim if succeeds { result.units == steps_in(shares.units, self, step) * step }

  // The result is within half a step of the exact answer.
  claim if succeeds {
    2 * (result.units * @before - shares.units * @after).abs() <= @before * step
  }

  divisor = i128(@before) * step
  steps = (i128(shares.units) * @after + divisor / 2) / divisor
  Billionths.units(Int.of(steps * step) else fail TooLarge {})
}

expect Ratio { after: 3, before: 2 }.apply(101, step_of(101)) == 151.5
expect Ratio { after: 2, before: 3 }.apply(100, step_of(100)) == 66.666667
expect Ratio { after: 2, before: 3 }.apply(0.0000001, step_of(0.0000001)) == 0.000000067
expect Ratio { after: 10, before: 1 }.apply(1_000_000_000, 1) fails TooLarge {}

// The whole number that's nearest to `part / whole` of the cents. A half goes up.
pub spec fn cents_in(cents: Int, part: Int, whole: Int) -> Int {
  if whole > 0 { (2 * cents * part + whole) / (2 * whole) } else { 0 }
}

// What the weight at this position adds to the rounded running total.
pub spec fn part_at(cents: Int, weights: [Int], at: Int) -> Int {
  if at < 0 or at >= weights.size { return 0 }
  cents_in(cents, weights[..at + 1].sum(), weights.sum())
    - cents_in(cents, weights[..at].sum(), weights.sum())
}

proof fn grows_slowly(cents: Int, before: Int, weight: Int, whole: Int) {
  require 0 <= cents <= whole and before >= 0 and weight >= 0
  claim cents_in(cents, before + weight, whole) <= cents_in(cents, before, whole) + weight
}

// Divides an amount in proportion to the weights. It rounds the running total and not each part, so
// that no cent is lost.
pub fn divide(amount: Money, weights: [Int]) -> List<Money> {
  proved require weights.sum() > 0 and every weight in weights { weight >= 0 }
  claim result.size == weights.size and result.sum(part => part.units) == amount.units
  claim every i, part in result { part.units == part_at(amount.units, weights, i) }

  // If the weights are costs that cover the amount, each covers its part.
  claim if amount.units <= weights.sum() {
    every i, part in result { part.units <= weights[i] }
  }

  whole = weights.sum()
  var parts = List<Money>(), weighed = 0, given: Money = 0
  for at, weight in weights {
    invariant weighed == weights[..at].sum()
      and given.units == cents_in(amount.units, weighed, whole)
    invariant parts.size == at and parts.sum(part => part.units) == given.units

    weighed += weight
    due = amount.mul_div(weighed, whole, :half_up) else panic("a part is no more than the whole")
    prove due.units == cents_in(amount.units, weighed, whole)
    prove if amount.units <= whole { due.units - given.units <= weight } by {
      grows_slowly(amount.units, weighed - weight, weight, whole)
    }

    parts.push(due - given)
    given = due
  }

  parts
}

expect divide(100, [1, 1, 1]) == [33.33, 33.34, 33.33]
expect divide(0.01, [0, 1, 1]) == [0, 0.01, 0]

expect divide(90_000_000_000, [sure_to_fit / 3, sure_to_fit / 3])
  == [45_000_000_000, 45_000_000_000]

pub fn shares_text(shares: Shares) -> Text { shares.text().without_trailing_zeros().with_commas() }
pub fn money_text(money: Money) -> Text { money.text().with_commas() }

expect shares_text(1200) == "1,200"
expect shares_text(0.125) == "0.125"
expect money_text(1200) == "1,200.00"
