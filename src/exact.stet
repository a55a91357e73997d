// Whole-number arithmetic that fails with :too_large where it would overflow. No dimension or price
// has an upper limit, so sums and products of what people enter go through here.

import ./problem { Problem }
import ./units { Surcharge, whole }

pub fn add(a: Int, b: Int) -> Int { a.checked_add(b) else fail Problem.too_large }

pub fn multiply(a: Int, b: Int) -> Int { a.checked_mul(b) else fail Problem.too_large }

// Returns amount × numerator ÷ denominator, rounded up.
pub fn scale_up(amount: Int, numerator: Int, denominator: Int) -> Int {
  require denominator >= 1

  claim if succeeds {
    (result - 1) * denominator < amount * numerator <= result * denominator
  }

  amount.mul_div(numerator, denominator, :ceiling) else fail Problem.too_large
}

// The same, rounded down.
pub fn scale_down(amount: Int, numerator: Int, denominator: Int) -> Int {
  require denominator >= 1

  claim if succeeds {
    result * denominator <= amount * numerator < (result + 1) * denominator
  }

  amount.mul_div(numerator, denominator, :floor) else fail Problem.too_large
}

// Returns the amount with a percentage added, rounded up.
pub fn increase(amount: Int, percent: Surcharge) -> Int {
  scale_up(amount, add(whole, percent.units), whole)
}
