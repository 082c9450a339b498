// Finds the numbers that cut a range into equal widths. One that has up to 17 digits is just what
// typing it gives, and any other is at most one float from that.

import ./decimals { Written, max_exponent }

pub type Line { low: Written, high: Written, in_units: Units }

// Both bounds and the number 1, as whole numbers of some decimal place. 0.1 to 0.5 is 1, 5 and 10.
data Units { low: F64, high: F64, one: F64 }

// A float holds every whole number below this.
const exact_limit = F64(1 << 53)

// A bound's digits are below this, and so is a count of slices.
const ten_to_17: i128 = 100_000_000_000_000_000

// A sum's first term gains zeros while it's below this. That gives it 37 digits, of an i128's 38.
const ten_to_36: i128 = 100 * ten_to_17 * ten_to_17

// So the first term ends below 10 × 10^36, and the second, which is below 10^34, adds less than
// 10^36.
const sum_limit = 10 * ten_to_36 + ten_to_36

// A quotient's top needs the most zeros when it's 1, and has to reach 10^17 times a divisor that's
// nearly 10^17.
const max_top_zeros = 17 + 17

// Its bottom needs the most when it's 1, and has to take a top of 38 digits down to 18.
const max_bottom_zeros = 38 - 18

pub fn Line.between(low: Written, high: Written) -> Line {
  place = min(0, min(low.exponent, high.exponent))
  units = Units {
    low: F64.from_decimal(low.digits, low.exponent - place),
    high: F64.from_decimal(high.digits, high.exponent - place),
    one: F64.from_decimal(1, -place),
  }

  Line { low, high, in_units: units }
}

// Returns (low × (bottom - top) + high × top) / bottom.
pub fn Line.number_at(self, top: Size, bottom: Size) -> F64 {
  require 0 < top < bottom
  claim never panics

  // This is the usual case, and far quicker. Only the division is rounded, as typing is.
  Units { low, high, one } = @in_units
  if max(one, max(low.abs(), high.abs())) * F64(bottom) < exact_limit {
    return (low * F64(bottom - top) + high * F64(top)) / (one * F64(bottom))
  }

  (total, exponent) = if @low.exponent >= @high.exponent {
    weighted_sum(@low, bottom - top, @high, top)
  } else {
    weighted_sum(@high, top, @low, bottom - top)
  }

  quotient(total, exponent, bottom)
}

// Returns the digits and the exponent of a × a_weight + b × b_weight. Digits after the 37th may be
// dropped, but the sum for a number of 17 digits never has that many.
fn weighted_sum(a: Written, a_weight: Size, b: Written, b_weight: Size) -> (i128, Int) {
  require a.exponent >= b.exponent
  claim -sum_limit < result.0 < sum_limit and -max_exponent <= result.1 <= max_exponent

  var first = i128(a.digits) * a_weight, exponent = a.exponent
  second = i128(b.digits) * b_weight
  if first == 0 { return (second, b.exponent) }
  while exponent > b.exponent and first.abs() < ten_to_36 {
    (first, exponent) = (10 * first, exponent - 1)
  }

  var unit: i128 = 1
  for _ in b.exponent..exponent {
    if unit > second.abs() { break }
    unit *= 10
  }

  (first + second / unit, exponent)
}

// Works out total × 10^exponent / divisor to 18 digits, and returns the float that typing it gives.
fn quotient(total: i128, exponent: Int, divisor: Size) -> F64 {
  require divisor >= 1
    and -sum_limit < total < sum_limit
    and -max_exponent <= exponent <= max_exponent

  // Zeros go after the top or the bottom, until the answer has 18 digits before its point.
  var top = total, bottom = i128(divisor), place = exponent
  for _ in 0..max_top_zeros {
    if top.abs() >= ten_to_17 * bottom { break }
    (top, place) = (10 * top, place - 1)
  }

  for zeros in 0..max_bottom_zeros {
    // The bottom only gains a zero while the top is at least 10^18 times it.
    invariant 10.power(zeros) <= bottom <= sum_limit / ten_to_17

    if top.abs() < 10 * ten_to_17 * bottom { break }
    (bottom, place) = (10 * bottom, place + 1)
  }

  F64.from_decimal(Int(top / bottom), place)
}
