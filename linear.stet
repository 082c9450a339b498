// Finds the numbers that cut a range into equal widths. One that has up to 17 digits is just what
// typing it gives, and any other is at most one float from that.

import ./decimals { Written }

pub type Line { low: Written, high: Written, in_units: Units }

// Both bounds and the number 1, as whole numbers of some decimal place. 0.1 to 0.5 is 1, 5 and 10.
data Units { low: F64, high: F64, one: F64 }

// A float holds every whole number below this.
const exact_limit = F64(1 << 53)

const ten_to_17: i128 = 100_000_000_000_000_000
const ten_to_36: i128 = 100 * ten_to_17 * ten_to_17

pub fn Line.between(low: Written, high: Written) -> Line {
  place = min(0, min(low.exponent, high.exponent))
  units = Units {
    low: F64.from_decimal(low.digits, low.exponent - place),
    high: F64.from_decimal(high.digits, high.exponent - place),
    one: F64.from_decimal(1, -place),
  }

  Line { low, high, in_units: units }
}

// Returns (low × (bottom - top) + high × top) / bottom.
pub fn Line.number_at(self, top: Size, bottom: Size) -> F64 {
  require 0 < top < bottom
  claim never panics

  // This is the usual case, and far quicker. Only the division is rounded, as typing is.
  Units { low, high, one } = @in_units
  if max(one, max(low.abs(), high.abs())) * F64(bottom) < exact_limit {
    return (low * F64(bottom - top) + high * F64(top)) / (one * F64(bottom))
  }

  (total, exponent) = if @low.exponent >= @high.exponent {
    weighted_sum(@low, bottom - top, @high, top)
  } else {
    weighted_sum(@high, top, @low, bottom - top)
  }

  quotient(total, exponent, bottom)
}

// Returns the digits and the exponent of a × a_weight + b × b_weight. Digits after the 37th may be
// dropped, but the sum for a number of 17 digits never has that many.
fn weighted_sum(a: Written, a_weight: Size, b: Written, b_weight: Size) -> (i128, Int) {
  require a.exponent >= b.exponent
  claim -11 * ten_to_36 < result.0 < 11 * ten_to_36 and -400 <= result.1 <= 400

  var first = i128(a.digits) * a_weight, exponent = a.exponent
  second = i128(b.digits) * b_weight
  if first == 0 { return (second, b.exponent) }
  while exponent > b.exponent and first.abs() < ten_to_36 {
    (first, exponent) = (10 * first, exponent - 1)
  }

  var unit: i128 = 1
  for _ in b.exponent..exponent {
    if unit > second.abs() { break }
    unit *= 10
  }

  (first + second / unit, exponent)
}

// Works out total × 10^exponent / divisor to 18 digits, and returns the float that typing it gives.
fn quotient(total: i128, exponent: Int, divisor: Size) -> F64 {
  require divisor >= 1 and -11 * ten_to_36 < total < 11 * ten_to_36 and -400 <= exponent <= 400

  // Zeros go after the top or the bottom, until the answer has 18 digits before its point.
  var top = total, bottom = i128(divisor), place = exponent
  for _ in 0..34 {
    if top.abs() >= ten_to_17 * bottom { break }
    (top, place) = (10 * top, place - 1)
  }

  for zeros in 0..20 {
    invariant 10.power(zeros) <= bottom <= 1100 * ten_to_17

    if top.abs() < 10 * ten_to_17 * bottom { break }
    (bottom, place) = (10 * bottom, place + 1)
  }

  F64.from_decimal(Int(top / bottom), place)
}
