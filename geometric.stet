// Finds the numbers that cut a positive range into equal ratios. Most have digits without end, and
// are worked out in floats. The rest are the range's marks, which are just what typing them gives.

import ./decimals { Written, max_exponent }
import ./range { Range }

pub type Curve {
  // These go from low to high in equal ratios. There are none unless one is inside the range.
  marks: List<F64>,

  // These are just the bounds, except that a tiny one is lifted by `lift_zeros`.
  range: Range,

  // This is none unless the low bound is tiny. It takes a number in `range` back to its true size.
  tiny_correction: Range?,
}

// A float is tiny if it's below about 2e-308. Those have few digits, so the one for 5e-324 is
// really 4.94e-324. This many more zeros take the smallest of them to where floats have all their
// digits.
const lift_zeros = 20

pub fn Curve.between(low: Written, high: Written) -> Curve {
  require low.digits > 0 and high.digits > 0
  claim never panics

  (from, from_correction) = lift(low)
  (to, to_correction) = lift(high)
  correction = Range { scale: :logarithmic, low: from_correction, high: to_correction }
  Curve {
    marks: marks_between(Factors.of(low), Factors.of(high)),
    range: Range { scale: :logarithmic, low: from, high: to },
    tiny_correction: if from_correction < 1.0 { correction } else { none },
  }
}

// Returns a float that's true to a bound's digits, and what to multiply that by to get the bound,
// which is 1 unless the bound is tiny.
fn lift(bound: Written) -> (F64, F64) {
  number = F64.from_decimal(bound.digits, bound.exponent)
  if number >= F64.smallest_normal() { return (number, 1.0) }
  (F64.from_decimal(bound.digits, bound.exponent + lift_zeros), F64.from_decimal(1, -lift_zeros))
}

// Returns low × (high / low)^(top / bottom).
pub fn Curve.number_at(self, top: Size, bottom: Size) -> F64 {
  require 0 < top < bottom
  claim never panics

  if @marks.size > 0 {
    steps = @marks.size - 1
    mark = steps.mul_div(top, bottom, :floor) else never
    if i128(mark) * bottom == i128(steps) * top { return @marks[mark] }
  }

  fraction = F64(top) / F64(bottom)
  @range.number_at(fraction) * (@tiny_correction?.number_at(fraction) else 1.0)
}

// A bound's digits are below 10^17, which is below 2^57. So no factor divides them more often than
// this.
const max_multiplicity = 56

// A bound has a two and a five for each power of ten in its exponent, besides those in its digits.
const min_power = -max_exponent
const max_power = max_exponent + max_multiplicity

// Each step between marks has to change the power of some prime, and none can change by more than
// this.
const max_steps = max_power - min_power

// The number rest × 2^twos × 5^fives, where neither 2 nor 5 divides the rest.
data Factors { rest: Int, twos: Int, fives: Int }
  where rest >= 1 and min_power <= twos <= max_power and min_power <= fives <= max_power

fn Factors.of(number: Written) -> Factors {
  require number.digits > 0

  (odd, twos) = divide_out(number.digits, 2)
  (rest, fives) = divide_out(odd, 5)
  Factors { rest, twos: number.exponent + twos, fives: number.exponent + fives }
}

// Returns what's left of a number without a factor, and how often it had that factor.
fn divide_out(number: Int, factor: Int) -> (Int, Int) {
  require number >= 1 and factor >= 2
  claim result.0 >= 1 and 0 <= result.1 <= max_multiplicity

  var rest = number
  for times in 0..max_multiplicity {
    if rest % factor != 0 { return (rest, times) }
    rest /= factor
  }

  (rest, max_multiplicity)
}

// A range can be crossed in k steps that land on decimals just when high / low is a kth power. Any
// such k divides the largest, so that one's steps land on all of them.
fn marks_between(low: Factors, high: Factors) -> List<F64> {
  common = (high.twos - low.twos).gcd(high.fives - low.fives)

  // If the bounds have the same twos and fives, the steps can only divide up a factor of their
  // rests.
  most_steps = if common > 0 { common } else { max_multiplicity }
  for steps in reverse 2..=most_steps {
    if common % steps == 0 and series(low, high, steps) is some(marks) { return marks }
  }

  []
}

// Returns none unless the ratio of the two rests is a power too. No mark has more digits than the
// longer bound, so nothing here overflows.
fn series(low: Factors, high: Factors, steps: Int) -> List<F64>? {
  require 2 <= steps <= max_steps

  shared = low.rest.gcd(high.rest)
  down = try root_of(low.rest / shared, steps)
  up = try root_of(high.rest / shared, steps)

  var marks = List<F64>()
  for step in 0..=steps {
    twos = low.twos + (high.twos - low.twos) / steps * step
    fives = low.fives + (high.fives - low.fives) / steps * step
    tens = min(twos, fives)

    var digits = shared
    for (base, power) in [(down, steps - step), (up, step), (2, twos - tens), (5, fives - tens)] {
      digits = try digits.checked_mul(try base.checked_pow(power))
    }

    marks.push(F64.from_decimal(digits, tens))
  }

  marks
}

// Returns none unless the root is a whole number.
fn root_of(number: Int, degree: Int) -> Int? {
  root = try F64(number).pow(1.0 / F64(degree)).round().to_int()
  if root.checked_pow(degree) == number { root } else { none }
}
