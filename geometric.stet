// Finds the numbers that cut a positive range into equal ratios. Most have digits without end, and
// are worked out in floats. The rest are the range's marks, which are just what typing them gives.

import ./decimals { Written }
import ./range { Range }

// The marks go from low to high in equal ratios. There are none unless one is inside the range.
pub type Curve { marks: List<F64>, enlarged: Range, shrink: Range? }

pub fn Curve.between(low: Written, high: Written) -> Curve {
  require low.digits > 0 and high.digits > 0
  claim never panics

  (from, from_shrink) = enlarge(low)
  (to, to_shrink) = enlarge(high)
  shrink = Range { scale: :logarithmic, low: from_shrink, high: to_shrink }
  Curve {
    marks: marks_between(Factors.of(low), Factors.of(high)),
    enlarged: Range { scale: :logarithmic, low: from, high: to },
    shrink: if from_shrink < 1.0 { shrink } else { none },
  }
}

// The smallest floats have few digits, so the one for 5e-324 is really 4.94e-324. This returns a
// float that's true to a bound's digits, and what to multiply that by.
fn enlarge(bound: Written) -> (F64, F64) {
  number = F64.from_decimal(bound.digits, bound.exponent)
  if number >= F64.smallest_normal() { return (number, 1.0) }
  (F64.from_decimal(bound.digits, bound.exponent + 20), 1e-20)
}

// Returns low × (high / low)^(top / bottom).
pub fn Curve.number_at(self, top: Size, bottom: Size) -> F64 {
  require 0 < top < bottom
  claim never panics

  if @marks.size > 0 {
    steps = @marks.size - 1
    mark = steps.mul_div(top, bottom, :floor) else never
    if i128(mark) * bottom == i128(steps) * top { return @marks[mark] }
  }

  fraction = F64(top) / F64(bottom)
  @enlarged.number_at(fraction) * (@shrink?.number_at(fraction) else 1.0)
}

// The number rest × 2^twos × 5^fives, where neither 2 nor 5 divides the rest.
data Factors { rest: Int, twos: Int, fives: Int }
  where rest >= 1 and -400 <= twos <= 500 and -400 <= fives <= 500

// A bound has up to 17 digits, so it can't have any one factor more often than this.
const max_repeats = 56

fn Factors.of(number: Written) -> Factors {
  require number.digits > 0

  (odd, twos) = divide_out(number.digits, 2)
  (rest, fives) = divide_out(odd, 5)
  Factors { rest, twos: number.exponent + twos, fives: number.exponent + fives }
}

// Returns what's left of a number without a factor, and how often it had that factor.
fn divide_out(number: Int, factor: Int) -> (Int, Int) {
  require number >= 1 and factor >= 2
  claim result.0 >= 1 and 0 <= result.1 <= max_repeats

  var rest = number
  for repeats in 0..max_repeats {
    if rest % factor != 0 { return (rest, repeats) }
    rest /= factor
  }

  (rest, max_repeats)
}

// A range can be crossed in k steps that land on decimals just when high / low is a kth power. Any
// such k divides the largest, so that one's steps land on all of them.
fn marks_between(low: Factors, high: Factors) -> List<F64> {
  common = (high.twos - low.twos).gcd(high.fives - low.fives)
  for steps in reverse 2..=max(common, max_repeats) {
    if common % steps == 0 and series(low, high, steps) is some(marks) { return marks }
  }

  []
}

// Returns none unless the ratio of the two rests is a power too. No mark has more digits than the
// longer bound, so nothing here overflows.
fn series(low: Factors, high: Factors, steps: Int) -> List<F64>? {
  require 2 <= steps <= 900

  shared = low.rest.gcd(high.rest)
  down = try root_of(low.rest / shared, steps)
  up = try root_of(high.rest / shared, steps)

  var marks = List<F64>()
  for step in 0..=steps {
    twos = low.twos + (high.twos - low.twos) / steps * step
    fives = low.fives + (high.fives - low.fives) / steps * step
    tens = min(twos, fives)

    var digits = shared
    for (base, power) in [(down, steps - step), (up, step), (2, twos - tens), (5, fives - tens)] {
      digits = try digits.checked_mul(try base.checked_pow(power))
    }

    marks.push(F64.from_decimal(digits, tens))
  }

  marks
}

// Returns none unless the root is a whole number.
fn root_of(number: Int, degree: Int) -> Int? {
  root = try F64(number).pow(1.0 / F64(degree)).round().to_int()
  if root.checked_pow(degree) == number { root } else { none }
}
