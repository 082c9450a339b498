// Where a numeric or logarithmic parameter's slices begin and end, as a caller sees it.

import big { Integer }
import random
import ./helpers { edges_of, numbers_in, plan_for, rebuilt, typed }
import ./hypercube { Parameter, Plan }
import ./model { RunCount }
import ./test/samples { gap, rate }

test "saved runs may be on the edges that are worked out by hand" {
  expect edges_of(rebuilt(gap(), [0.1, 0.2, 0.3, 0.4]), "gap") == [0.1, 0.2, 0.3, 0.4, 0.5]
}

test "rounding goes by those edges" {
  expect numbers_in(rebuilt(gap(), [0.15, 0.299, 0.35, 0.45]).rounded(2), "gap")
    == [0.15, 0.29, 0.35, 0.45]
  expect numbers_in(rebuilt(gap(), [0.11, 0.21, 0.31, 0.41]).rounded(1), "gap")
    == [0.1, 0.2, 0.3, 0.4]
}

test "forty gaps round to each of the hundredths, in a new plan or a doubled one" {
  for seed in 0..100 {
    var rng = random.new(seed)
    doubled = Plan.new([gap()], 20, edit rng, tries: 10).doubled(edit rng, tries: 10)
    for plan in [plan_for([gap()], 40, seed, tries: 0), doubled] {
      expect numbers_in(plan.rounded(2), "gap").sorted()
        == List.filled_by(40, k => typed(10 + k, -2))
    }
  }
}

test "an edge at zero is 0, and not -0" {
  edges = edges_of(plan_for([Parameter.numeric("x", -0.1, 0.2)], 3, tries: 0), "x")
  expect edges.map(edge => "{edge}") == ["-0.1", "0", "0.1", "0.2"] and edges[1].bits() == 0
}

test "five slices from 1 to 100,000 start at the powers of ten" {
  powers: List<F64> = [1.0, 10.0, 100.0, 1000.0, 10_000.0]
  expect edges_of(rebuilt(rate(), powers), "rate") == powers + [100_000.0]
  expect numbers_in(rebuilt(rate(), [2.0, 10.4, 104.0, 3000.0, 10_400.0]).rounded(1), "rate")
    == [2.0, 10.0, 100.0, 3000.0, 10_000.0]
}

test "slices of equal ratio meet at short numbers that aren't powers of ten" {
  expect edges_of(plan_for([Parameter.logarithmic("x", 0.8, 2.7)], 3), "x") == [0.8, 1.2, 1.8, 2.7]
  expect edges_of(plan_for([Parameter.logarithmic("x", 4.0, 9.0)], 2), "x") == [4.0, 6.0, 9.0]
}

// The rest of this file works the edges out in whole numbers of any size.

type Length = Int where 1 <= it <= 17
type Exponent = Int where -320 <= it <= 265

// Writes each number's shortest decimal in units of 1e-400.
fn in_units(number: F64) -> Integer {
  (figures, scale) = model.printed(number)
  digits = Integer.parse_decimal("0{figures}") else panic("they're digits")
  units = digits.mul(ten_to(400 + scale - figures.size))
  if number < 0.0 { units.neg() } else { units }
}

fn ten_to(power: Size) -> Integer { Integer.from_int(10).pow(power) }

// An edge of up to 12 digits has to be the float nearest to its true value, which is what typing it
// gives. Any other may be the next float instead.
fn expect_equal_widths(low: F64, high: F64, count: Int) {
  plan = plan_for([Parameter.numeric("x", low, high)], count, tries: 0) catch :too_narrow(_, _) {
    expect high - low < 4.0 * F64(count) * max(F64.epsilon() * max(-low, high), 5e-324)
    return
  }

  (from, to, one) = (in_units(low), in_units(high), ten_to(400))
  for index, edge in edges_of(plan, "x") {
    total = from.mul_int(count - index).add(to.mul_int(index))
    nearest = total.divide_to_float(one.mul_int(count)) else panic("it's in the range")
    if model.printed(nearest).0.size <= 12 and in_units(nearest).mul_int(count) == total {
      expect edge.bits() == nearest.bits()
    } else {
      expect edge == nearest or edge == nearest.nextafter(edge)
    }
  }
}

test "slices between short bounds are equally wide" (
  seed: Int,
  length: Length,
  exponent: Exponent,
  count: RunCount,
) {
  var rng = random.new(seed)
  largest = 10.pow(length)
  (low, step) = (rng.between(-largest, largest), rng.between(1, largest))
  high = low + each(step, count * step)
  scale = each(exponent, -length)
  if typed(low, scale) < typed(high, scale) {
    expect_equal_widths(typed(low, scale), typed(high, scale), count)
  }
}

test "so are slices between any bounds" (a: F64, b: F64, bits: u64, count: RunCount) {
  other = each(b, F64.from_bits(bits), -a.nextafter(0.0), -2.0 * a)
  if a.is_finite() and other.is_finite() and a != other {
    expect_equal_widths(min(a, other) + 0.0, max(a, other) + 0.0, count)
  }
}

// The low bound times 2^17 is 1e17, so its twelve digits only add one to the sum for this edge.
test "a short edge is exact even between bounds of very different sizes" {
  plan = plan_for([Parameter.numeric("x", 762_939_453_125.0, 44372e28)], (1 << 17) + 1, tries: 0)
  expect edges_of(plan, "x")[1] == 33852891137e17
}

type Base = Int where 1 <= it <= 12
type Shift = Int where -2 <= it <= 3
type StepCount = Int where 2 <= it <= 9

// Each of these numbers is top / bottom × 10^shift times the one before. Every edge of a
// logarithmic range that can be typed is in some series of that form.
test "slices of equal ratio have each edge that can be typed" (
  factor: u16,
  top: Base,
  bottom: Base,
  shift: Shift,
  steps: StepCount,
  exponent: Exponent,
) {
  series = List
    .filled_by(steps + 1, k => {
      typed((Int(factor) % 190 + 1) * bottom.pow(steps - k) * top.pow(k), exponent + k * shift)
    })
    .sorted()

  (low, high) = (series[0], series[steps])
  if not (F64.smallest_normal() <= low < high < F64.infinity()) { return }

  parts = each(1, 2, 3)
  edges = edges_of(plan_for([Parameter.logarithmic("x", low, high)], parts * steps, tries: 0), "x")
  expect List.filled_by(steps + 1, k => edges[parts * k]) == series
}

test "so do the widest of them" {
  (first, last) = each((-323, 308), (-320, -300), (-30, 30))
  dose = Parameter.logarithmic("dose", typed(1, first), typed(1, last))
  expect edges_of(plan_for([dose], last - first, tries: 0), "dose")
    == List.filled_by(last - first + 1, k => typed(1, first + k))
}

// Edge i of n is the nth root of low^(n - i) × high^i.
test "any other edge of theirs is within a trillionth" (a: F64, b: F64, count: RunCount) {
  set_time_limit(120s)
  other = each(b.abs(), 5e-324, 3e-320, F64.max_value())
  (low, high) = (min(a.abs(), other), max(a.abs(), other))
  if not (0.0 < low and 1.01 * low + 1e-320 < high < F64.infinity()) { return }

  plan = plan_for([Parameter.logarithmic("x", low, high)], count, tries: 0)

  for index, edge in edges_of(plan, "x") {
    power = in_units(low).pow(count - index).mul(in_units(high).pow(index))

    // The very smallest floats are further apart than that.
    (number, margin) = (in_units(edge), in_units(max(edge * 1e-12, 5e-324)))
    expect number.sub(margin).pow(count).compare(power) <= 0
    expect number.add(margin).pow(count).compare(power) >= 0
  }
}
