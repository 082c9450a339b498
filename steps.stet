// Counts a stepped or whole parameter's numbers off exactly, with no rounding from one step to the
// next.

import ./decimals { Written }
import ./problem { Problem }
import ./value { max_whole }

const max_places = 15
const max_steps = 1_000_000_000

type Places = Int where 0 <= it <= max_places

// The three are in units of the last decimal place, so -0.3 to 2 by 0.1 is -3 to 20 by 1.
pub data Steps { low: Int, high: Int, step: Int, places: Places }

// Reads each number as the shortest decimal that prints it.
pub fn Steps.stepped(name: Str, low: F64, high: F64, step: F64) -> Steps fails Problem {
  claim succeeds == (written_as(low, high, step) is some(steps) and steps.are_valid())
  claim if succeeds { written_as(low, high, step) == result }

  from = Written.of(low) else fail :bad_bounds(name)
  to = Written.of(high) else fail :bad_bounds(name)
  stride = Written.of(step) else fail :bad_step(name)
  places = max(max(0, -stride.exponent), max(-from.exponent, -to.exponent))
  if places > max_places { fail :too_many_places(name) }

  steps = Steps {
    low: with_places(from, places) else fail :too_many_digits(name),
    high: with_places(to, places) else fail :too_many_digits(name),
    step: with_places(stride, places) else fail :too_many_digits(name),
    places,
  }

  steps.check(name)
  steps
}

pub fn Steps.whole(name: Str, low: Int, high: Int) -> Steps fails Problem {
  claim succeeds == by_ones(low, high).are_valid()
  claim if succeeds { result == by_ones(low, high) }

  steps = Steps { low, high, step: 1, places: 0 }
  steps.check(name)
  steps
}

// Writes a number to this many decimal places, and leaves out the point. Returns none if that's too
// long for an Int.
fn with_places(number: Written, places: Places) -> Int? {
  require number.exponent + places >= 0

  spec exact = number.digits * 10.power(number.exponent + places)
  claim (result is not none) == (Int.min_value() <= exact <= Int.max_value())
  claim if result is some(units) { units == exact }

  if number.digits == 0 { return 0 }
  number.digits.checked_mul(try 10.checked_pow(number.exponent + places))
}

fn Steps.check(self, name: Str) fails Problem {
  claim succeeds == @are_valid()

  if @low >= @high { fail :bad_bounds(name) }
  if @step <= 0 { fail :bad_step(name) }
  if @low < -max_whole or @high > max_whole or @step > max_whole { fail :too_many_digits(name) }
  if (@high - @low) % @step != 0 { fail :uneven_steps(name) }
  if (@high - @low) / @step > max_steps { fail :too_many_steps(name) }
}

// How many numbers there are, counting both ends.
pub fn Steps.count(self) -> Size {
  proved require @are_valid()
  claim result >= 2 and @low + (result - 1) * @step == @high

  (@high - @low) / @step + 1
}

// A float holds both sides of the division exactly, so it's only rounded once, as typing it is.
pub fn Steps.number_at(self, level: Int) -> F64 {
  proved require @are_valid() and 0 <= level < @count()
  claim identical(result, F64(@low + level * @step) / F64(10.power(@places)))
  claim not identical(result, -0.0)

  proof units_survive(@low + level * @step, @units_in_one())
  F64(@low + level * @step) / @units_in_one()
}

// Returns the only level that a number could be, or none if it's out of range.
pub fn Steps.level_near(self, number: F64) -> Int? {
  proved require @are_valid()

  units = try (number * @units_in_one()).round().to_int(@low, @high)
  (units - @low) / @step
}

fn Steps.units_in_one(self) -> F64 {
  claim identical(result, F64(10.power(@places))) and 1.0 <= result <= 1e15

  F64(10.pow(@places))
}

// The claims are written in terms of these definitions, which are never compiled.

pub spec fn Steps.are_valid(self) -> Bool {
  -1_000_000_000_000_000 < @low < @high < 1_000_000_000_000_000
    and 0 < @step < 1_000_000_000_000_000
    and (@high - @low) % @step == 0
    and (@high - @low) / @step <= 1_000_000_000
}

pub spec fn by_ones(low: Int, high: Int) -> Steps { Steps { low, high, step: 1, places: 0 } }

// The three numbers, written to the same number of decimal places. It's none if one of them isn't
// finite, has over 15 places, or is then too long for an Int.
pub spec fn written_as(low: F64, high: F64, step: F64) -> Steps? {
  places = max(places_in(low), max(places_in(high), places_in(step)))
  if places > 15 { return none }

  Steps {
    low: try in_units(low, places),
    high: try in_units(high, places),
    step: try in_units(step, places),
    places,
  }
}

spec fn places_in(number: F64) -> Int {
  if number.decimal_digits() is some((_, exponent)) { max(0, -exponent) } else { 0 }
}

spec fn in_units(number: F64, places: Int) -> Int? {
  (digits, exponent) = try number.decimal_digits()
  units = digits * 10.power(exponent + places)
  if Int.min_value() <= units <= Int.max_value() { units } else { none }
}

// Fifteen digits survive the trip through a float, so no two levels share a number.
pub proof fn Steps.number_leads_back(self, level: Int) {
  require @are_valid() and 0 <= level < @count()
  claim @level_near(@number_at(level)) == level and @number_at(level).is_finite()

  units_survive(@low + level * @step, @units_in_one())
}

proof fn units_survive(units: Int, scale: F64) {
  require -max_whole <= units <= max_whole and 1.0 <= scale <= 1e15
  claim (F64(units) / scale * scale).round().to_int() == units
  claim (F64(units) / scale).is_finite() and not identical(F64(units) / scale, -0.0)

  prove (F64(units) / scale * scale - F64(units)).abs() <= 0.3
  prove if units != 0 { (F64(units) / scale).abs() > 0.0 }
}
