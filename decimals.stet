// Cuts a number down to a few significant digits. The work is done on the digits that it prints as,
// since arithmetic on the float would miss ties and leave stray digits.

// A count of significant digits, up to as many as a float is sure to keep.
pub type Digits = Int where 1 <= it <= 15

// F64.decimal_digits promises an exponent no further from zero than this.
pub const max_exponent = 400

// The number digits × 10^exponent. No float needs more than 17 digits.
pub data Written { digits: Int, exponent: Int }
  where -100_000_000_000_000_000 < digits < 100_000_000_000_000_000
    and -max_exponent <= exponent <= max_exponent

// Returns the shortest decimal that prints a number, or none if it isn't finite.
pub fn Written.of(number: F64) -> Written? {
  (digits, exponent) = try number.decimal_digits()
  Written { digits, exponent }
}

// How many significant digits it has. Zero has none.
fn Written.length(self) -> Size {
  claim result == digits_in(@digits.abs()) and result <= 17

  var left = @digits.abs(), length = 0
  while left > 0 {
    decreases left

    left /= 10
    length += 1
  }

  length
}

// Returns the two numbers of this many digits that lie on either side of a number. The nearer is
// first, or on a tie the one further from zero. Returns none if the number has no more digits than
// that. Either may be infinite, if it's too large for a float.
pub fn either_side(number: F64, digits: Digits) -> (F64, F64)? {
  claim (result is none) == prints_within(number, digits)
  claim if result is some((first, second)) {
    identical(first, nearer(number, digits)) and identical(second, further(number, digits))
  }

  claim if result is some((first, second)) {
    prints_within(first, digits) and prints_within(second, digits)
  }

  written = try Written.of(number)
  spare = written.length() - digits
  if spare <= 0 { return none }

  prove 1 <= spare <= 16
  prove 10.power(spare) <= 10_000_000_000_000_000
  unit = 10.checked_pow(spare) else never
  (sign, all) = (written.digits.sign(), written.digits.abs())
  inner = typed(sign * (all / unit), written.exponent + spare, digits)
  outer = typed(sign * (all / unit + 1), written.exponent + spare, digits)
  if 2 * (all % unit) < unit { (inner, outer) } else { (outer, inner) }
}

// Whether the shortest decimal that prints a number has more significant digits than this.
fn is_longer(number: F64, digits: Digits) -> Bool {
  claim result == not prints_within(number, digits)

  Written.of(number) is some(written) and written.length() > digits
}

// Returns the float that typing units × 10^exponent gives. Nothing is claimed of how that prints,
// so it's checked here.
pub fn typed(units: Int, exponent: Int, digits: Digits) -> F64 {
  claim identical(result, F64.from_decimal(units, exponent)) and prints_within(result, digits)

  number = F64.from_decimal(units, exponent)
  if is_longer(number, digits) { panic("a number prints with no more digits than were typed") }
  number
}

// The claims are written in terms of these definitions, which are never compiled.

// The shortest decimal that prints the number has at most this many significant digits.
pub spec fn prints_within(number: F64, digits: Int) -> Bool {
  if number.decimal_digits() is some((written, _)) {
    written.abs() < 10.power(digits)
  } else {
    true
  }
}

// Adding half a unit and then cutting off the spare digits takes a tie away from zero.
pub spec fn nearer(number: F64, digits: Digits) -> F64 { cut(number, digits, true) }

pub spec fn further(number: F64, digits: Digits) -> F64 { cut(number, digits, false) }

spec fn cut(number: F64, digits: Digits, is_nearer: Bool) -> F64 {
  (written, exponent) = number.decimal_digits() else return number
  spare = digits_in(written.abs()) - digits
  if spare <= 0 { return number }

  unit = 10.power(spare)
  nearest = (written.abs() + unit / 2) / unit
  other = if nearest * unit > written.abs() { nearest - 1 } else { nearest + 1 }
  units = if is_nearer { nearest } else { other }
  F64.from_decimal(if written < 0 { -units } else { units }, exponent + spare)
}

spec fn digits_in(whole: Int) -> Int {
  claim result >= 0
  claim every count in 0..=17 { (result <= count) == (whole < 10.power(count)) }

  if whole <= 0 { 0 } else { digits_in(whole / 10) + 1 }
}
