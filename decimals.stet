// Cuts a number down to a few significant digits. The work is done on the digits that it prints as,
// since arithmetic on the float would miss ties and leave stray digits.

// A count of significant digits, up to as many as a float is sure to keep.
pub type Digits = Int where 1 <= it <= 15

// Returns the two numbers of this many digits that lie on either side of a number. The nearer is
// first, or on a tie the one further from zero. Returns none if the number has no more digits than
// that. Either may be infinite, if it's too large for a float.
pub fn either_side(number: F64, digits: Digits) -> (F64, F64)? {
  (written, exponent) = try number.decimal_digits()
  spare = length_of(written.abs()) - digits
  if spare <= 0 { return none }

  unit = 10.pow(spare)
  kept = written.abs() / unit
  inner = typed(written.sign() * kept, exponent + spare, digits)
  outer = typed(written.sign() * (kept + 1), exponent + spare, digits)
  if 2 * (written.abs() % unit) < unit { (inner, outer) } else { (outer, inner) }
}

// Whether the shortest decimal that prints a number has more significant digits than this.
pub fn is_longer(number: F64, digits: Digits) -> Bool {
  number.decimal_digits() is some((written, _)) and length_of(written.abs()) > digits
}

// Returns the float that typing units × 10^exponent gives. Nothing is claimed of how that prints,
// so it's checked here.
pub fn typed(units: Int, exponent: Int, digits: Digits) -> F64 {
  number = F64.from_decimal(units, exponent)
  if is_longer(number, digits) { panic("a number prints with no more digits than were typed") }
  number
}

// How many digits a whole number has. Zero has none.
fn length_of(whole: Int) -> Int {
  var left = whole, length = 0
  while left > 0 {
    decreases left

    left /= 10
    length += 1
  }

  length
}
