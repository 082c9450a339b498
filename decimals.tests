import ./model

test "the nearer number comes first" {
  expect either_side(712.3456, 4) == (712.3, 712.4)
  expect either_side(637.891, 4) == (637.9, 637.8)
  expect either_side(0.996, 2) == (1.0, 0.99)
  expect either_side(-0.996, 2) == (-1.0, -0.99)
  expect either_side(1.004, 2) == (1.0, 1.1)
  expect either_side(0.30000000000000004, 15) == (0.3, 0.300000000000001)
  expect either_side(9.87654e24, 3) == (9.88e24, 9.87e24)
  expect either_side(1.4e23, 1) == (1e23, 2e23)
  expect either_side(1.5e-323, 1) == (2e-323, 1e-323)
  expect either_side(1.7976931348623157e308, 1) == (F64.infinity(), 1e308)
}

// As floats, the first two are just short of halfway.
test "a tie in the printed digits goes away from zero" {
  expect either_side(0.285, 2) == (0.29, 0.28) and either_side(-1.005, 3) == (-1.01, -1.0)
  expect either_side(2.5, 1) == (3.0, 2.0)
  expect either_side(2.5.nextafter(0.0), 1) == (2.0, 3.0)
}

test "a number that's short enough has nothing on either side" {
  expect either_side(each(0.0, -0.0, 7.0, -1200.0, 0.00034, 1e23, 5e-324), 2) is none
}

fn agrees_with_model(number: F64, digits: Digits) -> Bool {
  if not number.is_finite() { return true }

  choices: List<F64> = if either_side(number, digits) is some((first, second)) {
    [first, second]
  } else {
    [number]
  }

  choices.filter(choice => choice.is_finite()) == model.roundings(number, digits)
}

test "any float is cut as its printed text would be" (number: F64, bits: u64, digits: Digits) {
  expect agrees_with_model(number, digits) and agrees_with_model(F64.from_bits(bits), digits)
}

// Floats change their spacing at the first, and decimals at the second.
test "so are the floats around each power of two and of ten" {
  twos = List.filled_by(2098, index => 1.0.ldexp(index - 1074))
  tens = List.filled_by(632, index => "1e{index - 323}".to_float() else panic("it's a float"))
  digits = each(1, 2, 14, 15)
  for power in twos + tens {
    for number in [power.nextafter(0.0), -power, power.nextafter(F64.infinity())] {
      expect agrees_with_model(number, digits)
    }
  }
}
