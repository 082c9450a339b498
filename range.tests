expect Range { scale: :linear, low: -10.0, high: 30.0 }.number_at(0.25) == 0.0
expect Range { scale: :logarithmic, low: 1.0, high: 10_000.0 }.number_at(0.25).is_near(10.0, 1e-12)

test "fraction_of undoes number_at, even on the widest ranges" (step: u8) {
  range = each(
    Range { scale: :linear, low: -3.0, high: 8.0 },
    Range { scale: :linear, low: -F64.max_value(), high: F64.max_value() },
    Range { scale: :logarithmic, low: 1e-6, high: 0.5 },
    Range { scale: :logarithmic, low: 1e-300, high: F64.max_value() },
  )

  fraction = F64(step) / 256.0
  expect (range.fraction_of(range.number_at(fraction)) - fraction).abs() < 1e-12
}
