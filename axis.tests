import ./range { Scale }

test "a number's position is the nearest step" {
  axis = Axis.new(Parameter.numeric("x", 0.0, F64(steps_in_range)), 1)
  positions = [0.0, 0.4, 0.6, 7.0, 16_777_215.9].map(number => axis.position_of(:number(number)))
  expect positions == [0, 0, 1, 7, 16_777_216]
}

// The proofs leave out nearest_step's panic, and rounding is likeliest to reach it at either end.
test "a number at either end of any range has a step" (a: F64, b: F64, width: u8) {
  var near = a
  for _ in 0..=width { near = near.nextafter(F64.infinity()) }
  other = each(b, near, F64.max_value(), 5e-324)
  (low, high) = (min(a, other), max(a, other))
  if not (low.is_finite() and high.is_finite() and low < high) { return }

  range = Range { scale: if low > 0.0 { each(Scale.all) } else { :linear }, low, high }
  expect nearest_step(range, low) == 0
  expect nearest_step(range, low.nextafter(high)) <= steps_in_range
  expect nearest_step(range, high.nextafter(low)) <= steps_in_range
}
