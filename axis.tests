import ./range { Scale }

test "a number's position is how far through its range it is" {
  axis = Axis.new(Parameter.numeric("x", 0.0, 4.0), :exact, 1)
  positions = [0.0, 4e-20, 0.4, 3.0].map(number => axis.position_of(:number(number)))
  expect positions == [0.0, 1e-20, 0.1, 0.75]
}

// The proofs leave out position_in's panic, and rounding is likeliest to reach it at either end.
test "a number at either end of any range has a position" (a: F64, b: F64, width: u8) {
  var near = a
  for _ in 0..=width { near = near.nextafter(F64.infinity()) }
  other = each(b, near, F64.max_value(), 5e-324)
  (low, high) = (min(a, other), max(a, other))
  if not (low.is_finite() and high.is_finite() and low < high) { return }

  range = Range { scale: if low > 0.0 { each(Scale.all) } else { :linear }, low, high }
  expect position_in(range, low) == 0.0
  expect 0.0 <= position_in(range, low.nextafter(high)) <= 1.0
  expect 0.0 <= position_in(range, high.nextafter(low)) <= 1.0
}
