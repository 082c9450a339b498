test "a number's position is the nearest step" {
  axis = Axis.new(Parameter.numeric("x", 0.0, F64(steps_in_range)), 1)
  positions = [0.0, 0.4, 0.6, 7.0, 16_777_215.9].map(number => axis.position_of(:number(number)))
  expect positions == [0, 0, 1, 7, 16_777_216]
}
