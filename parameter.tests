test "each kind of parameter is accepted" {
  check_parameters([
    Parameter.numeric("angle", -5.0, 5.0),
    Parameter.logarithmic("rate", 1e-6, 1.0),
    Parameter.categorical("alloy", ["steel"]),
  ])
}

expect check_parameters([]) fails :no_parameters

test "there's no limit to the number of parameters" {
  parameters = List.filled_by(32_768, index => Parameter.numeric("x{index}", 0.0, 1.0))
  check_parameters(parameters)
}

test "two parameters can't share a name" {
  parameters = [Parameter.numeric("x", 0.0, 1.0), Parameter.categorical("x", ["a"])]
  expect check_parameters(parameters) fails :repeated_name("x")
}

test "bounds have to be finite and in order" {
  (low, high) = each(
    (1.0, 1.0),
    (2.0, 1.0),
    (F64.nan(), 1.0),
    (1.0, F64.nan()),
    (1.0, F64.infinity()),
    (-F64.infinity(), 1.0),
  )
  expect check_parameters([Parameter.numeric("x", low, high)]) fails :bad_bounds("x")
  expect check_parameters([Parameter.logarithmic("x", low, high)]) fails :bad_bounds("x")
}

test "a logarithmic range has to be above zero" {
  low = each(0.0, -1.0)
  expect check_parameters([Parameter.logarithmic("x", low, 1.0)]) fails :not_positive("x")
}

test "categories have to be there, and different" {
  expect check_parameters([Parameter.categorical("x", [])]) fails :no_categories("x")
  repeated = Parameter.categorical("x", ["a", "b", "a"])
  expect check_parameters([repeated]) fails :repeated_category("x", "a")
}

fn check_list(numbers: List<F64>) { check_parameters([Parameter.listed("x", numbers)]) }

test "a list needs two or more finite numbers, strictly rising" {
  check_list([-F64.max_value(), 0.0, 5e-324, F64.max_value()])
  expect check_list([]) fails :too_few_listed("x")
  expect check_list([8.0]) fails :too_few_listed("x")
  expect check_list([8.0, each(F64.infinity(), F64.nan())]) fails :not_finite("x")
  expect check_list([-F64.infinity(), 8.0]) fails :not_finite("x")
  expect check_list([8.0, 8.0, 16.0]) fails :not_rising("x")
  expect check_list([16.0, 8.0]) fails :not_rising("x")
  expect check_list([-0.0, 0.0]) fails :not_rising("x")
}
