test "each kind of parameter is accepted" {
  check_parameters([
    Parameter.numeric("angle", -5.0, 5.0),
    Parameter.logarithmic("rate", 1e-6, 1.0),
    Parameter.categorical("alloy", ["steel"]),
    Parameter.stepped("dial", -0.3, 0.3, 0.1),
    Parameter.whole("layers", 2, 6),
    Parameter.listed("mesh", [16.0, 32.0]),
  ])
}

expect check_parameters([]) fails :no_parameters

test "there's no limit to the number of parameters" {
  parameters = List.filled_by(32_768, index => Parameter.numeric("x{index}", 0.0, 1.0))
  check_parameters(parameters)
}

test "two parameters can't share a name" {
  parameters = [Parameter.numeric("x", 0.0, 1.0), Parameter.categorical("x", ["a"])]
  expect check_parameters(parameters) fails :repeated_name("x")
}

test "bounds have to be finite and in order" {
  (low, high) = each(
    (1.0, 1.0),
    (2.0, 1.0),
    (F64.nan(), 1.0),
    (1.0, F64.nan()),
    (1.0, F64.infinity()),
    (-F64.infinity(), 1.0),
  )
  expect check_parameters([Parameter.numeric("x", low, high)]) fails :bad_bounds("x")
  expect check_parameters([Parameter.logarithmic("x", low, high)]) fails :bad_bounds("x")
}

test "a logarithmic range has to be above zero" {
  low = each(0.0, -1.0)
  expect check_parameters([Parameter.logarithmic("x", low, 1.0)]) fails :not_positive("x")
}

test "categories have to be there, and different" {
  expect check_parameters([Parameter.categorical("x", [])]) fails :no_categories("x")
  repeated = Parameter.categorical("x", ["a", "b", "a"])
  expect check_parameters([repeated]) fails :repeated_category("x", "a")
}

fn check_list(numbers: List<F64>) { check_parameters([Parameter.listed("x", numbers)]) }

test "a list needs two or more finite numbers, strictly rising" {
  check_list([-F64.max_value(), 0.0, 5e-324, F64.max_value()])
  expect check_list([]) fails :too_few_listed("x")
  expect check_list([8.0]) fails :too_few_listed("x")
  expect check_list([8.0, each(F64.infinity(), F64.nan())]) fails :not_finite("x")
  expect check_list([-F64.infinity(), 8.0]) fails :not_finite("x")
  expect check_list([8.0, 8.0, 16.0]) fails :not_rising("x")
  expect check_list([16.0, 8.0]) fails :not_rising("x")
  expect check_list([-0.0, 0.0]) fails :not_rising("x")
}

fn step_problem(low: F64, high: F64, step: F64) -> Problem? {
  check_parameters([Parameter.stepped("x", low, high, step)]) catch problem { return problem }
  none
}

test "a stepped parameter needs finite bounds in order, and a finite step above zero" {
  (low, high) = each((1.0, 1.0), (2.0, 1.0), (-0.0, 0.0), (F64.nan(), 1.0), (1.0, F64.infinity()))
  expect step_problem(low, high, 1.0) == :bad_bounds("x")
  expect step_problem(0.0, 1.0, each(0.0, -0.0, -0.5, F64.nan(), F64.infinity())) == :bad_step("x")
}

test step_problem {
  0.0, 1.0, 1.0                                   => none
  0.1, 0.7, 0.2                                   => none
  0.0, 1.0, 0.3                                   => :uneven_steps("x")
  0.0, 1.0, 2.0                                   => :uneven_steps("x")
  0.05, 1.0, 0.1                                  => :uneven_steps("x")
  0.0, 1.0, 1e-9                                  => none
  -1e-9, 1.0, 1e-9                                => :too_many_steps("x")
  0.0, 2e-15, 1e-15                               => none
  0.0, 2e-16, 1e-16                               => :too_many_places("x")
  0.0, 1.0, 0.3333333333333333                    => :too_many_places("x")
  5e-324, 1.0, 1.0                                => :too_many_places("x")
  0.0, 0.999999999999999, 0.333333333333333       => none
  1e-15, 1.0, 0.333333333333333                   => :too_many_digits("x")
  99_999_999_999_999.0, 99_999_999_999_999.5, 0.5 => none
  99_999_999_999_999.0, 1e14, 0.5                 => :too_many_digits("x")
  -1e15, 0.0, 1e14                                => :too_many_digits("x")
  -5e14, 5e14, 1e15                               => :too_many_digits("x")
  0.0, 1e308, 1e307                               => :too_many_digits("x")
}

fn whole_problem(low: Int, high: Int) -> Problem? {
  check_parameters([Parameter.whole("x", low, high)]) catch problem { return problem }
  none
}

test whole_problem {
  5, 5                                         => :bad_bounds("x")
  6, 5                                         => :bad_bounds("x")
  0, 1_000_000_000                             => none
  0, 1_000_000_001                             => :too_many_steps("x")
  999_999_999_999_998, 999_999_999_999_999     => none
  999_999_999_999_999, 1_000_000_000_000_000   => :too_many_digits("x")
  -999_999_999_999_999, -999_999_999_999_998   => none
  -1_000_000_000_000_000, -999_999_999_999_999 => :too_many_digits("x")
  Int.min_value(), Int.max_value()             => :too_many_digits("x")
}
