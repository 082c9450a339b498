fn run_with(value: Value) -> Run { Run { values: Map.of_pairs([("x", value)]) } }

fn whole(number: F64) -> Int { run_with(:number(number)).whole_number("x") }

test whole {
  64.0                   => 64
  -3.0                   => -3
  -0.0                   => 0
  999_999_999_999_999.0  => 999_999_999_999_999
  -999_999_999_999_999.0 => -999_999_999_999_999
}

test "a number with a fraction or over 15 digits isn't whole" {
  number = each(0.1, -0.5, 5e-324, 999_999_999_999_999.5, 1e15, 1e300, F64.infinity(), F64.nan())
  expect whole(each(number, -number)) fails :not_whole("x")
}

test "a category or a wrong name has no whole number" {
  expect run_with(:category("7")).whole_number("x") fails :no_number("x")
  expect run_with(:number(7.0)).whole_number("y") fails :no_number("y")
}
