// How many runs the swaps leave in the middle of the ranges, as a caller sees it.

import random
import ./hypercube { Parameter, Plan }

fn numbers(count: Size) -> List<Parameter> {
  List.filled_by(count, index => Parameter.numeric("x{index}", 0.0, 1.0))
}

fn categories(name: Str, count: Size) -> Parameter {
  Parameter.categorical(name, List.filled_by(count, index => "c{index}"))
}

// test/seeds.stet has this for a hundred seeds, and with other numbers of categories.
test "forty runs of two numbers and ten categories try some middling settings" {
  set_time_limit(120s)
  var rng = random.new(1)
  runs = Plan.new(numbers(2) + [categories("alloy", 10)], 40, edit rng).runs()
  expect runs.count(run => ["x0", "x1"].all(name => 0.25 <= run.number(name) < 0.75)) >= 4
}
