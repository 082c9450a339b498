// How many runs the swaps leave in the middle of the ranges.

import random
import ./helpers { plan_for }
import ./hypercube { Parameter, Plan, Value }
import ./model
import ./test/samples { categories, cube }

// test/seeds.stet has this for a hundred seeds, and with other numbers of categories.
test "forty runs of two numbers and ten categories try some middling settings" {
  set_time_limit(120s)
  var rng = random.new(1)
  runs = Plan.new(cube(2) + [categories("alloy", 10)], 40, edit rng).runs()
  expect runs.count(run => ["x0", "x1"].all(name => 0.25 <= run.number(name) < 0.75)) >= 4
}

// How many runs are within `reach` of halfway through each of these ranges.
fn middling(ranges: [Parameter], plan: Plan, reach: F64) -> Int {
  plan.runs().count(run => ranges.all(range => {
    model.fraction(range, run) is some(fraction) and (fraction - 0.5).abs() <= reach
  }))
}

type CategoryCount = Int where 1 <= it <= 24
type Eighths = Int where 2 <= it <= 4

// Each of these puts two runs a whole range apart, whatever their other values are.
type Divider = categories(CategoryCount) | switch

test "swaps leave the middle most of its share, or what chance gave it" (
  first: Divider,
  others: [Divider?; 2],
  has_third_range: Bool,
  eighths: Eighths,
  seed: Int,
) {
  set_time_limit(120s)
  var ranges = cube(1 + Int(has_third_range)) + [Parameter.logarithmic("rate", 0.01, 100.0)]
  var parameters = copy ranges
  for index, divider in [first] + others.filter_map(other => other) {
    parameters.push(match divider {
      :categories(count) => categories("divider {index}", count)
      :switch => Parameter.whole("divider {index}", 0, 1)
    })
  }

  is_doubled = each(false, true)
  plans = [0, 60].map(tries => {
    var rng = random.new(seed)
    if not is_doubled { return Plan.new(parameters, 8 * eighths, edit rng, tries) }
    Plan.new(parameters, 4 * eighths, edit rng, tries: 0).doubled(edit rng, tries)
  })

  (drawn, swapped) = (plans[0], plans[1])
  share = 8 * eighths / 2.pow(ranges.size)
  expect middling(ranges, swapped, 0.25) >= min(middling(ranges, drawn, 0.25), 3 * share / 4)
}

// A square that's 0.3 wide has 3.6 of forty runs as its share.
test "the runs in the middle don't all keep to its rim" {
  set_time_limit(120s)
  parameters = cube(2) + [categories("alloy", each(10, 20))]
  total = List
    .filled_by(10, seed => middling(cube(2), plan_for(parameters, 40, seed, tries: 2000), 0.15))
    .sum()

  expect total >= 24
}

fn divides(parameter: Parameter) -> Bool {
  var rng = random.new(1)
  is_divider(Column.draw(parameter, 4, edit rng))
}

test divides {
  categories("x", 1)                      => true
  categories("x", 5)                      => true
  Parameter.whole("x", 0, 1)              => true
  Parameter.stepped("x", 0.0, 0.5, 0.5)   => true
  Parameter.listed("x", [16.0, 32.0])     => true
  Parameter.whole("x", 0, 2)              => false
  Parameter.numeric("x", 0.0, 1.0)        => false
  Parameter.logarithmic("x", 0.01, 100.0) => false
}

test "a range with so few floats that no run is in its middle divides the runs too" {
  narrow = Parameter.logarithmic("x", 1.9999999999999973, 1.9999999999999996)
  numbers = [1.9999999999999973, 1.9999999999999978, 1.999999999999999, 1.9999999999999991]
  expect is_divider(Column.restore(narrow, numbers.map(x => Value.number(x))))
}
