// Rounding a plan, as a caller sees it.

import json
import random
import ./helpers { numbers_in, rebuilt, reloaded }
import ./hypercube { Parameter, Plan, Run }
import ./model { Kind, RunCount }
import ./test/samples { temperature }

fn rounded(parameter: Parameter, numbers: [F64], digits: Int) -> List<F64> {
  numbers_in(rebuilt(parameter, numbers).rounded(digits), parameter.name)
}

fn four_temperatures() -> Plan {
  rebuilt(temperature(), [712.3456, 637.891, 861.5049, 790.06])
}

test "a rounded plan has its own scores, and the first plan is unchanged" {
  plan = four_temperatures()
  expect numbers_in(plan.rounded(4), "temperature") == [712.3, 637.9, 861.5, 790.1]
  expect numbers_in(plan.rounded(3), "temperature") == [712.0, 638.0, 862.0, 790.0]
  expect plan.rounded(3).spacing() is some(spacing) and (spacing - 0.24).abs() < 1e-15
  expect numbers_in(plan, "temperature") == [712.3456, 637.891, 861.5049, 790.06]
  expect plan.spacing() is some(spacing) and (spacing - 0.238_150).abs() < 5e-7
}

test "digits are counted from the first that isn't zero" {
  rate = Parameter.logarithmic("cooling rate", 0.01, 100.0)
  saved = [0.05831825486702508, 0.632877, 3.14159, 47.96]
  expect rounded(rate, saved, 2) == [0.058, 0.63, 3.1, 48.0]
  expect rounded(rate, saved, 1) == [0.06, 0.6, 3.0, 50.0]
}

test "a tie goes away from zero, and a short number stays" {
  offset = Parameter.numeric("offset", -2.0, 2.0)
  expect rounded(offset, [-0.285, 0.996], 2) == [-0.29, 1.0]
  expect rounded(offset, [-0.285, 0.996], 3) == [-0.285, 0.996]

  zero = each(0.0, -0.0)
  expect rounded(offset, [zero], 1)[0].bits() == zero.bits()
}

test "very large and very small numbers are just as they'd be typed" {
  dose = Parameter.logarithmic("dose", 1e-30, 1e30)
  expect rounded(dose, [1.23456e-25, 9.87654e24], 3) == [1.23e-25, 9.88e24]
}

test "the other kinds of parameter aren't rounded" {
  parameters = [
    Parameter.stepped("dial", 600.0, 900.0, 0.5),
    Parameter.whole("grains", 0, 100_000),
    Parameter.listed("mesh", [0.125, 0.375]),
    Parameter.categorical("alloy", ["steel", "brass"]),
    Parameter.numeric("share", 0.0, 1.0),
  ]

  var run = Run {
    values: Map.of_pairs([
      ("dial", Value.number(712.5)),
      ("grains", Value.number(12_345.0)),
      ("mesh", Value.number(0.125)),
      ("alloy", Value.category("steel")),
      ("share", Value.number(0.4321)),
    ]),
  }

  plan = Plan.from_runs(parameters, [run]).rounded(2)
  run.values["share"] = :number(0.43)
  expect plan.runs() == [run]
}

test "a rounded plan can be rounded again, saved, loaded and doubled" {
  plan = four_temperatures().rounded(4)
  expect plan.rounded(each(4, 15)).runs() == plan.runs()

  var rng = random.new(1)
  numbers = numbers_in(reloaded([temperature()], plan).doubled(edit rng), "temperature")
  expect numbers.size == 8 and numbers[..4] == [712.3, 637.9, 861.5, 790.1]
  expect numbers[4..].all(number => "{number}".size > 10)
}

test "a count of digits outside 1 to 15 is refused, even with nothing to round" {
  plan = each(four_temperatures(), rebuilt(Parameter.whole("layers", 2, 6), [3.0]))
  digits = each(0, -1, 16, Int.min_value(), Int.max_value())
  expect plan.rounded(digits) fails :bad_digit_count(digits)
}

// The edges are 600, 675, 750, 825 and 900.
test "a value takes the further number if the nearer is outside its slice" {
  expect rounded(temperature(), [674.9, 675.2, 824.6, 899.7], 3) == [674.0, 675.0, 824.0, 899.0]
  expect rounded(temperature(), [601.0, 749.0, 751.0, 895.0], 2) == [600.0, 740.0, 750.0, 890.0]
  expect rounded(Parameter.numeric("x", -2.0, 2.0), [-1.96, 1.96], 2) == [-2.0, 1.9]
  expect rounded(Parameter.numeric("x", -3.0, -1.0), [-2.04, -1.04], 2) == [-2.1, -1.1]
}

test "bounds aren't rounded, and a value stays between them" {
  plan = rebuilt(Parameter.numeric("x", 0.1234, 0.9876), [0.124, 0.987])
  expect numbers_in(plan.rounded(2), "x") == [0.13, 0.98]
  expect plan.rounded(2).slice_edges("x") == plan.slice_edges("x")
}

test "the largest floats don't round to infinity" {
  widest = Parameter.numeric("x", -F64.max_value(), F64.max_value())
  expect rounded(widest, [-F64.max_value(), 1.7e308], 1) == [-1e308, 1e308]
}

test "a slice with no number that short is refused" {
  expect four_temperatures().rounded(1) fails :cannot_round("temperature", 1)

  narrow = Parameter.numeric("x", 1.0.nextafter(2.0), 1.000_000_000_000_01)
  expect rounded(narrow, [1.000_000_000_000_005], 15) fails :cannot_round("x", 15)
}

test "the edges that a plan reports decide which slice a rounded number is in" {
  parameter = Parameter.numeric("x", 0.0, 3.0)
  plan = rebuilt(parameter, [0.299, 0.301, 0.7, 1.0, 1.3, 1.6, 1.9, 2.2, 2.5, 2.8])
  expect plan.slice_edges("x")?.get(1) == 0.3
  expect numbers_in(reloaded([parameter], plan.rounded(2)), "x")[..2] == [0.29, 0.3]
}

// Returns the rounded plan, or none if the model agrees that it has to be refused.
fn checked_rounding(parameters: [Parameter], plan: Plan, digits: Digits) -> Plan? {
  var expected = plan.runs()
  for parameter in parameters {
    name = parameter.name
    edges = plan.slice_edges(name) else continue
    numbers = model.rounded(numbers_in(plan, name), edges, digits) else {
      expect plan.rounded(digits) fails :cannot_round(name, digits)
      return none
    }

    for index, number in numbers { expected[index].values[name] = :number(number) }
  }

  short = plan.rounded(digits)
  expect json.encode(short.runs()) == json.encode(expected)
  for parameter in parameters.filter(parameter => plan.slice_edges(parameter.name) is not none) {
    expect numbers_in(short, parameter.name).all(number => model.printed(number).0.size <= digits)
  }

  for more in digits..=15 { expect short.rounded(more).runs() == short.runs() }

  // Loading checks that every parameter is still covered, and works the scores out afresh.
  loaded = reloaded(parameters, short)
  expect loaded.runs() == short.runs()
  expect loaded.spacing() == short.spacing() and loaded.correlation() == short.correlation()
  short
}

test "any plan is rounded as the model says, and again once it's doubled" (
  first: Kind,
  others: [Kind?; 4],
  count: RunCount,
  seed: Int,
  digits: Digits,
) {
  set_time_limit(120s)
  parameters = model.parameters_of(first, others)
  var rng = random.new(seed)
  plan = Plan.new(parameters, count, edit rng, tries: 5)
  fewer = each(digits, 2)
  short = checked_rounding(parameters, plan, fewer) else return
  bigger = short.doubled(edit rng, tries: 5)
  expect bigger.runs()[..count] == short.runs()
  if checked_rounding(parameters, bigger, fewer) is some(again) {
    expect again.runs()[..count] == short.runs()
  }
}

test "so is a plan with any bounds" (a: F64, b: F64, count: RunCount, seed: Int, digits: Digits) {
  set_time_limit(120s)
  (low, high) = each((min(a, b), max(a, b)), (a, a + a.abs() * 1e-13), (5e-324, 1e-320))
  parameters = [each(Parameter.numeric("x", low, high), Parameter.logarithmic("x", low, high))]
  var rng = random.new(seed)
  plan = Plan.new(parameters, count, edit rng, tries: 0) catch problem {
    expect problem is :bad_bounds("x") | :not_positive("x") | :too_narrow("x", _)
    return
  }

  _ = checked_rounding(parameters, plan, digits)
}
