// What's drawn before any swap. The claims say which slices are used, and would still hold if the
// numbers or their order weren't random at all.

import random
import ./hypercube { Parameter, Plan, Run }
import ./model { Kind }

// A test shares this many runs among 25 cells, so each expects 100, give or take about 8.
const run_count = 2500

// Returns a plan's runs, and those that doubling adds to them.
fn old_and_new_runs(parameters: [Parameter]) -> (List<Run>, List<Run>) {
  var rng = random.new(1)
  plan = Plan.new(parameters, run_count, edit rng, tries: 0)
  (plan.runs(), plan.doubled(edit rng, tries: 0).runs()[run_count..])
}

fn fifth(fraction: F64) -> Int { (5.0 * fraction).to_int(0, 4) else panic("it's below 1") }

// Which fifth of the range each run is in, or which of five categories.
fn levels(parameter: Parameter, runs: [Run]) -> List<Int> {
  runs.map(run => match parameter.domain {
    :categorical(names) => names.find(run.category(parameter.name)) else panic("it's declared")
    :whole(low, high) => 5 * (run.whole_number(parameter.name) - low) / (high - low + 1)
    else => fifth(model.fraction(parameter, run) else panic("it's a number"))
  })
}

// Whether every combination of two levels comes up about as often as the others.
fn are_independent(xs: [Int], ys: [Int]) -> Bool {
  var cells = List.filled(25, 0)
  for index, x in xs { cells[5 * x + ys[index]] += 1 }
  cells.all(count => 65 <= count <= 135)
}

// Which fifth of its own slice each run is in.
fn places_in_slices(parameter: Parameter, runs: [Run], slice_count: Int) -> List<Int> {
  runs.filter_map(run => model.fraction(parameter, run)).map(fraction => {
    slices = fraction * F64(slice_count)
    fifth(slices - slices.floor())
  })
}

test "a number can be anywhere in its slice, wherever that slice is" {
  parameter = model.parameter_of(each(Kind.numeric, :logarithmic), "x")
  (first, added) = old_and_new_runs([parameter])
  (runs, slice_count) = each((first, run_count), (added, 2 * run_count))
  expect are_independent(levels(parameter, runs), places_in_slices(parameter, runs, slice_count))
}

test "a whole number can be anywhere in its group, wherever that group is" {
  parameter = Parameter.whole("x", 0, 999_999_999)
  (first, added) = old_and_new_runs([parameter])
  (runs, group_size) = each((first, 400_000), (added, 200_000))
  places = runs.map(run => 5 * (run.whole_number("x") % group_size) / group_size)
  expect are_independent(levels(parameter, runs), places)
}

// The first whole parameter has fewer values than there are runs, and the second has more.
fn samples(name: Str) -> List<Parameter> {
  [Kind.numeric, :logarithmic, :five_categories].map(kind => model.parameter_of(kind, name))
    + [Parameter.whole(name, 0, 4), Parameter.whole(name, 0, 999_999_999)]
}

test "two parameters that are alike don't move in step" {
  kind = each(0..5)
  (x, y) = (samples("x")[kind], samples("y")[kind])
  (first, added) = old_and_new_runs([x, y])
  expect are_independent(levels(x, first), levels(y, first))
  expect are_independent(levels(x, added), levels(y, added))
}

test "a new run doesn't sit beside an old one" {
  parameter = each(samples("x"))
  (first, added) = old_and_new_runs([parameter])
  expect are_independent(levels(parameter, first), levels(parameter, added))
}

test "nor does it when each doubling starts from the seed that made the plan" {
  parameters = [each(samples("x")), Parameter.numeric("y", 0.0, 1.0)]
  var first = random.new(1), second = random.new(1), third = random.new(1)
  plan = Plan.new(parameters, run_count, edit first, tries: 0)
  runs = plan.doubled(edit second, tries: 0).doubled(edit third, tries: 0).runs()
  quarters = levels(parameters[0], runs).chunks(run_count).list()
  for later in 1..4 {
    for earlier in 0..later { expect are_independent(quarters[earlier], quarters[later]) }
  }
}

test "a run's value says nothing about the next run's" {
  parameter = each(samples("x"))
  (first, added) = old_and_new_runs([parameter])
  in_order = levels(parameter, each(first, added))
  expect are_independent(in_order[..run_count - 1], in_order[1..])
}
