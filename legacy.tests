// Runs that were saved while the edges were worked out in floats. Users keep these between versions
// of the package.

import random
import ./helpers { edges_of, numbers_in, rebuilt, reloaded }
import ./hypercube { Parameter, Plan, Run, Value }
import ./model { RunCount }
import ./test/samples { gap, rate }

// A copy of the formulas that those versions had. It must never follow a change to the package,
// even one to legacy.stet.
fn legacy_edges(parameter: Parameter, count: Int) -> List<F64> {
  :numeric(low, high) | :logarithmic(low, high) = parameter.domain else panic("it's a range")
  is_linear = parameter.domain is :numeric(_, _)
  List.filled_by(count + 1, index => {
    share = F64(index) / F64(count)
    if index == 0 { return low }
    if index == count { return high }
    if is_linear and (high - low).is_finite() { return low + (high - low) * share }
    if is_linear { return low * (1.0 - share) + high * share }
    if (high / low).is_finite() { return low * (high / low).pow(share) }
    low.pow(1.0 - share) * high.pow(share)
  })
}

// Whether there's a number in each slice.
fn fill(edges: [F64], numbers: [F64]) -> Bool {
  every i in 0..numbers.size {
    numbers.count(number => edges[i] <= number < edges[i + 1]) == 1
  }
}

test "numbers anywhere in the legacy slices of any range load, and only go by those if they must" (
  a: F64,
  b: F64,
  count: RunCount,
  seed: Int,
) {
  var rng = random.new(seed)
  tenths = (F64(rng.between(-5, 20)) / 10.0, F64(rng.between(21, 50)) / 10.0)
  narrow = (a, a + a.abs() * F64.epsilon() * F64(count))
  (low, high) = each((min(a, b), max(a, b)), tenths, narrow, (1.0, 1e12), (5e-324, a.abs()))
  if not (-F64.infinity() < low < high < F64.infinity()) { return }

  is_linear = low <= 0.0 or each(true, false)
  parameter = if is_linear {
    Parameter.numeric("x", low, high)
  } else {
    Parameter.logarithmic("x", low, high)
  }

  // The ends of a slice are where two sets of edges can disagree.
  edges = legacy_edges(parameter, count)
  numbers = List.filled_by(count, i => {
    if rng.chance(0.5) { edges[i] } else { edges[i + 1].nextafter(edges[i]) }
  })

  if not fill(edges, numbers) { return }  // Those versions refused the range as too narrow.

  plan = rebuilt(parameter, numbers)
  expect numbers_in(plan, "x").map(x => x.bits()) == numbers.map(x => x.bits())

  exact = Plan.new([parameter], count, edit rng, tries: 0).slice_edges("x") catch _ { none }
  needs_legacy = not (exact is some(right) and fill(right, numbers))
  expect plan.slice_edges("x") == if needs_legacy { edges } else { exact }
}

test "saved rates that only fill the legacy slices load, and keep those edges" {
  rates: List<F64> = [10.0, 20.0, 200.0, 3000.0, 20_000.0]
  plan = rebuilt(rate(), rates)
  expect numbers_in(plan, "rate") == rates and edges_of(plan, "rate")[1] == 10.000000000000002
  expect plan.rounded(1).runs() == plan.runs()

  var rng = random.new(1)
  expect edges_of(plan.doubled(edit rng), "rate")[2] == 10.000000000000002
}

test "saved gaps that fill neither set of slices are still refused" {
  expect rebuilt(gap(), [0.15, 0.31, 0.35, 0.45]) fails :not_covered("gap")
}

fn gap_and_depth() -> List<Parameter> { [gap(), Parameter.numeric("depth", 0.0, 0.4)] }

// The gaps 0.3 and 0.35 are only in different slices if the edge between them is above 0.3.
fn four_saved_runs() -> Plan {
  runs = [(0.15, 0.05), (0.3, 0.15), (0.35, 0.25), (0.45, 0.35)].map(((gap, depth)) => Run {
    values: Map.of_pairs([("gap", Value.number(gap)), ("depth", Value.number(depth))]),
  })

  Plan.from_runs(gap_and_depth(), runs)
}

test "a plan that needs the legacy edges can be doubled, saved and loaded" (seed: Int) {
  var rng = random.new(seed)
  four = four_saved_runs()
  eight = four.doubled(edit rng, tries: 30)
  expect numbers_in(four, "gap") == [0.15, 0.3, 0.35, 0.45]
  expect eight.run_count == 8 and eight.runs()[..4] == four.runs()
  expect reloaded(gap_and_depth(), eight).runs() == eight.runs()
}

test "only the parameter that needs them has the legacy edges, even once doubled or rounded" {
  var rng = random.new(1)
  four = four_saved_runs()
  expect four.slice_edges("gap") == [0.1, 0.2, 0.30000000000000004, 0.4, 0.5]
  expect four.slice_edges("depth") == [0.0, 0.1, 0.2, 0.3, 0.4]

  eight = four.doubled(edit rng)
  plan = each(eight, eight.rounded(3), reloaded(gap_and_depth(), eight.rounded(3)))
  expect plan.slice_edges("gap") == legacy_edges(gap(), 8)
  expect plan.slice_edges("depth") == [0.0, 0.05, 0.1, 0.15, 0.2, 0.25, 0.3, 0.35, 0.4]
}

test "rounding keeps a value in its legacy slice" {
  plan = rebuilt(gap(), [0.15, 0.3, 0.301, 0.45])
  expect numbers_in(plan.rounded(2), "gap") == [0.15, 0.3, 0.31, 0.45]
}

// The third slice is from 0.30000000000000004 up to 0.4.
test "rounding is refused if a legacy slice has no number that short" {
  expect rebuilt(gap(), [0.15, 0.3, 0.35, 0.45]).rounded(1) fails :cannot_round("gap", 1)
}
