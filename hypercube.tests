import json
import random
import ./helpers { edges_of, numbers_in, plan_for, reloaded }
import ./model { Kind, RunCount }
import ./test/samples { cube, furnace, switches }

test "a plan covers every parameter" (first: Kind, others: [Kind?; 4], count: RunCount, seed: Int) {
  parameters = model.parameters_of(first, others)
  runs = plan_for(parameters, count, seed).runs()
  expect runs.size == count and model.covers(parameters, runs)
}

test "the random numbers decide the plan" {
  expect plan_for(furnace(), 8, seed: 5).runs() == plan_for(furnace(), 8, seed: 5).runs()
  expect plan_for(furnace(), 8, seed: 5).runs() != plan_for(furnace(), 8, seed: 6).runs()
}

test "the random numbers decide what doubling adds" {
  plan = plan_for(furnace(), 8)
  runs = [5, 5, 6].map(seed => {
    var rng = random.new(seed)
    plan.doubled(edit rng, tries: 0).runs()
  })

  expect runs[0] == runs[1] and runs[0] != runs[2]
}

test "a run has its values in the declared order, and refuses a wrong name or kind" {
  run = plan_for(furnace(), 3).run(0)
  expect run.values.keys() == ["temperature", "cooling rate", "alloy"]
  expect run.number("pressure") fails :no_number("pressure")
  expect run.number("alloy") fails :no_number("alloy")
  expect run.category("temperature") fails :no_category("temperature")
}

test "a numeric range has slices, and a category or a wrong name has none" {
  plan = plan_for(furnace(), 3)
  expect plan.slice_edges("temperature") == [600.0, 700.0, 800.0, 900.0]
  expect plan.slice_edges("alloy") is none and plan.slice_edges("pressure") is none
}

test "the spacing is the closest pair's" (first: Kind, others: [Kind?; 4], count: RunCount) {
  parameters = model.parameters_of(first, others)
  plan = plan_for(parameters, count)
  expect is_close(plan.spacing(), model.spacing(parameters, plan.runs()))
}

test "the correlation is the worst pair's" (first: Kind, others: [Kind?; 4], count: RunCount) {
  parameters = model.parameters_of(first, others)
  plan = plan_for(parameters, count)
  expect is_close(plan.correlation(), model.correlation(parameters, plan.runs()))
}

// This only allows for the model's floats being rounded differently.
fn is_close(score: F64?, expected: F64?) -> Bool {
  if score is some(a) and expected is some(b) { (a - b).abs() < 1e-12 } else { score == expected }
}

test "a plan that can't be made is refused" {
  expect plan_for(furnace(), each(0, -1)) fails :no_runs
  expect plan_for(furnace(), each(1 << 48, Int.max_value())) fails :too_many_runs(0xffff_ffff_ffff)
  expect plan_for([], 4) fails :no_parameters
  expect plan_for([Parameter.numeric("x", 1e16, 1e16 + 8.0)], 5) fails :too_narrow("x", 5)
}

test "a repeated name is reported first, then each parameter in order, and then the count" {
  (rate, alloy) = (Parameter.logarithmic("rate", 0.0, 1.0), Parameter.categorical("alloy", []))
  expect plan_for([rate, alloy], 0) fails :not_positive("rate")
  expect plan_for([alloy, rate], 0) fails :no_categories("alloy")
  expect plan_for([rate, Parameter.categorical("rate", [])], 0) fails :repeated_name("rate")
}

test "doubling keeps the runs and the cover" (
  first: Kind,
  others: [Kind?; 4],
  count: RunCount,
  seed: Int,
) {
  parameters = model.parameters_of(first, others)
  var rng = random.new(seed), plan = plan_for(parameters, count, seed)
  for _ in 0..2 {
    earlier = plan.runs()
    plan = plan.doubled(edit rng, tries: 30)
    expect plan.run_count == 2 * earlier.size and plan.runs()[..earlier.size] == earlier
    expect model.covers(parameters, plan.runs())
  }
}

test "doubling is refused once floats can't tell the slices apart" (seed: Int) {
  var rng = random.new(seed)
  plan = plan_for([Parameter.numeric("x", 1e16, 1e16 + 8.0)], 2, seed).doubled(edit rng, tries: 30)
  expect plan.runs().map(run => run.number("x") - 1e16).sorted() == [0.0, 2.0, 4.0, 6.0]
  expect plan.doubled(edit rng) fails :too_narrow("x", 8)
}

// With the same seed, one more try continues the same search, so this sees every swap.
test "no swap brings the closest pair closer" (first: Kind, others: [Kind?; 4], seed: Int) {
  parameters = model.parameters_of(first, others)
  small = plan_for(parameters, 4, seed)
  var made = 0.0, doubled = 0.0
  for tries in 0..12 {
    var rng = random.new(seed)
    next_made = plan_for(parameters, 7, seed, tries).spacing() else panic("there are pairs")
    next_doubled = small.doubled(edit rng, tries).spacing() else panic("there are pairs")
    expect next_made >= made and next_doubled >= doubled
    (made, doubled) = (next_made, next_doubled)
  }
}

// With these seeds, the next try offers a swap that leaves a pair less than 1e-7 too close.
test "a swap that brings the closest pair only slightly closer isn't kept" {
  alloy = Parameter.categorical("alloy", ["steel", "brass", "bronze"])
  (parameters, seed, tries) = each((cube(2), 78_713, 37), (cube(1) + [alloy], 7292, 195))
  before = model.spacing(parameters, plan_for(parameters, 40, seed, tries).runs())
  after = model.spacing(parameters, plan_for(parameters, 40, seed, tries + 1).runs())
  expect before is some(earlier) and after is some(later) and later >= earlier
}

// Unimproved plans of this size average a spacing of 0.21 and a correlation of 0.3.
test "forty runs end up well spread" {
  plan = plan_for(cube(5), 40, seed: each(1..=3), tries: 3000)
  expect plan.spacing() is some(spacing) and spacing > 0.52
  expect plan.correlation() is some(correlation) and correlation < 0.2
}

test "the new runs of a doubled plan are pushed away from the old ones too" {
  var rng = random.new(each(1..=3))
  plan = plan_for(cube(5), 40, tries: 3000).doubled(edit rng, tries: 3000)
  expect plan.spacing() is some(spacing) and spacing > 0.4
}

test "eight runs of three switches use each combination once" {
  expect plan_for(switches(3), 8, seed: each(1..=5), tries: 500).spacing() == 1.0
}

test "a saved plan doubles just as the original does" (
  first: Kind,
  others: [Kind?; 4],
  count: RunCount,
  seed: Int,
) {
  parameters = model.parameters_of(first, others)
  var rng = random.new(seed)
  plan = plan_for(parameters, count, seed).doubled(edit rng, tries: 10)
  restored = reloaded(parameters, plan)
  expect restored.runs() == plan.runs() and restored.spacing() == plan.spacing()

  var same_rng = copy rng
  expect restored.doubled(edit same_rng, tries: 10).runs()
    == plan.doubled(edit rng, tries: 10).runs()
}

// Users keep these files between versions of the package.
test "runs are saved in the same JSON as they always were" {
  saved = `[{"values":{"x":{"number":0.25},"alloy":{"category":"tin"}}}]`
  parameters = [Parameter.numeric("x", 0.0, 1.0), Parameter.categorical("alloy", ["tin"])]
  expect json.encode(Plan.from_runs(parameters, json.decode<List<Run>>(saved)).runs()) == saved
}

test "saved runs may list their values in any order" {
  runs = plan_for(furnace(), 3).runs()
  restored = Plan.from_runs(furnace().reversed(), runs).runs()
  expect restored == runs and restored[0].values.keys() == ["alloy", "cooling rate", "temperature"]
}

test "saved runs that don't cover a parameter are refused" {
  var runs = plan_for(furnace(), 3).runs()
  (name, value) = each(
    ("temperature", runs[1].values["temperature"]),
    ("temperature", Value.number(900.0)),
    ("temperature", Value.number(F64.nan())),
    ("cooling rate", Value.number(-1.0)),
    ("cooling rate", Value.category("steel")),
    ("alloy", runs[1].values["alloy"]),
    ("alloy", Value.category("tin")),
    ("alloy", Value.number(0.0)),
  )

  runs[0].values[name] = value
  expect Plan.from_runs(furnace(), runs) fails :not_covered(name)
}

test "saved runs have to be for the declared parameters" {
  var runs = plan_for(furnace(), 3).runs()
  expect Plan.from_runs(furnace(), []) fails :no_runs
  expect Plan.from_runs(furnace()[..2], runs) fails :mismatched_run(0)

  runs[2].values["metal"] = runs[2].values.swap_remove("alloy") else panic("it's declared")
  expect Plan.from_runs(furnace(), runs) fails :mismatched_run(2)
}

fn plan_of(points: [(F64, F64)]) -> Plan {
  runs = points.map(((x, y)) => Run {
    values: Map.of_pairs([("x0", Value.number(x)), ("x1", Value.number(y))]),
  })

  Plan.from_runs(cube(2), runs)
}

test "scores that were worked out by hand" {
  falling = plan_of([(0.1, 0.9), (0.4, 0.5), (0.7, 0.1)])
  expect is_close(falling.spacing(), 0.5) and is_close(falling.correlation(), 1.0)

  pinwheel = plan_of([(0.125, 0.375), (0.375, 0.875), (0.625, 0.125), (0.875, 0.625)])
  expect is_close(pinwheel.spacing(), 0.3125.sqrt()) and is_close(pinwheel.correlation(), 0.0)

  single = plan_of([(0.5, 0.5)])
  expect single.spacing() is none and single.correlation() is none
}

// Loads runs of a gap, an alloy and a number of layers.
fn mixed_plan(gaps: (F64, F64), most_layers: Int, rows: [(F64, Text, F64)]) -> Plan {
  parameters = [
    Parameter.numeric("gap", gaps.0, gaps.1),
    Parameter.categorical("alloy", ["steel", "brass"]),
    Parameter.whole("layers", 1, most_layers),
  ]

  runs = rows.map(((gap, alloy, layers)) => Run {
    values: Map.of_pairs([
      ("gap", Value.number(gap)),
      ("alloy", Value.category(alloy)),
      ("layers", Value.number(layers)),
    ]),
  })

  Plan.from_runs(parameters, runs)
}

test "the scores of a plan that mixes the kinds" {
  plan = mixed_plan((0.1, 0.5), 3, [
    (0.15, "steel", 1.0),
    (0.25, "brass", 2.0),
    (0.35, "steel", 3.0),
    (0.45, "brass", 3.0),
  ])

  expect plan.spacing()?.to_fixed(4) == "0.7071" and plan.correlation()?.to_fixed(4) == "0.9439"
}

test "one run has no scores, and doubling it gives a spacing but no correlation" (seed: Int) {
  one = mixed_plan((0.0, 1.0), 2, [(0.25, "steel", 2.0)])
  expect one.spacing() is none and one.correlation() is none

  var rng = random.new(seed)
  two = one.doubled(edit rng)
  added = two.run(1)
  expect 0.5 <= added.number("gap") < 1.0
  expect added.category("alloy") == "brass" and added.whole_number("layers") == 1
  expect two.spacing() is not none and two.correlation() is none
}

test "rounding doesn't take a perfect correlation past 1" {
  count = each(3..40)
  diagonal = List.filled_by(count, index => (F64(index) + 0.5) / F64(count)).map(x => (x, x))
  expect plan_of(diagonal).correlation() is some(correlation) and 0.999_999 < correlation <= 1.0
}

// Any floats at all, including the widest ranges and ones that have only a few floats in them.
test "any bounds are refused or give a sound plan" (
  low: F64,
  high: F64,
  width: u8,
  count: RunCount,
) {
  set_time_limit(120s)
  var near = low
  for _ in 0..width { near = near.nextafter(F64.infinity()) }
  top = each(high, near)
  odd = each(Parameter.numeric("odd", low, top), Parameter.logarithmic("odd", low, top))

  var rng = random.new(1)
  plan = plan_for([odd] + cube(1), count, tries: 3).doubled(edit rng, tries: 3) catch problem {
    expect problem is :bad_bounds("odd") | :not_positive("odd") | :too_narrow("odd", _)
    return
  }

  edges = edges_of(plan, "odd")
  numbers = numbers_in(plan, "odd").sorted()
  expect edges[0] == low and edges[2 * count] == top
  for slice, number in numbers { expect edges[slice] <= number < edges[slice + 1] }
  expect plan.spacing() is some(spacing) and 0.0 <= spacing <= 2.0.sqrt()
  expect count == 1 or (plan.correlation() is some(correlation) and 0.0 <= correlation <= 1.0)
  expect json.decode<List<Run>>(json.encode(plan.runs())) == plan.runs()
}

test "the widest ranges aren't refused" {
  widest = [
    Parameter.numeric("x", -F64.max_value(), F64.max_value()),
    Parameter.logarithmic("y", 5e-324, F64.max_value()),
  ]

  var rng = random.new(each(1..=20))
  plan = plan_for(widest, 10).doubled(edit rng, tries: 30)
  expect plan.spacing() is some(spacing) and spacing > 0.05
  expect plan.correlation() is some(correlation) and correlation < 0.6
}
