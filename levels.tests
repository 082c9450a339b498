// Stepped, whole and listed parameters, as a caller sees them.

import json
import random
import ./helpers { numbers_in, plan_for, rebuilt, reloaded, typed }
import ./hypercube { Parameter, Plan, Run }
import ./model

fn mesh() -> Parameter { Parameter.listed("mesh", [16.0, 32.0, 64.0, 128.0]) }

test "any list gives its own numbers back exactly, even once it's saved" (numbers: List<F64>) {
  var rising = numbers.filter(number => number.is_finite()).sorted()
  rising.dedup()
  if rising.size < 2 { return }

  parameters = [Parameter.listed("x", rising)]
  plan = reloaded(parameters, plan_for(parameters, rising.size))
  expect numbers_in(plan, "x").sorted().map(x => x.bits()) == rising.map(x => x.bits())
}

test "a saved value has to be exactly one that's listed" {
  _ = rebuilt(mesh(), [32.0, 64.0])
  number = each(8.0, 48.0, 64.0.nextafter(0.0), 64.0.nextafter(99.0), 256.0, F64.nan())
  expect rebuilt(mesh(), [32.0, number]) fails :levels_not_covered("mesh")

  named = Run { values: Map.of_pairs([("mesh", Value.category("32"))]) }
  expect Plan.from_runs([mesh()], [named]) fails :levels_not_covered("mesh")
}

test "a list's zero keeps its sign" {
  zero = each(0.0, -0.0)
  parameter = Parameter.listed("x", [zero, 1.0])
  plan = reloaded([parameter], plan_for([parameter], 2))
  expect numbers_in(plan, "x").sorted()[0].bits() == zero.bits()
  expect rebuilt(parameter, [-zero, 1.0]) fails :levels_not_covered("x")
}

test "a spacing of 0 shows that a trial is repeated" {
  expect plan_for([mesh()], 4).spacing() is some(spacing) and spacing > 0.33
  expect plan_for([mesh()], 5).spacing() == 0.0
}

type Places = Int where 0 <= it <= 15
type Digits = Int where 1 <= it <= 15
type StepCount = Int where 1 <= it <= 9

test "each step is the number that typing it gives" (
  seed: Int,
  places: Places,
  digits: Digits,
  count: StepCount,
) {
  var rng = random.new(seed)
  largest = 10.pow(digits) - 1
  step = 1 + rng.below(min(largest, 2 * largest / count))
  low = each(-largest, largest - count * step, rng.below(2 * largest - count * step + 1) - largest)
  declared = List.filled_by(count + 1, k => typed(low + k * step, -places))
  parameter = Parameter.stepped("x", declared[0], declared[count], typed(step, -places))
  plan = reloaded([parameter], plan_for([parameter], count + 1))
  expect numbers_in(plan, "x").sorted().map(x => x.bits()) == declared.map(x => x.bits())

  beside = declared[rng.below(count + 1)].nextafter(each(-1e16, 1e16))
  expect rebuilt(parameter, [beside]) fails :levels_not_covered("x")
}

test "a dial from -0.3 to 0.3 has no stray digits" {
  dial = Parameter.stepped("dial", -0.3, 0.3, 0.1)
  plan = plan_for([dial], 7)
  printed = numbers_in(plan, "dial").sorted().map(number => "{number}")
  expect printed == ["-0.3", "-0.2", "-0.1", "0", "0.1", "0.2", "0.3"]
  expect reloaded([dial], plan).runs() == plan.runs()

  stray = json.encode(plan.runs()).replace(":0.1}", ":0.10000000000000003}")
  expect Plan.from_runs([dial], json.decode<List<Run>>(stray)) fails :levels_not_covered("dial")
  expect rebuilt(dial, [0.1]).run(0).whole_number("dial") fails :not_whole("dial")
}

test "a step that lands on zero is never -0" {
  (low, high) = each((-0.5, 0.5), (-0.0, 1.0), (-1.0, -0.0))
  dial = Parameter.stepped("dial", low, high, 0.5)
  expect numbers_in(plan_for([dial], 3), "dial").count(number => number.bits() == 0) == 1
  expect rebuilt(dial, [-0.0]) fails :levels_not_covered("dial")
}

test "any three floats are refused or give a sound plan" (low: F64, high: F64, step: F64) {
  parameters = [Parameter.stepped("x", low, high, each(step, high - low))]
  plan = plan_for(parameters, 5) catch problem {
    expect problem is :bad_bounds(_)
      | :bad_step(_)
      | :too_many_places(_)
      | :too_many_digits(_)
      | :uneven_steps(_)
      | :too_many_steps(_)
    return
  }

  expect numbers_in(reloaded(parameters, plan), "x").all(number => low <= number <= high)
}

fn wholes_in(runs: [Run], name: Str) -> List<Int> { runs.map(run => run.whole_number(name)) }

fn one_to(high: Int) -> Parameter { Parameter.whole("x", 1, high) }

fn has_one_from_each(numbers: [Int], groups: [List<Int>]) -> Bool {
  numbers.size == groups.size and groups.all(group => numbers.count(x => group.has(x)) == 1)
}

test "four runs from 1 to 10 take one from each group, and any of the ten can come up" {
  var seen = Set<Int>()
  for seed in 0..50 {
    numbers = wholes_in(plan_for([one_to(10)], 4, seed).runs(), "x")
    expect has_one_from_each(numbers, [[1, 2, 3], [4, 5], [6, 7, 8], [9, 10]])
    seen.extend(numbers)
  }

  expect seen.size == 10
}

test "doubling fills the empty halves, and goes on once the runs outnumber the values" (seed: Int) {
  var rng = random.new(seed)
  eight = rebuilt(one_to(10), [2.0, 4.0, 8.0, 9.0]).doubled(edit rng, tries: 30)
  first = wholes_in(eight.runs(), "x")
  expect first[..4] == [2, 4, 8, 9] and has_one_from_each(first[4..], [[3], [5], [10], [6, 7]])

  all = wholes_in(eight.doubled(edit rng, tries: 30).runs(), "x")
  expect all.size == 16 and all[..8] == first and Set.of(all).size == 10
  twice = Set.of(all).keys().filter(number => all.count(x => x == number) == 2)
  expect has_one_from_each(twice, [[1, 2], [3, 4], [5], [6, 7], [8, 9], [10]])
}

test "saved whole numbers have to be the parameter's own, and spread out" {
  four = each([1.0, 3.0, 6.0, 9.0], [2.0, 4.5, 8.0, 9.0], [2.0, 4.0, 8.0, 11.0])
  expect rebuilt(one_to(10), four) fails :levels_not_covered("x")

  _ = rebuilt(one_to(4), [1.0, 1.0, 2.0, 3.0, 4.0, 4.0])
  six = each([1.0, 1.0, 2.0, 2.0, 3.0, 4.0], [1.0, 1.0, 1.0, 2.0, 3.0, 4.0])
  expect rebuilt(one_to(4), six) fails :levels_not_covered("x")
}

test "the largest whole numbers are never too narrow" {
  var rng = random.new(1)
  parameter = Parameter.whole("x", 999_999_999_999_998, 999_999_999_999_999)
  numbers = wholes_in(plan_for([parameter], 5).doubled(edit rng, tries: 30).runs(), "x")
  expect numbers.sorted() == [999_999_999_999_998; 5][..] + [999_999_999_999_999; 5]
}

test "a mesh and layers are scored as if evenly spaced, and have no slices" {
  runs = [(16.0, 1.0), (32.0, 3.0), (64.0, 2.0), (128.0, 4.0)].map(((size, layers)) => Run {
    values: Map.of_pairs([("mesh", Value.number(size)), ("layers", Value.number(layers))]),
  })

  plan = Plan.from_runs([mesh(), Parameter.whole("layers", 1, 4)], runs)
  expect plan.spacing() is some(spacing) and spacing.is_near(2.0.sqrt() / 3.0, 1e-15)
  expect plan.correlation() is some(correlation) and correlation.is_near(0.8, 1e-15)
  expect plan.run(2).whole_number("mesh") == 64
  expect plan.slice_edges("mesh") is none and plan.slice_edges("layers") is none
}

test "a plan that mixes the kinds can be saved, loaded and doubled" {
  parameters = [
    Parameter.stepped("temperature", 600.0, 900.0, 0.5),
    Parameter.whole("layers", 2, 6),
    Parameter.whole("grains", 0, 1_000_000_000),
    Parameter.logarithmic("cooling rate", 0.01, 100.0),
    Parameter.categorical("alloy", ["steel", "brass", "bronze"]),
  ]

  var rng = random.new(1)
  forty = plan_for(parameters, 40, tries: 500)
  eighty = reloaded(parameters, forty).doubled(edit rng, tries: 500)
  expect eighty.runs()[..40] == forty.runs()

  (plan, count) = each((forty, 40), (eighty, 80))
  expect Set.of(numbers_in(plan, "temperature").map(x => x.bits())).size == count
  layers = wholes_in(plan.runs(), "layers")
  for number in 2..=6 { expect layers.count(x => x == number) == count / 5 }
  expect model.is_spread(1_000_000_001, wholes_in(plan.runs(), "grains"))
}

// Users keep these files between versions of the package.
test "these kinds are saved as plain numbers" {
  saved = `[{"values":{"x":{"number":3},"dial":{"number":0.3},"mesh":{"number":64}}}]`
  parameters = [one_to(4), Parameter.stepped("dial", 0.0, 1.0, 0.1), mesh()]
  expect json.encode(Plan.from_runs(parameters, json.decode<List<Run>>(saved)).runs()) == saved
}
