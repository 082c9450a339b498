// Doubling a plan that has no numeric or logarithmic parameter, as a caller sees it.

import json
import random
import ./helpers { plan_for, reloaded }
import ./hypercube { Parameter, Plan, Run, Value }
import ./model
import ./test/samples { categories, switches }

fn trial_count(runs: [Run]) -> Int { Set.of(runs.map(run => json.encode(run))).size }

// How many of a doubled plan's new runs are the same as an earlier run, old or new.
fn repeats_in(doubled: Plan) -> Int {
  (runs, half) = (doubled.runs(), doubled.run_count / 2)
  trial_count(runs[..half]) + half - trial_count(runs)
}

fn made_and_doubled(parameters: [Parameter], run_count: Int, seed: Int, tries: Size) -> Plan {
  var rng = random.new(seed)
  Plan.new(parameters, run_count, edit rng, tries).doubled(edit rng, tries)
}

// test/seeds.stet has these two for a hundred seeds, with the default tries.
test "seven runs of three categories and five layers double to 14 trials" {
  parameters = [categories("alloy", 3), Parameter.whole("layers", 1, 5)]
  expect trial_count(made_and_doubled(parameters, 7, seed: each(0..10), tries: 2000).runs()) == 14
}

test "32 runs of six switches double to all 64 trials" {
  expect trial_count(made_and_doubled(switches(6), 32, seed: each(0..5), tries: 2000).runs()) == 64
}

test "a plan that has used every trial still doubles" {
  plan = made_and_doubled(switches(2), 4, seed: each(0..5), tries: each(0, 2000))
  expect plan.run_count == 8 and trial_count(plan.runs()) == 4
}

test "doubling with the seed that made the plan doesn't copy it" {
  parameters = List.filled_by(4, index => Parameter.whole("x{index}", 1, 10))
  for seed in 0..100 {
    var same = random.new(seed)
    plan = reloaded(parameters, plan_for(parameters, 40, seed, tries: 0))
    expect repeats_in(plan.doubled(edit same, tries: 0)) == 0
  }
}

fn switched(a: Str, b: Str) -> Run {
  Run { values: Map.of_pairs([("a", Value.category(a)), ("b", Value.category(b))]) }
}

test "two switches that were set alike double to the two unused trials, with no swaps" {
  parameters = ["a", "b"].map(name => Parameter.categorical(name, ["on", "off"]))
  plan = Plan.from_runs(parameters, [switched("on", "on"), switched("off", "off")])
  expect plan.spacing() == 2.0.sqrt()

  var rng = random.new(each(0..100))
  doubled = plan.doubled(edit rng, tries: 0)
  added = doubled.runs()[2..]
  expect added.size == 2 and added.has(switched("on", "off")) and added.has(switched("off", "on"))
  expect doubled.spacing() == 1.0
}

// How often each alloy that's in use is used, from least to most.
fn alloy_counts(plan: Plan) -> List<Int> {
  var counts = Map<Text, Int>()
  for run in plan.runs() { counts.increment(run.category("alloy")) }
  counts.values().sorted()
}

test "five categories are only repeated once doubling has used them all" {
  set_time_limit(120s)
  var rng = random.new(each(0..100))
  four = Plan.new([categories("alloy", 5)], 2, edit rng).doubled(edit rng)
  expect alloy_counts(four) == [1, 1, 1, 1] and four.spacing() == 1.0

  eight = four.doubled(edit rng)
  expect alloy_counts(eight) == [1, 1, 2, 2, 2] and eight.spacing() == 0.0
}

type ValueCount = Int where 2 <= it <= 5

// One side of a grid. The model's kinds won't do, since they have fixed values and most have too
// many.
type Side = categorical(ValueCount) | whole(ValueCount) | stepped(ValueCount) | listed(ValueCount)

fn Side.named(self, name: Str) -> Parameter {
  match self {
    :categorical(count) => categories(name, count)
    :whole(count) => Parameter.whole(name, 1, count)
    :stepped(count) => Parameter.stepped(name, 0.0, 0.5 * F64(count - 1), 0.5)
    :listed(count) => Parameter.listed(name, List.filled_by(count, index => F64(index * index)))
  }
}

fn values_of(parameter: Parameter) -> List<Value> {
  if parameter.domain is :categorical(names) { return names.map(name => Value.category(name)) }
  (model.numbers_of(parameter) else panic("it has levels")).map(number => Value.number(number))
}

fn all_trials(parameters: [Parameter]) -> List<Run> {
  var trials: List<Run> = [Run { values: Map() }]
  for parameter in parameters {
    trials = trials.flat_map(trial => values_of(parameter).map(value => {
      var longer = copy trial
      longer.values[parameter.name] = value
      longer
    }))
  }

  trials
}

// Tries every way of making the runs up to `total` from the unused trials, to find one that covers
// the parameters.
fn can_finish(parameters: [Parameter], runs: [Run], unused: [Run], total: Int) -> Bool {
  if runs.size == total { return model.covers(parameters, runs) }
  if runs.size + unused.size < total { return false }

  next = unused[0]
  has_room = parameters.all(parameter => {
    uses = runs.count(run => run.values[parameter.name] == next.values[parameter.name])
    uses < total.ceil_div(values_of(parameter).size)
  })

  (has_room and can_finish(parameters, runs + [next], unused[1..], total))
    or can_finish(parameters, runs, unused[1..], total)
}

test "a small plan's doubling only has a repeat if every doubling would" (
  first: Side,
  others: [Side; 3],
  seed: Int,
) {
  set_time_limit(120s)
  var parameters: List<Parameter> = [first.named("first")]
  for index, side in others {
    parameter = side.named("other {index}")
    if all_trials(parameters).size * values_of(parameter).size <= 27 { parameters.push(parameter) }
  }

  // Repeats are hardest to avoid when the runs would use nearly every trial.
  trials = all_trials(parameters)
  count = max(1, trials.size / 2 - each(0, 1, 2))
  plan = made_and_doubled(parameters, count, seed, tries: each(0, 20))
  expect model.covers(parameters, plan.runs())
  if repeats_in(plan) > 0 {
    earlier = plan.runs()[..count]
    unused = trials.filter(trial => not earlier.has(trial))
    expect not can_finish(parameters, earlier, unused, 2 * count)
  }
}

// The runs are the black squares of a checkerboard.
fn half_of_a_grid(parameters: [Parameter]) -> Plan {
  runs = all_trials(parameters).filter(trial => {
    parameters.sum(p => values_of(p).find(trial.values[p.name]) else panic("it's declared")) % 2
      == 0
  })

  Plan.from_runs(parameters, runs)
}

test "half of a larger grid doubles to the whole of it" {
  tens = List.filled_by(3, index => Parameter.whole("x{index}", 1, 10))
  parameters = each(switches(9), tens, [categories("a", 30), categories("b", 20)])
  var rng = random.new(each(1, 2))
  expect repeats_in(half_of_a_grid(parameters).doubled(edit rng, tries: each(0, 20))) == 0
}
