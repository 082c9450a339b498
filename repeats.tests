// Doubling a plan that has no numeric or logarithmic parameter, as a caller sees it.

import json
import random
import ./hypercube { Parameter, Plan, Run }

fn categories(name: Str, count: Size) -> Parameter {
  Parameter.categorical(name, List.filled_by(count, index => "c{index}"))
}

fn switches(count: Size) -> List<Parameter> {
  List.filled_by(count, index => categories("switch {index}", 2))
}

fn trial_count(runs: [Run]) -> Int { Set.of(runs.map(run => json.encode(run))).size }

// How many of a doubled plan's new runs are the same as an earlier run, old or new.
fn repeats_in(doubled: Plan) -> Int {
  (runs, half) = (doubled.runs(), doubled.run_count / 2)
  trial_count(runs[..half]) + half - trial_count(runs)
}

fn made_and_doubled(parameters: [Parameter], run_count: Int, seed: Int, tries: Size) -> Plan {
  var rng = random.new(seed)
  Plan.new(parameters, run_count, edit rng, tries).doubled(edit rng, tries)
}

// test/seeds.stet has these two for a hundred seeds, with the default tries.
test "seven runs of three categories and five layers double to 14 trials" {
  parameters = [categories("alloy", 3), Parameter.whole("layers", 1, 5)]
  expect trial_count(made_and_doubled(parameters, 7, seed: each(0..10), tries: 2000).runs()) == 14
}

test "32 runs of six switches double to all 64 trials" {
  expect trial_count(made_and_doubled(switches(6), 32, seed: each(0..5), tries: 2000).runs()) == 64
}

test "a plan that has used every trial still doubles" {
  plan = made_and_doubled(switches(2), 4, seed: each(0..5), tries: each(0, 2000))
  expect plan.run_count == 8 and trial_count(plan.runs()) == 4
}

test "doubling with the seed that made the plan doesn't copy it" {
  parameters = List.filled_by(4, index => Parameter.whole("x{index}", 1, 10))
  for seed in 0..100 {
    var rng = random.new(seed), same = random.new(seed)
    saved = json.encode(Plan.new(parameters, 40, edit rng, tries: 0).runs())
    plan = Plan.from_runs(parameters, json.decode<List<Run>>(saved))
    expect repeats_in(plan.doubled(edit same, tries: 0)) == 0
  }
}
