// Ways to make and read a plan, which the tests share. Their parameters are in test/samples.stet.

import json
import random { Rng }
import ./column { Column }
import ./hypercube { Parameter, Plan, Run, Value }

// A few tries are enough to make some swaps, and keep a test quick.
pub fn plan_for(parameters: [Parameter], run_count: Int, seed: Int = 1, tries: Size = 30) -> Plan {
  var rng = random.new(seed)
  Plan.new(parameters, run_count, edit rng, tries)
}

// Loads saved runs that have these numbers for their one parameter.
pub fn rebuilt(parameter: Parameter, numbers: [F64]) -> Plan {
  runs = numbers.map(x => Run { values: Map.of_pairs([(parameter.name, Value.number(x))]) })
  Plan.from_runs([parameter], runs)
}

// Saves a plan's runs as JSON, and loads them again.
pub fn reloaded(parameters: [Parameter], plan: Plan) -> Plan {
  Plan.from_runs(parameters, json.decode<List<Run>>(json.encode(plan.runs())))
}

pub fn numbers_in(plan: Plan, name: Str) -> List<F64> { plan.runs().map(run => run.number(name)) }

pub fn edges_of(plan: Plan, name: Str) -> List<F64> {
  plan.slice_edges(name) else panic("it's a range")
}

// The float that typing units × 10^exponent gives.
pub fn typed(units: Int, exponent: Int) -> F64 {
  "{units}e{exponent}".to_float() else panic("it's a number")
}

// Four columns as they are before any swap, for the tests of the search's parts.
pub fn drawn_columns(run_count: Size, edit rng: Rng) -> List<Column> {
  [
    Column.draw(Parameter.numeric("x", 0.0, 1.0), run_count, edit rng),
    Column.draw(Parameter.logarithmic("y", 1.0, 50.0), run_count, edit rng),
    Column.draw(Parameter.numeric("z", -5.0, 5.0), run_count, edit rng),
    Column.draw(Parameter.categorical("w", ["on", "off"]), run_count, edit rng),
  ]
}
