// Where a numeric or logarithmic parameter's slices begin and end, as a caller sees it.

import random
import ./hypercube { Parameter, Plan, Run, Value }

fn plan_for(parameter: Parameter, run_count: Int, seed: Int = 1) -> Plan {
  var rng = random.new(seed)
  Plan.new([parameter], run_count, edit rng, tries: 0)
}

fn rebuilt(parameter: Parameter, numbers: [F64]) -> Plan {
  runs = numbers.map(x => Run { values: Map.of_pairs([(parameter.name, Value.number(x))]) })
  Plan.from_runs([parameter], runs)
}

fn numbers_in(plan: Plan, name: Str) -> List<F64> { plan.runs().map(run => run.number(name)) }

fn edges_of(plan: Plan, name: Str) -> List<F64> {
  plan.slice_edges(name) else panic("it's a range")
}

fn typed(units: Int, exponent: Int) -> F64 {
  "{units}e{exponent}".to_float() else panic("it's a number")
}

fn gap() -> Parameter { Parameter.numeric("gap", 0.1, 0.5) }

fn rate() -> Parameter { Parameter.logarithmic("rate", 1.0, 100_000.0) }

test "saved runs may be on the edges that are worked out by hand" {
  expect edges_of(rebuilt(gap(), [0.1, 0.2, 0.3, 0.4]), "gap") == [0.1, 0.2, 0.3, 0.4, 0.5]
}

test "rounding goes by those edges" {
  expect numbers_in(rebuilt(gap(), [0.15, 0.299, 0.35, 0.45]).rounded(2), "gap")
    == [0.15, 0.29, 0.35, 0.45]
  expect numbers_in(rebuilt(gap(), [0.11, 0.21, 0.31, 0.41]).rounded(1), "gap")
    == [0.1, 0.2, 0.3, 0.4]
}

test "forty gaps round to each of the hundredths, in a new plan or a doubled one" {
  for seed in 0..100 {
    var rng = random.new(seed)
    doubled = Plan.new([gap()], 20, edit rng, tries: 10).doubled(edit rng, tries: 10)
    for plan in [plan_for(gap(), 40, seed), doubled] {
      expect numbers_in(plan.rounded(2), "gap").sorted()
        == List.filled_by(40, k => typed(10 + k, -2))
    }
  }
}

test "an edge at zero is 0, and not -0" {
  edges = edges_of(plan_for(Parameter.numeric("x", -0.1, 0.2), 3), "x")
  expect edges.map(edge => "{edge}") == ["-0.1", "0", "0.1", "0.2"] and edges[1].bits() == 0
}

test "five slices from 1 to 100,000 start at the powers of ten" {
  powers: List<F64> = [1.0, 10.0, 100.0, 1000.0, 10_000.0]
  expect edges_of(rebuilt(rate(), powers), "rate") == powers + [100_000.0]
  expect numbers_in(rebuilt(rate(), [2.0, 10.4, 104.0, 3000.0, 10_400.0]).rounded(1), "rate")
    == [2.0, 10.0, 100.0, 3000.0, 10_000.0]
}
