// Stepped, whole and listed parameters, as a caller sees them.

import json
import random
import ./hypercube { Parameter, Plan, Run }

fn plan_for(parameters: [Parameter], run_count: Int, seed: Int = 1, tries: Size = 30) -> Plan {
  var rng = random.new(seed)
  Plan.new(parameters, run_count, edit rng, tries)
}

fn rebuilt(parameter: Parameter, numbers: [F64]) -> Plan {
  runs = numbers.map(x => Run { values: Map.of_pairs([(parameter.name, Value.number(x))]) })
  Plan.from_runs([parameter], runs)
}

fn reloaded(parameters: [Parameter], plan: Plan) -> Plan {
  Plan.from_runs(parameters, json.decode<List<Run>>(json.encode(plan.runs())))
}

fn numbers_in(plan: Plan, name: Str) -> List<F64> { plan.runs().map(run => run.number(name)) }

fn mesh() -> Parameter { Parameter.listed("mesh", [16.0, 32.0, 64.0, 128.0]) }

test "any list gives its own numbers back exactly, even once it's saved" (numbers: List<F64>) {
  var rising = numbers.filter(number => number.is_finite()).sorted()
  rising.dedup()
  if rising.size < 2 { return }

  parameters = [Parameter.listed("x", rising)]
  plan = reloaded(parameters, plan_for(parameters, rising.size))
  expect numbers_in(plan, "x").sorted().map(x => x.bits()) == rising.map(x => x.bits())
}

test "a saved value has to be exactly one that's listed" {
  _ = rebuilt(mesh(), [32.0, 64.0])
  number = each(8.0, 48.0, 64.0.nextafter(0.0), 64.0.nextafter(99.0), 256.0, F64.nan())
  expect rebuilt(mesh(), [32.0, number]) fails :levels_not_covered("mesh")

  named = Run { values: Map.of_pairs([("mesh", Value.category("32"))]) }
  expect Plan.from_runs([mesh()], [named]) fails :levels_not_covered("mesh")
}

test "a list's zero keeps its sign" {
  zero = each(0.0, -0.0)
  parameter = Parameter.listed("x", [zero, 1.0])
  plan = reloaded([parameter], plan_for([parameter], 2))
  expect numbers_in(plan, "x").sorted()[0].bits() == zero.bits()
  expect rebuilt(parameter, [-zero, 1.0]) fails :levels_not_covered("x")
}

test "a spacing of 0 shows that a trial is repeated" {
  expect plan_for([mesh()], 4).spacing() is some(spacing) and spacing > 0.33
  expect plan_for([mesh()], 5).spacing() == 0.0
}
