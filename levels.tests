// Stepped, whole and listed parameters, as a caller sees them.

import json
import random
import ./hypercube { Parameter, Plan, Run }

fn plan_for(parameters: [Parameter], run_count: Int, seed: Int = 1, tries: Size = 30) -> Plan {
  var rng = random.new(seed)
  Plan.new(parameters, run_count, edit rng, tries)
}

fn rebuilt(parameter: Parameter, numbers: [F64]) -> Plan {
  runs = numbers.map(x => Run { values: Map.of_pairs([(parameter.name, Value.number(x))]) })
  Plan.from_runs([parameter], runs)
}

fn reloaded(parameters: [Parameter], plan: Plan) -> Plan {
  Plan.from_runs(parameters, json.decode<List<Run>>(json.encode(plan.runs())))
}

fn numbers_in(plan: Plan, name: Str) -> List<F64> { plan.runs().map(run => run.number(name)) }

fn mesh() -> Parameter { Parameter.listed("mesh", [16.0, 32.0, 64.0, 128.0]) }

test "any list gives its own numbers back exactly, even once it's saved" (numbers: List<F64>) {
  var rising = numbers.filter(number => number.is_finite()).sorted()
  rising.dedup()
  if rising.size < 2 { return }

  parameters = [Parameter.listed("x", rising)]
  plan = reloaded(parameters, plan_for(parameters, rising.size))
  expect numbers_in(plan, "x").sorted().map(x => x.bits()) == rising.map(x => x.bits())
}

test "a saved value has to be exactly one that's listed" {
  _ = rebuilt(mesh(), [32.0, 64.0])
  number = each(8.0, 48.0, 64.0.nextafter(0.0), 64.0.nextafter(99.0), 256.0, F64.nan())
  expect rebuilt(mesh(), [32.0, number]) fails :levels_not_covered("mesh")

  named = Run { values: Map.of_pairs([("mesh", Value.category("32"))]) }
  expect Plan.from_runs([mesh()], [named]) fails :levels_not_covered("mesh")
}

test "a list's zero keeps its sign" {
  zero = each(0.0, -0.0)
  parameter = Parameter.listed("x", [zero, 1.0])
  plan = reloaded([parameter], plan_for([parameter], 2))
  expect numbers_in(plan, "x").sorted()[0].bits() == zero.bits()
  expect rebuilt(parameter, [-zero, 1.0]) fails :levels_not_covered("x")
}

test "a spacing of 0 shows that a trial is repeated" {
  expect plan_for([mesh()], 4).spacing() is some(spacing) and spacing > 0.33
  expect plan_for([mesh()], 5).spacing() == 0.0
}

fn typed(units: Int, places: Int) -> F64 {
  "{units}e-{places}".to_float() else panic("it's a number")
}

type Places = Int where 0 <= it <= 15
type Digits = Int where 1 <= it <= 15
type StepCount = Int where 1 <= it <= 9

test "each step is the number that typing it gives" (
  seed: Int,
  places: Places,
  digits: Digits,
  count: StepCount,
) {
  var rng = random.new(seed)
  largest = 10.pow(digits) - 1
  step = 1 + rng.below(min(largest, 2 * largest / count))
  low = each(-largest, largest - count * step, rng.below(2 * largest - count * step + 1) - largest)
  declared = List.filled_by(count + 1, k => typed(low + k * step, places))
  parameter = Parameter.stepped("x", declared[0], declared[count], typed(step, places))
  plan = reloaded([parameter], plan_for([parameter], count + 1))
  expect numbers_in(plan, "x").sorted().map(x => x.bits()) == declared.map(x => x.bits())

  beside = declared[rng.below(count + 1)].nextafter(each(-1e16, 1e16))
  expect rebuilt(parameter, [beside]) fails :levels_not_covered("x")
}

test "a dial from -0.3 to 0.3 has no stray digits" {
  dial = Parameter.stepped("dial", -0.3, 0.3, 0.1)
  plan = plan_for([dial], 7)
  printed = numbers_in(plan, "dial").sorted().map(number => "{number}")
  expect printed == ["-0.3", "-0.2", "-0.1", "0", "0.1", "0.2", "0.3"]
  expect reloaded([dial], plan).runs() == plan.runs()

  stray = json.encode(plan.runs()).replace(":0.1}", ":0.10000000000000003}")
  expect Plan.from_runs([dial], json.decode<List<Run>>(stray)) fails :levels_not_covered("dial")
  expect rebuilt(dial, [0.1]).run(0).whole_number("dial") fails :not_whole("dial")
}

test "a step that lands on zero is never -0" {
  (low, high) = each((-0.5, 0.5), (-0.0, 1.0), (-1.0, -0.0))
  dial = Parameter.stepped("dial", low, high, 0.5)
  expect numbers_in(plan_for([dial], 3), "dial").count(number => number.bits() == 0) == 1
  expect rebuilt(dial, [-0.0]) fails :levels_not_covered("dial")
}

test "any three floats are refused or give a sound plan" (low: F64, high: F64, step: F64) {
  parameters = [Parameter.stepped("x", low, high, each(step, high - low))]
  plan = plan_for(parameters, 5) catch problem {
    expect problem is :bad_bounds(_)
      | :bad_step(_)
      | :too_many_places(_)
      | :too_many_digits(_)
      | :uneven_steps(_)
      | :too_many_steps(_)
    return
  }

  expect numbers_in(reloaded(parameters, plan), "x").all(number => low <= number <= high)
}
