// Plans forty runs of a heat-treatment simulation, saves them, and later plans forty more.
import hypercube { Parameter, Plan, Run }
import json
import random

// Rounding by hand, as the numbers are printed, could move a run into the next slice. So the plans
// are rounded to this many digits, and printed in full.
const digits = 3

fn print_runs(plan: Plan, from: Size) {
  Console.print("run  temperature  cooling rate  alloy")
  for index in from..plan.run_count {
    run = plan.run(index)
    temperature = "{run.number("temperature")}".pad_start(11)
    rate = "{run.number("cooling rate")}".pad_start(12)
    Console.print("{"{index}".pad_start(3)}  {temperature}  {rate}  {run.category("alloy")}")
  }
}

fn print_scores(title: Str, plan: Plan) {
  Console.print("{title}: spacing {shown(plan.spacing())}, correlation {shown(plan.correlation())}")
}

fn shown(score: F64?) -> Text { score?.to_fixed(3) else "none" }

fn main() {
  parameters = [
    Parameter.numeric("temperature", 600.0, 900.0),
    Parameter.logarithmic("cooling rate", 0.01, 100.0),
    Parameter.categorical("alloy", ["steel", "brass", "bronze"]),
  ]

  var rng = random.new(2027)
  plan = Plan.new(parameters, 40, edit rng).rounded(digits)
  print_runs(plan, 0)
  print_scores("40 runs", plan)
  print_scores(
    "40 runs with no swaps",
    Plan.new(parameters, 40, edit rng, tries: 0).rounded(digits),
  )

  // A real program would write this to a file, and read it once the forty trials were done.
  saved = json.encode(plan.runs())

  loaded = Plan.from_runs(parameters, json.decode<List<Run>>(saved))
  bigger = loaded.doubled(edit rng).rounded(digits)
  Console.print("")
  print_runs(bigger, plan.run_count)
  print_scores("80 runs", bigger)
}
