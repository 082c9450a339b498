// Makes, doubles, rebuilds and scores plans that are far larger than the usual forty runs.
import hypercube { Parameter, Plan }
import random

fn mixed_parameters(count: Size) -> List<Parameter> {
  List.filled_by(count, index => match index % 5 {
    3 => Parameter.logarithmic("p{index}", 1e-6, 1e3)
    4 => Parameter.categorical("p{index}", ["a", "b", "c"])
    else => Parameter.numeric("p{index}", -1.0, 1.0)
  })
}

// Rebuilding the doubled plan checks that it covers every parameter.
fn make_and_double(run_count: Size, parameter_count: Size, tries: Size) -> Plan {
  start = Clock.monotonic()
  parameters = mixed_parameters(parameter_count)
  var rng = random.new(1)
  plan = Plan.new(parameters, run_count, edit rng, tries)
  runs = plan.doubled(edit rng, tries).runs()
  if runs[..run_count] != plan.runs() { panic("doubling moved a run") }

  rebuilt = Plan.from_runs(parameters, runs)
  Console.print("{run_count} runs of {parameter_count} parameters: {Clock.monotonic() - start}")
  rebuilt
}

fn main() {
  swapped = make_and_double(1000, 10, tries: 2000).spacing() else panic("there are pairs")
  drawn = make_and_double(1000, 10, tries: 0).spacing() else panic("there are pairs")
  if swapped < 1.5 * drawn {
    panic("swaps took the spacing from {drawn} only to {swapped}")
  }

  correlation = make_and_double(100_000, 5, tries: 0).correlation() else panic("there are numbers")
  if correlation > 0.02 {
    panic("so many random runs have a correlation of {correlation}")
  }

  // So many parameters give very large distances.
  _ = make_and_double(4, 40_000, tries: 10).spacing()
}
