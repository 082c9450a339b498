// Makes, doubles, rebuilds, rounds and scores plans that are far larger than the usual forty runs.
import hypercube { Parameter, Plan }
import json
import random

fn mixed_parameters(count: Size) -> List<Parameter> {
  List.filled_by(count, index => match index % 5 {
    3 => Parameter.logarithmic("p{index}", 1e-6, 1e3)
    4 => Parameter.categorical("p{index}", ["a", "b", "c"])
    else => Parameter.numeric("p{index}", -1.0, 1.0)
  })
}

// Two of these have a billion steps, and one has a million numbers in its list.
fn discrete_parameters() -> List<Parameter> {
  [
    Parameter.whole("layers", 2, 6),
    Parameter.whole("grains", 999_998_999_999_999, 999_999_999_999_999),
    Parameter.stepped("dial", -0.000_000_5, 0.000_000_5, 1e-15),
    Parameter.stepped("temperature", 0.0, 15_000.0, 0.1),
    Parameter.listed("mesh", List.filled_by(1_000_000, index => F64(index).sqrt())),
  ]
}

// Rebuilding the doubled plan checks that it covers every parameter.
fn make_and_double(run_count: Size, parameters: [Parameter], tries: Size) -> Plan {
  start = Clock.monotonic()
  var rng = random.new(1)
  plan = Plan.new(parameters, run_count, edit rng, tries)
  runs = plan.doubled(edit rng, tries).runs()
  if runs[..run_count] != plan.runs() { panic("doubling moved a run") }

  rebuilt = Plan.from_runs(parameters, runs)
  Console.print("{run_count} runs of {parameters.size} parameters: {Clock.monotonic() - start}")
  rebuilt
}

fn main() {
  ten = mixed_parameters(10)
  swapped = make_and_double(1000, ten, tries: 2000).spacing() else panic("there are pairs")
  drawn = make_and_double(1000, ten, tries: 0).spacing() else panic("there are pairs")
  if swapped < 1.5 * drawn {
    panic("swaps took the spacing from {drawn} only to {swapped}")
  }

  for five in [mixed_parameters(5), discrete_parameters()] {
    plan = make_and_double(100_000, five, tries: 0)
    correlation = plan.correlation() else panic("there are numbers")
    if correlation > 0.02 {
      panic("so many random runs have a correlation of {correlation}")
    }
  }

  // Six digits leave a narrow slice only a few numbers, so many values can't take the nearer one.
  mixed = mixed_parameters(5)
  rounded = make_and_double(50_000, mixed, tries: 0).rounded(6)
  if Plan.from_runs(mixed, rounded.runs()).rounded(6).runs() != rounded.runs() {
    panic("rounding again moved a run")
  }

  // The first grid has just room for the runs, and the second has far too little.
  for size in [10, 2] {
    grid = List.filled_by(5, index => Parameter.whole("p{index}", 1, size))
    trials = make_and_double(50_000, grid, tries: 0).runs().map(run => json.encode(run))
    expected = min(size.pow(5), Set.of(trials[..50_000]).size + 50_000)
    if Set.of(trials).size != expected { panic("doubling repeated a trial") }
  }

  // So many parameters give very large distances.
  _ = make_and_double(4, mixed_parameters(40_000), tries: 10).spacing()

  // This would take hours if each of the billion steps cost anything.
  widest = List.filled_by(1000, index => Parameter.whole("p{index}", 0, 1_000_000_000))
  _ = make_and_double(40, widest, tries: 10)
}
