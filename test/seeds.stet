// Makes plans with the default tries for a hundred seeds, which is too slow for a plain test.
import hypercube { Parameter, Plan }
import json
import random

fn categories(name: Str, count: Size) -> Parameter {
  Parameter.categorical(name, List.filled_by(count, index => "c{index}"))
}

fn check_doubling(parameters: [Parameter], run_count: Int, trial_count: Int) {
  for seed in 0..100 {
    var rng = random.new(seed)
    runs = Plan.new(parameters, run_count, edit rng).doubled(edit rng).runs()
    found = Set.of(runs.map(run => json.encode(run))).size
    if found != trial_count {
      panic("{runs.size} runs have {found} trials, with seed {seed}")
    }
  }
}

fn main() {
  check_doubling([categories("alloy", 3), Parameter.whole("layers", 1, 5)], 7, 14)
  check_doubling(List.filled_by(6, index => categories("switch {index}", 2)), 32, 64)
  check_doubling([categories("a", 2), categories("b", 2)], 4, 4)
}
