// Makes plans with the default tries for a hundred seeds, which is too slow for a plain test.
import hypercube { Parameter, Plan }
import json
import random
import ./samples { categories, switches }

fn check_doubling(parameters: [Parameter], run_count: Int, trial_count: Int) {
  for seed in 0..100 {
    var rng = random.new(seed)
    runs = Plan.new(parameters, run_count, edit rng).doubled(edit rng).runs()
    found = Set.of(runs.map(run => json.encode(run))).size
    if found != trial_count {
      panic("{runs.size} runs have {found} trials, with seed {seed}")
    }
  }
}

fn check_middle(category_count: Size) {
  parameters = [
    Parameter.numeric("x", 0.0, 1.0),
    Parameter.numeric("y", 0.0, 1.0),
    categories("alloy", category_count),
  ]

  var total = 0, swapped = 0.0, drawn = 0.0
  for seed in 0..100 {
    var rng = random.new(seed), same = random.new(seed)
    plan = Plan.new(parameters, 40, edit rng)
    middling = plan.runs().count(run => ["x", "y"].all(name => 0.25 <= run.number(name) < 0.75))
    if middling < 4 {
      panic("{middling} runs are in the middle, with {category_count} categories and seed {seed}")
    }

    total += middling
    swapped += plan.spacing() else panic("there are pairs")
    drawn += Plan.new(parameters, 40, edit same, tries: 0).spacing() else panic("there are pairs")
  }

  if total < 800 {
    panic("{total} runs of 100 plans are in the middle, with {category_count} categories")
  }

  if swapped < 3.0 * drawn {
    panic("swaps took the total spacing from {drawn} only to {swapped}")
  }
}

fn main() {
  for category_count in [5, 10, 20] { check_middle(category_count) }
  check_doubling([categories("alloy", 3), Parameter.whole("layers", 1, 5)], 7, 14)
  check_doubling(switches(6), 32, 64)
  check_doubling([categories("a", 2), categories("b", 2)], 4, 4)
}
