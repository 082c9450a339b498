# hypercube
A Stet package that chooses well-spread settings for a few expensive trials. It cuts each numeric range into as many slices as there are runs, uses each slice once, shares the categories out evenly, and swaps values between runs to push close pairs apart. Later it can double the plan, and every earlier run stays as it was.

Add it to your project with `stet add PATH/TO/THIS/FOLDER lab/hypercube`, and then:

```stet
import random
import lab/hypercube { Parameter, Plan }

fn main() {
  parameters = [
    Parameter.numeric("temperature", 600.0, 900.0),
    Parameter.logarithmic("cooling rate", 0.01, 100.0),
    Parameter.categorical("alloy", ["steel", "brass", "bronze"]),
  ]

  var rng = random.new(2027)  // The same seed gives the same plan.
  plan = Plan.new(parameters, 40, edit rng)
  for run in plan.runs() {
    Console.print("{run.number("temperature")} {run.number("cooling rate")} {run.category("alloy")}")
  }

  if plan.spacing() is some(spacing) and plan.correlation() is some(correlation) {
    Console.print("spacing {spacing}, correlation {correlation}")
  }

  bigger = plan.doubled(edit rng)
  new_runs = bigger.runs()[plan.run_count..]
  Console.print("{new_runs.size} more runs to do")
}
```

| Call | What it does |
|-|-|
| `Plan.new(parameters, run_count, edit rng, tries)` | Makes a plan. `tries` is how many pairs of runs it considers swapping. It's 20,000 if you leave it out, and 0 turns swapping off. |
| `plan.doubled(edit rng, tries)` | Returns a plan with twice the runs, the old ones first. Only the new ones are swapped. |
| `plan.runs()`, `plan.run(index)` | Return the settings. Read them with `run.number(name)` and `run.category(name)`, or from the Map `run.values`. |
| `plan.spacing()` | The distance between the two closest runs, so larger is better. Each range counts as 0 to 1 on its own scale, and different categories are 1 apart. It's none for a single run. |
| `plan.correlation()` | The largest absolute Pearson correlation between two numeric or logarithmic parameters, so smaller is better. It's none without two of those and three runs. |
| `plan.slice_edges(name)` | Where a parameter's slices begin and end. Each includes its lower edge and not its upper one. |
| `Plan.from_runs(parameters, runs)` | Rebuilds a plan from saved runs, such as `json.encode(plan.runs())`. Save every digit, since rounding can move a value into the next slice. |

A call that's refused fails with a `Problem`, which prints as a sentence. demo/main.stet makes a plan, saves it and doubles it. To try it, run `stet run demo/main.stet`.

Forty runs of five parameters take about 30 ms, a thousand runs of ten about 2 s, and ten thousand about 20 s. Most of that is the tries.

## What's proved
These are about any plan that you're given, whether it's new, doubled or rebuilt (proved.stet).
- Every slice of every numeric or logarithmic parameter holds exactly one run. The slices are the ones that `slice_edges` returns, and they go from your low bound to your high one.
- Every number is inside its range, and every category is one that you declared.
- A parameter's category counts differ by at most one.
- A doubled plan has twice the runs, and the earlier ones keep their places and their values.

No swap that's kept brings the closest pair closer (swap.stet), and nor does the search as a whole. The search proposes swaps, and each is checked as it's made. `spacing` finds the closest of all the pairs. Both work on positions that are rounded to 2^-24 of a range.

## What's only tested
- That the slices are equally wide, or of equal ratio.
- Turning values into positions, turning the closest pair's distance into the score, and the correlation. The tests compare these with a plain model (model.tests).
- That the search spreads the runs well. It doesn't promise the best possible plan.
- That valid input is accepted, and that a call ends without a panic. Some indexes and sums are checked at run time.
- That the same seed gives the same plan, and that saved runs read back from JSON exactly.
