# hypercube
A Stet package that chooses well-spread settings for a few expensive trials. It cuts each numeric range into as many slices as there are runs, uses each slice once, shares the categories out evenly, and swaps values between runs to push close pairs apart. Later it can double the plan, and every earlier run stays as it was.

Add it to your project with `stet add PATH/TO/THIS/FOLDER lab/hypercube`, and then:

```stet
import random
import lab/hypercube { Parameter, Plan }

fn main() {
  parameters = [
    Parameter.numeric("temperature", 600.0, 900.0),
    Parameter.logarithmic("cooling rate", 0.01, 100.0),
    Parameter.categorical("alloy", ["steel", "brass", "bronze"]),
  ]

  var rng = random.new(2027)  // The same seed gives the same plan.
  plan = Plan.new(parameters, 40, edit rng)
  for run in plan.runs() {
    Console.print("{run.number("temperature")} {run.number("cooling rate")} {run.category("alloy")}")
  }

  if plan.spacing() is some(spacing) and plan.correlation() is some(correlation) {
    Console.print("spacing {spacing}, correlation {correlation}")
  }

  bigger = plan.doubled(edit rng)
  new_runs = bigger.runs()[plan.run_count..]
  Console.print("{new_runs.size} more runs to do")
}
```

| Call | What it does |
|-|-|
| `Plan.new(parameters, run_count, edit rng, tries)` | Makes a plan. `tries` is how many pairs of runs it considers swapping. It's 20,000 if you leave it out, and 0 turns swapping off. |
| `plan.doubled(edit rng, tries)` | Returns a plan with twice the runs, the old ones first. Only the new ones are swapped. |
| `plan.runs()`, `plan.run(index)` | Return the settings. Read them with `run.number(name)` and `run.category(name)`, or from the Map `run.values`. |
| `plan.spacing()` | The distance between the two closest runs, so larger is better. Each range counts as 0 to 1 on its own scale, and different categories are 1 apart. It's none for a single run. |
| `plan.correlation()` | The largest absolute Pearson correlation between two numeric or logarithmic parameters, so smaller is better. It's none without two of those and three runs. |
| `plan.slice_edges(name)` | Where a parameter's slices begin and end. Each includes its lower edge and not its upper one. |
| `Plan.from_runs(parameters, runs)` | Rebuilds a plan from saved runs, such as `json.encode(plan.runs())`. Save every digit, since rounding can move a value into the next slice. |

A call that's refused fails with a `Problem`, which prints as a sentence. demo/main.stet makes a plan, saves it and doubles it. To try it, run `stet run demo/main.stet`.

Forty runs of five parameters take about 20 ms, a thousand runs of ten about 1 s, and ten thousand about 15 s. Most of that is the tries. `spacing` compares every pair of runs, `correlation` compares every pair of parameters, and a categorical parameter costs runs × categories, so each takes seconds once those are in the tens of thousands.

## What's proved
The claims are in hypercube.stet and proved.stet. `stet add` checks those that rule out panics, which takes about a minute.

**Any plan that you're given,** whether it's new, doubled or rebuilt:
- Every slice of every numeric or logarithmic parameter holds exactly one run. The slices are the ones that `slice_edges` returns, and they go from your low bound to your high one. That they're equally wide, or of equal ratio, is only tested.
- Every number is inside its range, and every category is one that you declared.
- A parameter's category counts differ by at most one.
- A doubled plan has twice the runs, and the earlier ones keep their places and their values.

**The closest pair.** These measure the runs that you get back, in ordinary 64-bit floats, so another formula for a distance can differ in its last digits. Working out how far through its range a number is, on either scale, is only tested.
- `spacing` is the distance between the closest two runs, and is none just when there's one run.
- `Plan.new` and `doubled` never give a closer pair than the same call would with `tries: 0`. Inside the search, no single try brings the closest pair closer either (search.stet). That swaps do any good is only tested.
- Doubling never moves the closest pair further apart.
- The last two also hold of the number that `spacing` returns.

**What's accepted.** A range is *wide enough* if the edges that are computed for it all rise. That they do, when each slice has room for several floats, is only tested.
- `Plan.new` succeeds just when the declarations are valid, there are from 1 to 2^48 - 1 runs, and every range is wide enough. Valid means one or more parameters with different names, finite bounds in order (and above zero, if logarithmic), and at least one category with none repeated.
- `doubled` succeeds just when every range is wide enough for twice the runs.
- `Plan.from_runs` succeeds just when the declarations are valid, there's at least one run, each has exactly those parameters, every range is wide enough, and the runs keep the first three rules above. So it accepts any plan's own runs, doubled or not, and gives the same runs back.

**Every call ends, and no index or sum can fail.** That leaves out running out of memory, and these, which are checked at run time:
- Passing a negative `tries` panics in your own code, since it isn't a `Size`.
- `plan.run(index)` panics unless your index is from 0 to `run_count - 1`.
- Making, doubling or rebuilding a plan would panic if working out how far through its range a number is gave infinity or NaN (`position_in` in axis.stet). The tests try both ends of arbitrary ranges, and have never reached it.

## What's only tested
Besides the parts that are named above:
- The correlation. The tests compare it and the spacing with a plain model (model.tests).
- That a number can be anywhere in its slice, and that before any swap, parameters don't move in step and new runs don't sit beside old ones (randomness.tests).
- That the search spreads the runs well. It doesn't promise the best possible plan, and it can raise the correlation.
- Which `Problem` a refusal gives, and the sentence that it prints.
- That the same seed gives the same plan, though the compiler does check that no clock or other source of random numbers is used.
- That saved runs read back from JSON exactly, and that their format stays the same.
