# hypercube
A Stet package that chooses well-spread settings for a few expensive trials. It cuts each numeric range into as many slices as there are runs, uses each slice once, shares out categories, whole numbers, steps and listed sizes evenly, and swaps values between runs to push close pairs apart. Later it can double the plan, and every earlier run stays as it was.

Add it to your project with `stet add PATH/TO/THIS/FOLDER lab/hypercube`, and then:

```stet
import random
import lab/hypercube { Parameter, Plan }

fn main() {
  parameters = [
    Parameter.numeric("temperature", 600.0, 900.0),
    Parameter.logarithmic("cooling rate", 0.01, 100.0),
    Parameter.categorical("alloy", ["steel", "brass", "bronze"]),
    Parameter.stepped("pressure", 0.5, 2.0, 0.1),
    Parameter.whole("layers", 2, 6),
    Parameter.listed("mesh", [16.0, 32.0, 64.0]),
  ]

  var rng = random.new(2027)  // The same seed gives the same plan.
  plan = Plan.new(parameters, 40, edit rng)
  for run in plan.runs() {
    Console.print("{run.number("temperature")} {run.number("cooling rate")} {run.category("alloy")}")
    Console.print("{run.number("pressure")} {run.whole_number("layers")} {run.whole_number("mesh")}")
  }

  if plan.spacing() is some(spacing) and plan.correlation() is some(correlation) {
    Console.print("spacing {spacing}, correlation {correlation}")
  }

  bigger = plan.doubled(edit rng)
  new_runs = bigger.runs()[plan.run_count..]
  Console.print("{new_runs.size} more runs to do")
}
```

| Call | What it does |
|-|-|
| `Plan.new(parameters, run_count, edit rng, tries)` | Makes a plan. `tries` is how many pairs of runs it considers swapping. It's 20,000 if you leave it out, and 0 turns swapping off. |
| `plan.doubled(edit rng, tries)` | Returns a plan with twice the runs, the old ones first. Only the new ones are swapped. See Repeated trials, below. |
| `plan.rounded(digits)` | Returns the same runs, with numeric and logarithmic values rounded to from 1 to 15 significant digits. See Rounding, below. |
| `plan.runs()`, `plan.run(index)` | Return the settings. Read them with `run.number(name)` and `run.category(name)`, or from the Map `run.values`. |
| `run.whole_number(name)` | Reads any parameter's number as an Int. It's refused if the number has a fraction or over 15 digits. |
| `plan.spacing()` | The Euclidean distance between the two closest runs, so larger is better. Each range counts as 0 to 1 on its own scale, and different categories are 1 apart. It's none for a single run. |
| `plan.correlation()` | The largest absolute Pearson correlation between two parameters that aren't categorical, so smaller is better. It's none without two of those and three runs. |
| `plan.slice_edges(name)` | Where a numeric or logarithmic parameter's slices begin and end. Each includes its lower edge and not its upper one. It's none for the other kinds. See Slices, below. |
| `Plan.from_runs(parameters, runs)` | Rebuilds a plan from saved runs, such as `json.encode(plan.runs())`. Save every digit, since rounding by hand can move a value into the next slice. For short numbers, save a rounded plan. Saved runs carry over to later versions of the package, but a seed may not give the same plan there. |

A call that's refused fails with a `Problem`, which prints as a sentence. demo/main.stet makes a plan, rounds it, saves it and doubles it. To try it, run `stet run demo/main.stet`.

## How long it takes
With the default tries, forty runs of five parameters take about 20 ms, a thousand runs of ten about 1 s, and ten thousand about 15 s. Swapping has two costs:

- **Before its first try, it compares every pair of runs.** That grows with runs × runs × parameters, so three times the runs take at least nine times as long. For ten numbers it's about 0.6 s at 10,000 runs, 5 s at 30,000, and minutes at 100,000. A doubling pays it again, about twice over. Fewer tries don't lower it, and **only `tries: 0`, which turns swapping off, avoids it.**
- Each try then takes time in proportion to runs × parameters.

With `tries: 0`, 100,000 runs of ten numbers take about 0.1 s. Avoiding repeated trials can add a second or two to a doubling of that size, if its runs nearly fill their grid.

`spacing` compares every pair of runs, `correlation` compares every pair of parameters, and a categorical parameter costs runs × categories, so each takes seconds once those are in the tens of thousands.

## Slices
A numeric range's slices are equally wide, and a logarithmic one's have equal ratios. The bounds are read as the shortest decimals that print them.

- **If the bounds and an edge each have at most 12 significant digits, that edge is exactly the number that you'd get by typing it.** Four slices from 0.1 to 0.5 meet at 0.2, 0.3 and 0.4, and five logarithmic ones from 1 to 100,000 at the powers of ten. An edge at zero is 0, and not -0.
- Any other edge may be off in its last digits. A numeric one is the float nearest to its true value, or the next one. A logarithmic one is within a trillionth of its true value, or within 5e-324 if that's more.

**Legacy edges.** Earlier versions worked the edges out in floats, so 0.3 above was 0.30000000000000004. If a parameter's saved values fill those slices and not the exact ones, as 0.15, 0.3, 0.35 and 0.45 do, they still load, unchanged. That parameter alone then goes by the legacy edges, which `slice_edges` returns, also once the plan is doubled or rounded.

## Stepped, whole and listed parameters
| Declaration | Its values | Its limits |
|-|-|-|
| `Parameter.stepped(name, low, high, step)` | low, low + step and so on, up to and including high. Each is the number that you'd get by typing it: 0.3, never 0.30000000000000004, and 0, never -0. | All three are finite, low is below high, and the step is above zero. High is a whole number of steps from low, a billion at most. They're read as the shortest decimals that print them. Written to the same number of decimal places, 15 at most, each has at most 15 digits, not counting leading zeros. |
| `Parameter.whole(name, low, high)` | The whole numbers from low to high, which are Ints. | The same, with a step of 1. |
| `Parameter.listed(name, numbers)` | Just those numbers. | There are two or more, and they're finite and strictly rising. |

**The coverage rule.** Take a parameter with L values, numbered from 0, in a plan of n runs, and let q and r be the quotient and remainder of n ÷ L. Every value is used q times, and r of them once more. Value k is in group k × r ÷ L, rounded down, and each of the r groups has exactly one of those, which the random numbers choose. So four runs of a whole number from 1 to 10 take one from each of {1, 2, 3}, {4, 5}, {6, 7, 8} and {9, 10}.

- Doubling keeps the rule, even once the runs outnumber the values. These kinds are never too narrow, and a billion steps take no more time or memory than ten.
- For swaps and both scores, value k stands at k ÷ (L - 1), so listed numbers count as evenly spaced.
- The values are saved as plain numbers. Saved runs are accepted just when each value is exactly one of the parameter's own and the rule holds. That tells -0 from 0.

## The middle of the ranges
Runs of different categories are far apart whatever their numbers, so with many categories the best spacing would send every run to the edges. Swaps give up some spacing to prevent that, in any plan that has a categorical parameter or one with only two values.

The middle is where each of the other parameters is from a quarter to three quarters through its range. Its share is as many runs as chance puts there on average, which is 10 of 40 for two numbers. Swaps never leave it fewer than nine tenths of that, rounded down, or fewer than it had before them, if that's less. The same goes for three smaller zones inside it.

Other plans have no such rule. With two or three numbers their middle gets about its share anyway, and with more it gets less: about 1.7 of 40 runs for four numbers, where its share is 2.5.

## Repeated trials
Only a plan with no numeric or logarithmic parameter can repeat a trial, and a spacing of 0 shows that it has. Doubling tries to make each new run differ from every other run, old or new, even with `tries: 0`. It's never refused for a repeat, and one can still happen:

- When fewer combinations are unused than there are new runs. Four runs of two switches have used all four.
- When no choice of the unused ones would keep every parameter evenly used. That takes a plan that fills much of its grid, or whose old runs repeat each other.
- When there is such a choice, but the search for it gives up. It's a random search with a limit, since trying every choice could take years. That's very rare, and another seed may do better.

`Plan.new` only parts equal runs by its swaps, so it may repeat a trial while some combinations are unused, above all with few tries or none.

## Rounding
Round a plan before you run its trials, so that its saved runs and its scores are those of the numbers that you type.

```stet
plan = Plan.new(parameters, 40, edit rng).rounded(3)  // 0.05831825486702508 becomes 0.0583.
bigger = plan.doubled(edit rng).rounded(3)  // This only changes the new runs.
```

The result is a plan like any other, with the same runs in the same order. Rounding takes no random numbers and makes no swaps, so the spacing can go down as well as up.

- Only numeric and logarithmic values are rounded. The other kinds, and your bounds, stay as they are.
- A value is read as the shortest decimal that prints it. If that's short enough, or it's zero, it stays.
- Any other becomes the nearer of the two numbers of that many digits on either side of it, and on a tie the one further from zero. It's exactly the number that you'd get by typing it.
- **A value never leaves its slice.** If the nearer number is outside, it takes the other. So in a slice from 600 up to 675, three digits make 674.9 into 674.
- If both are outside, that slice has no number so short, and the call is refused. Ask for more digits. A doubled plan has narrower slices, so it may need more than the first did.

## What's proved
The claims are in hypercube.stet, proved.stet, run.stet and decimals.stet. `stet add` checks those that rule out panics, which takes a minute or two.

**A slice here is one that `slice_edges` returns.** The slices go from your low bound to your high one. That the edges between are the numbers given under Slices, above, is only tested. The tests compare them with exact arithmetic (edges.tests), and the legacy ones with a copy of the old formulas (legacy.tests).
- A parameter's edges depend only on its range, the number of runs and whether it has the legacy edges.
- A new plan never has the legacy edges. A loaded parameter has them just when its values don't fill the exact slices. Doubling and rounding don't change which it has.

**Any plan that you're given,** whether it's new, doubled, rounded or rebuilt:
- Every slice of every numeric or logarithmic parameter holds exactly one run.
- Every numeric or logarithmic value is inside its range, and every category is one that you declared.
- A parameter's category counts differ by at most one.
- A stepped, whole or listed parameter keeps the coverage rule, and has no slice edges. So no value repeats while another is unused.
- A listed parameter's value is exactly a number that you listed. A stepped or whole one's is low + k × step, worked out exactly in units of the last decimal place and then divided by a power of ten, and it's never -0. That Stet reads your three floats as their shortest decimals, and that the division gives the float that you'd get by typing, is only tested.
- A doubled plan has twice the runs, and the earlier ones keep their places and their values.

**The closest pair.** These measure the runs that you get back, in ordinary 64-bit floats, so another formula for a distance can differ in its last digits. Where a number stands in a numeric or logarithmic range is only tested. It's proved that value k of a stepped, whole or listed parameter stands at k ÷ (L - 1), and that this is from 0 to 1.
- `spacing` is the distance between the closest two runs, and is none just when there's one run.
- `Plan.new` and `doubled` never give a closer pair than the same call would with `tries: 0`. Inside the search, no single try brings the closest pair closer either (search.stet). That swaps do any good is only tested.
- Doubling never moves the closest pair further apart.
- So swapping never lowers the number that `spacing` returns, and doubling never raises it.

**Rounding.** These take a number's digits from Stet's `decimal_digits`, and make a float with its `from_decimal`. That those give the shortest printed decimal, and the float that you'd get by typing, is only tested.
- A rounded plan has the same parameters, slice edges and number of runs. Each run keeps its place, and its stepped, whole, listed and categorical values.
- Each numeric or logarithmic value follows the rules under Rounding, above, and stays in its own slice.
- Each of those values has no more significant digits than you asked for. That's checked on every call, for each number that's changed, and the check would panic (see below).
- Rounding again, to as many digits or more, up to 15, is never refused and changes nothing. This relies on the same check.

**What's accepted.** A numeric or logarithmic range is *wide enough* if the edges that are computed for it all rise. That they do, when each slice has room for several floats, is only tested. The other kinds always are.
- `Plan.new` succeeds just when the declarations are valid, there are from 1 to 2^48 - 1 runs, and every range is wide enough. Valid means one or more parameters with different names, finite bounds in order (and above zero, if logarithmic), at least one category with none repeated, and the limits in the table above.
- `doubled` succeeds just when every range is wide enough for twice the runs, with the kind of edges that it has.
- `rounded` succeeds just when you ask for 1 to 15 digits, and each numeric or logarithmic value is short enough already, or has one of its two numbers in its slice.
- `Plan.from_runs` succeeds just when the declarations are valid, there's at least one run, each has exactly those parameters, every range is wide enough, and the runs keep the rules on slices, categories and values under "Any plan that you're given". Each range may do that with its exact edges or its legacy ones. So it accepts any plan's own runs, even doubled or rounded, and gives the same runs back.
- `run.whole_number` succeeds just when the run's number equals a whole number of at most 15 digits, and returns that one.

**Every call ends, and no index or sum can fail.** That leaves out running out of memory, and these, which are checked at run time:
- Passing a negative `tries` panics in your own code, since it isn't a `Size`.
- `plan.run(index)` panics unless your index is from 0 to `run_count - 1`.
- Making, doubling, rounding or rebuilding a plan would panic if working out how far through a numeric or logarithmic range a number is gave infinity or NaN (`position_in` in axis.stet). The tests try both ends of arbitrary ranges, and have never reached it.
- Rounding would panic if a number printed with more digits than it was typed with (`typed` in decimals.stet). The tests try arbitrary floats, and those around every power of two and of ten, and have never reached it.

## What's only tested
Besides the parts that are named above:
- The correlation. The tests compare it and the spacing with a plain model (model.tests).
- That a number can be anywhere in its slice or its group, and that before any swap, parameters don't move in step and new runs don't sit beside old ones (randomness.tests and spread.tests). That holds even if you double with the seed that made the plan.
- That a spacing of 0 shows a repeated trial.
- That doubling avoids repeats. The tests compare small plans with a search of every possible doubling, and fill larger grids (repeats.tests).
- That a billion steps cost no more than a few (test/large.stet).
- That swaps leave the middle its share (middle.tests and test/seeds.stet).
- That the search spreads the runs well. It doesn't promise the best possible plan, and it can raise the correlation.
- Which `Problem` a refusal gives, and the sentence that it prints.
- That the same seed gives the same plan, though the compiler does check that no clock or other source of random numbers is used.
- That saved runs read back from JSON exactly, and that their format stays the same.
