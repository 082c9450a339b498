# hypercube
This Stet package chooses well-spread settings for a few expensive trials, such as forty runs of a slow simulation. It cuts each numeric range into as many slices as there are runs, and puts one run in each slice. It shares out categories and fixed values evenly, and swaps values between runs to push close pairs apart. If you need more trials later, it doubles the plan and keeps every run that you already have.

## Making a plan, and doubling it later
Add the package to your project with `stet add PATH/TO/THIS/FOLDER lab/hypercube`. This program plans eight runs, saves them as JSON, loads them again and plans eight more.

```stet
import json
import random
import lab/hypercube { Parameter, Plan, Run }

fn print_runs(runs: [Run]) {
  for run in runs {
    (temperature, layers) = (run.number("temperature"), run.whole_number("layers"))
    Console.print("{temperature} degrees, {layers} layers of {run.category("alloy")}")
  }
}

fn main() {
  // Declare what the trials vary.
  parameters = [
    Parameter.numeric("temperature", 600.0, 900.0),
    Parameter.whole("layers", 2, 6),
    Parameter.categorical("alloy", ["steel", "brass", "bronze"]),
  ]

  // Plan eight runs, and round them to three significant digits.
  var rng = random.new(2027)  // The same seed gives the same plan.
  plan = Plan.new(parameters, 8, edit rng).rounded(3)
  print_runs(plan.runs())

  // Save the runs. A real program would keep this text in a file.
  saved = json.encode(plan.runs())

  // Once those trials are done, load the plan and double it. The old runs come first.
  loaded = Plan.from_runs(parameters, json.decode<List<Run>>(saved))
  bigger = loaded.doubled(edit rng).rounded(3)
  Console.print("Eight more:")
  print_runs(bigger.runs()[loaded.run_count..])
}
```

Round a plan before you run its trials, so that you save the numbers that you type. Don't round by hand, since that can move a value into the next slice. Saved runs carry over to later versions of the package, but a seed may not give the same plan there. For a longer example, run `stet run demo/main.stet`.

## The kinds of parameter
A plan needs at least one parameter, and their names have to differ. Every number that you declare has to be finite, and `low` has to be below `high`.

| Declaration | What the runs get |
|-|-|
| `Parameter.numeric(name, low, high)` | Each run gets a number from low up to, but not including, high. The slices are equally wide. |
| `Parameter.logarithmic(name, low, high)` | This is the same, but the slices have equal ratios, and low has to be above zero. |
| `Parameter.categorical(name, categories)` | Each run gets one of the categories. List at least one, and don't repeat any. |
| `Parameter.stepped(name, low, high, step)` | Each run gets low, low + step and so on, up to and including high. You get 0.3, and never 0.30000000000000004 or -0. |
| `Parameter.whole(name, low, high)` | Each run gets a whole number from low up to and including high. The bounds are Ints. |
| `Parameter.listed(name, numbers)` | Each run gets one of the numbers. List two or more, strictly rising. |

## The calls
A call that's refused fails with a `Problem`, which prints as a sentence.

| Call | What it does |
|-|-|
| `Plan.new(parameters, run_count, edit rng, tries)` | It makes a plan. `tries` is how many pairs of runs it considers swapping. That's 20,000 if you leave it out, and 0 turns swapping off. |
| `plan.rounded(digits)` | It rounds the numeric and logarithmic values to from 1 to 15 significant digits. |
| `Plan.from_runs(parameters, runs)` | It loads a plan from saved runs. |
| `plan.doubled(edit rng, tries)` | It returns a plan with twice the runs, and only swaps among the new ones. |
| `plan.runs()`, `plan.run(index)` | These return the settings. Read a run with `number`, `whole_number` or `category`, or from its Map `values`. |
| `plan.spacing()` | It returns the Euclidean distance between the two closest runs, so larger is better. It's none for a single run. |
| `plan.correlation()` | It returns the largest absolute Pearson correlation between two parameters that aren't categorical, so smaller is better. It's none without two of those and three runs. |
| `plan.slice_edges(name)` | It returns where a numeric or logarithmic parameter's slices begin and end, and none for the other kinds. |

## What's proved
The compiler proves these for every input. The main claims are in proved.stet and hypercube.stet. `stet add` checks those that rule out panics, which takes a minute or two.

- **Every plan covers its parameters,** whether it's new, doubled, rounded or loaded. Each slice that `slice_edges` returns holds exactly one run, and no value is outside its range. A parameter only has categories that you declared, and their counts differ by at most one. The other kinds only have their own values, and keep the coverage rule below.
- **Doubling keeps your runs,** with their places and their values, and adds as many again.
- **No swap brings the closest pair closer.** `spacing` is that pair's distance, as worked out in 64-bit floats. Swapping never lowers it, and doubling never raises it.
- **Rounding follows its rules** below, and no value leaves its slice. It's checked on every call that no number is left too long. Given that, rounding again to as many digits or more, up to 15, changes nothing.
- **Any plan's runs load again,** unchanged. A new plan never has the legacy edges, and a loaded parameter has them just when it needs them. Doubling and rounding keep that choice, and nothing else but the range and the number of runs decides the edges.
- **Making, loading, doubling and rounding are refused just when this page says,** and so is `whole_number`.
- **Every call ends without a panic,** unless memory runs out, `tries` is negative, or `plan.run` gets an index outside 0 to `run_count - 1`. Two internal checks could also panic, though no test has reached them: that a number's place in its range is finite, and that a rounded number isn't too long.

## What's only tested
- The edges inside a range are the numbers that this page describes, and they differ whenever each slice has room for several floats.
- Stet reads a float as its shortest decimal, and a step or a rounded number is the float that you'd get by typing it.
- The correlation is right, and so is the place in a numeric or logarithmic range that the spacing uses for a number.
- The swaps spread the runs well, and leave the middle its share. They don't promise the best possible plan, and they can raise the correlation.
- Doubling avoids repeated trials, and a spacing of 0 shows one.
- A number can be anywhere in its slice or its group. Before any swap, parameters don't move in step and new runs don't sit beside old ones, even if you double with the seed that made the plan.
- The same seed gives the same plan, and a billion steps cost no more time or memory than a few.
- Saved runs read back from JSON exactly, in a format that stays the same, and the legacy edges match the old formulas.
- Each refusal gives the right `Problem` and sentence.

## Finer points

### Limits
- A plan has from 1 to 2^48 - 1 runs, as memory allows.
- A numeric or logarithmic range is refused if it has too few floats for its edges to differ, which can first happen when you double it. The other kinds are never too narrow.
- A step has to be above zero, and high has to be a whole number of steps from low, a billion at most. Written to the same number of decimal places, 15 at most, the bounds and the step can have 15 digits each, not counting leading zeros. A whole parameter has the same limits, with a step of 1.
- Saved runs only load if there's at least one, each has exactly the declared parameters, and together they cover those as any plan does. A stepped, whole or listed value has to match exactly, and -0 doesn't match 0.
- `run.whole_number` reads any parameter's number as an Int, and refuses one that has a fraction or over 15 digits.

### Rounding
A value is read as the shortest decimal that prints it, and stays if that's short enough or is zero. Any other becomes the nearer of the two short numbers on either side of it, and on a tie the one further from zero.

If the nearer number is outside the value's slice, it takes the other. So in a slice from 600 up to 675, three digits make 674.9 into 674. If both are outside, the call is refused, and you need more digits. Doubling adds runs that have all their digits and halves the slices, so a doubled plan may need more than the first did.

The runs keep their order, and your bounds and the other kinds stay as they are. Rounding makes no swaps, so the spacing can go down as well as up.

### The coverage rule
Take a stepped, whole or listed parameter with L values, numbered from 0, in a plan of n runs. Let q and r be the quotient and remainder of n ÷ L. Every value is used q times, and r of them once more. Value k is in group k × r ÷ L, rounded down, and each of the r groups has exactly one of those, chosen at random. So four runs of a whole number from 1 to 10 take one from each of {1, 2, 3}, {4, 5}, {6, 7, 8} and {9, 10}.

### How runs are measured
For the swaps and both scores, each range counts as 0 to 1 on its own scale, and different categories are 1 apart. Value k of a stepped, whole or listed parameter stands at k ÷ (L - 1), so listed numbers count as evenly spaced.

### The middle of the ranges
With many categories, the best spacing would send every run to the ends of the ranges. Swaps give up some spacing to prevent that, in any plan that has a categorical parameter or a switch, which is a parameter with only two values.

The middle is where each of the other parameters is from a quarter to three quarters through its range. Its share is as many runs as chance puts there on average, which is 10 of 40 for two numbers. Swaps leave it at least nine tenths of that, rounded down, or what it had before them, if that's less. The same goes for three smaller zones inside it. Other plans have no such rule, and with four or more numbers their middle gets less than its share.

### Repeated trials
Only a plan with no numeric or logarithmic parameter can repeat a trial. `Plan.new` only parts equal runs by its swaps, so it may repeat one needlessly, above all with few tries.

Doubling searches for new runs that differ from every other run, even with `tries: 0`, and is never refused for a repeat. One remains if too few combinations are unused, or if no choice of them would keep every parameter evenly used. Very rarely the search gives up too soon, and another seed may do better.

### Where the slices meet
A slice includes its lower edge and not its upper one. The bounds are read as the shortest decimals that print them. If they and an edge each have at most 12 significant digits, that edge is exactly the number that you'd type, and never -0. So four slices from 0.1 to 0.5 meet at 0.2, 0.3 and 0.4. Any other numeric edge is the float nearest to its true value, or the next one. Any other logarithmic edge is within a trillionth of its true value, or within 5e-324 if that's more.

Earlier versions worked the edges out in floats, so that 0.3 was 0.30000000000000004. Saved values that only fill those slices, such as 0.15, 0.3, 0.35 and 0.45, still load. That parameter alone then goes by these **legacy edges**, even once the plan is doubled or rounded.

### How long it takes
With the default tries, forty runs of five parameters take about 20 ms, a thousand runs of ten about 1 s, and ten thousand about 15 s. Each try takes time in proportion to runs × parameters.

Before its first try, swapping compares every pair of runs. For ten numbers that takes about 0.6 s at 10,000 runs and minutes at 100,000, and about twice that to double them. **Only `tries: 0` avoids this cost,** and then 100,000 runs take about 0.1 s. Avoiding repeated trials can add a second or two to a doubling of that size.

`spacing` compares every pair of runs, `correlation` compares every pair of parameters, and a categorical parameter costs runs × categories. Each takes seconds once those are in the tens of thousands.
