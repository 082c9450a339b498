# Notes

## Rules that must always hold
1. Every slice of every numeric or logarithmic parameter holds exactly one of my runs, and no run is outside my range, before and after doubling or rounding.
2. I'm only given categories that I declared, and none is used more than once more often than another, before and after doubling.
3. A stepped, whole or listed parameter only gives me values that I declared, exactly as I'd type them: 0.3, never 0.30000000000000004, and a step that lands on zero is 0, never -0. They're used evenly and widely, in a new, doubled or rebuilt plan. With L values and n runs, let q and r be the quotient and remainder of n ÷ L. Every value is used q times, and r of them once more. Value k, counting from 0, is in group k × r ÷ L, rounded down, and each of the r groups has exactly one of those.
4. A swap never brings my closest pair of runs closer, whatever kinds of parameter I have.
5. Doubling never moves or renumbers a run that I already have.
6. The scores describe the plan that I was given.
7. A rounded number prints with no more significant digits than I asked for, and rounding again, to as many digits or more, changes nothing.
8. An edge that I can type in 12 digits, between bounds that I can too, is exactly that number, unless my old saved runs need the legacy edges. Those are the ones that earlier versions worked out in floats.
9. The saved runs of any plan that I was given load unchanged, and so do any that an earlier version loaded.
10. The same parameters and random numbers give me the same plan, from the same version of the package.
11. Every call ends. Valid parameters are accepted, and bad parameters or runs get a Problem and not a crash.

## Other rules that a user would notice
- Before any swap, each parameter's values are in a random order of their own, and so are the ones that doubling adds, except as it takes to avoid repeated trials.
- When the runs don't divide evenly among a parameter's categories, or its stepped, whole or listed values, any of them can get a spare run, and each parameter draws its own. With more categories than runs, some go unused.
- Names and categories are compared exactly.
- A range of about ten floats can leave none of four runs in its middle half. It then counts as a switch, so the swaps protect the middle of the other ranges.
- When doubling can't avoid every repeat, it still starts its swaps from as many different trials as it can find.
- Saved runs don't say which edges they were made with, so each load decides again, for each parameter.
- A saved run may list its parameters in any order.
- A list that declares -0 gets -0, and refuses a saved 0.
