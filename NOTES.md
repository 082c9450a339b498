# Notes

## Open questions about the spec
- **Should swaps also protect the middle of a plan that has no categories?** The ticket asks for its share however many categories there are, and for other plans to stay as well spread. I left plans with no categorical or two-valued parameter as they were, though with four or more numbers their middle is thin. Protecting it too would cost them about 1% of their spacing, and is one line in `Middle.new`.

## Rules that must always hold
1. Every slice of every numeric or logarithmic parameter holds exactly one of my runs, before and after doubling or rounding.
2. No category is used more than once more often than another, before and after doubling.
3. A swap never brings my closest pair of runs closer, whatever kinds of parameter I have.
4. Doubling never moves or renumbers a run that I already have.
5. I'm never given a value outside my range, or a category that I didn't declare.
6. The scores describe the plan that I was given.
7. The same parameters and random numbers give me the same plan, from the same version of the package.
8. Valid parameters are accepted, and so are the saved runs of any plan that I was given.
9. Every call ends, and bad parameters or runs get a Problem and not a crash.
10. A stepped, whole or listed parameter only gives me values that I declared, exactly as I'd type them: 0.3, never 0.30000000000000004, and a step that lands on zero is 0, never -0.
11. Its values are used evenly and widely, in a new, doubled or rebuilt plan. With L values and n runs, let q and r be the quotient and remainder of n ÷ L. Every value is used q times, and r of them once more. Value k, counting from 0, is in group k × r ÷ L, rounded down, and each of the r groups has exactly one of those.
12. A rounded number prints with no more significant digits than I asked for.
13. Rounding again, to as many digits or more, changes nothing.
14. An edge that I can type in 12 digits, between bounds that I can too, is exactly that number, unless my old saved runs need the legacy edges. Those are the ones that earlier versions worked out in floats.
15. Saved runs that an earlier version loaded still load, unchanged.

## Other rules that a user would notice
- A value is drawn from anywhere in its slice, and not from the middle, which doubling would turn into an edge.
- The random numbers choose which of a stepped, whole or listed parameter's values gets its group's spare run, and any of them can.
- Before any swap, each parameter's values are in a random order of their own, and so are the ones that doubling adds, except as it takes to avoid repeated trials. That also goes for the choice of spare runs.
- The high bound of a numeric or logarithmic parameter is never drawn, and saved runs that have it are refused.
- When the runs don't divide evenly among the categories, the random numbers decide which get the spare ones. With more categories than runs, some go unused.
- Names have to differ, and so do a parameter's categories. Both are compared exactly.
- A numeric or logarithmic range that has too few floats to tell its slices apart is refused, when the plan is made or when it's doubled. The other kinds are never too narrow.
- Time and memory don't grow with a parameter's number of steps.
- A plan has at least one parameter and one run. Asking for 2^48 runs or more, which no list can hold, is refused. Below that, only memory and time limit how many.
- When doubling can't avoid every repeat, it still starts its swaps from as many different trials as it can find.
- Doubling adds runs among the old ones, so it usually lowers the spacing score, and never raises it.
- Only saved runs, and not seeds, are promised across versions.
- Saved runs don't say which edges they were made with, so each load decides again, for each parameter. Values that fill both sets of slices get the exact ones.
- Saved runs have to have exactly the declared parameters, in any order.
- A saved -0 isn't the value 0 of a stepped, whole or listed parameter, and is refused. A list that declares -0 gets -0, and refuses a saved 0.
- Rounding takes from 1 to 15 significant digits, and only changes numeric and logarithmic values whose shortest decimals have more. The runs keep their order.
- A value rounds to the nearer of the two numbers on either side of it, and on a tie to the one further from zero. If that would leave its slice, it takes the other, because of rule 1. If both would, the whole request is refused.
- Doubling a rounded plan adds runs that have all their digits. Its slices are half as wide, so rounding it may take more digits than before.
