# Notes

## Open questions about the spec
- **How does she "supply random numbers"?** She passes a `random.Rng`, and the package draws from nothing else.
- **How far apart are two runs?** The spec names no measure. Each range is scaled to 0..1 (by its logarithm, for a logarithmic parameter), two different categories are 1 apart, and the distance is Euclidean.
- **Which correlation?** The largest absolute Pearson correlation between two numeric or logarithmic parameters, on that same scale. Categories have no order, so they are left out. It is reported, and not optimized.
- **May doubling repeat a trial?** With only categorical parameters it can, even while some combinations are unused, because the spare categories are drawn before any swap. Two parameters of three categories often do when 4 runs become 8. The alternative is to let the search choose the spare categories too.
- **Does a seed have to give the same plan in later versions?** Only saved runs are kept compatible. The alternative is to freeze the search, since any change to it changes some plans.
- **Should there be a practical limit on runs?** The spec gives none, so a count that's too large for memory stops the program, and doesn't get a Problem.

## Rules that must always hold
1. Every slice of every numeric or logarithmic parameter holds exactly one of my runs, before and after doubling.
2. No category is used more than once more often than another, before and after doubling.
3. A swap never brings my closest pair of runs closer.
4. Doubling never moves or renumbers a run that I already have.
5. I'm never given a value outside my range, or a category that I didn't declare.
6. The scores describe the plan that I was given.
7. The same parameters and random numbers give me the same plan, from the same version of the package.
8. Valid parameters are accepted, and so are the saved runs of any plan that I was given.
9. Every call ends, and bad parameters or runs get a Problem and not a crash.

## Other rules that a user would notice
- A value is drawn from anywhere in its slice, and not from the middle, which doubling would turn into an edge.
- Before any swap, each parameter's values are in a random order of their own, and so are the ones that doubling adds.
- The high bound itself is never drawn, and saved runs that have it are refused.
- When the runs don't divide evenly among the categories, the random numbers decide which get the spare ones. With more categories than runs, some go unused.
- Names have to differ, and so do a parameter's categories. Both are compared exactly.
- A range that has too few floats to tell its slices apart is refused, when the plan is made or when it's doubled.
- A plan has at least one parameter and one run. Asking for 2^48 runs or more, which no list can hold, is refused. Below that, only memory and time limit how many.
- Doubling adds runs among the old ones, so it usually lowers the spacing score, and never raises it.
- Saved runs have to have exactly the declared parameters, in any order.
