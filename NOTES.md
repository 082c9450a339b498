# Notes

## Open questions about the spec
- **How does she "supply random numbers"?** She passes a `random.Rng`, and the package draws from nothing else.
- **How far apart are two runs?** The spec names no measure. Each range is scaled to 0..1 (by its logarithm, for a logarithmic parameter), two different categories are 1 apart, and the distance is Euclidean.
- **Which correlation?** The largest absolute Pearson correlation between two numeric or logarithmic parameters, on that same scale. Categories have no order, so they are left out. It is reported, and not optimized.

## Rules that must always hold
1. Every slice of every numeric or logarithmic parameter holds exactly one of my runs, before and after doubling.
2. No category is used more than once more often than another, before and after doubling.
3. A swap never brings my closest pair of runs closer.
4. Doubling never moves or renumbers a run that I already have.
5. I'm never given a value outside my range, or a category that I didn't declare.
6. The scores describe the plan that I was given.
7. The same parameters and random numbers give me the same plan.
