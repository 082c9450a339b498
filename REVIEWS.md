# Reviews

## 2027-01-07, of 25f2fa0
**No bug found.** Two gaps that the documents name could hurt a user, and are for the owner to decide.

### For the owner
**1. Edges that are off in their last digits spoil rounding on ordinary ranges.** This is the open question in NOTES.md, but it costs more than the example there shows. Each answer below agrees with `slice_edges`. "Exact" means the equal slices that a user would work out by hand.

| Parameter | Call | With exact slices | What the package did |
|-|-|-|-|
| numeric, 0.1 to 0.5 | Saved runs 0.11, 0.21, 0.31, 0.41, to 1 digit | 0.1, 0.2, 0.3, 0.4 | Refused: "one of its slices has no 1-digit number in it" |
| the same | Saved runs 0.15, 0.299, 0.35, 0.45, to 2 digits | 0.299 becomes 0.29 | It became 0.3, with no warning. So two runs are from 0.3 up to 0.4, and none is from 0.2 up to 0.3. |
| the same | `from_runs` of 0.1, 0.2, 0.3, 0.4 | Accepted | Refused, though 0.15, 0.3, 0.35, 0.45 is accepted |
| logarithmic, 1 to 100,000 | Saved runs 2, 10.4, 104, 3000, 10400, to 1 digit | 2, 10, 100, 3000, 10000 | 2, 20, 200, 3000, 20000 |

It isn't rare. Forty runs from 0.1 to 0.5, rounded to 3 digits, left an exact slice empty for 513 of 1,000 seeds. To 2 digits they were refused for all 200 seeds tried, though each exact slice has such a number. So were 50 runs from 0 to 50, and 100 runs from 0 to 100.

**2. Doubling with the first plan's seed, and `tries: 0`, can repeat every trial.** Make 40 runs of four whole parameters from 1 to 10, with `random.new(2027)` and `tries: 0`. Save and load them, and double with a fresh `random.new(2027)` and `tries: 0`. The 80 runs are only 40 different trials. With seed 1 for the doubling, or with the default tries, all 80 differ. README.md warns of repeats in such plans, and the spacing is 0, but a program with one fixed seed would do just this.

### What I tried
All of it went through a separate program that added the package with `stet add`.
- 8,000 random plans of all six kinds, each then doubled, rounded, saved as JSON and loaded in a random order. They had tiny, huge and very narrow ranges, -0, a billion steps, and odd names and categories. The 36,586 plans that resulted agreed with a model in Python's exact fractions and decimals on cover, kept runs and rounding, and so did each refusal to round. Both scores agreed to 1e-9, on plans of up to 50 runs with no very narrow logarithmic range. Nothing panicked.
- Saved runs that were empty, cut short, out of range, of the wrong kind or had a repeated key, and bad counts of runs and digits. Each was refused with a sentence. 2^47 runs stops the program for want of memory, as the documents say.
- Known answers and many ties. The search found the full 3 × 3 × 3, 6 × 6, 20 × 20 and 2^5 grids for all ten seeds. On a 10 × 10 × 10 grid it repeated up to 23 of 1,000 trials, as README.md allows.
- Times, which match README.md's: 10,000 runs of ten parameters took 14 s, and 37 s to double. Ties were no slower, and 1,000 parameters or 20,000 categories took seconds.
- README.md's example of rounding, for 100 seeds. It was never refused, and the second rounding moved no old run.
- The demo. It prints numbers rounded by hand and saves the long ones, so its printed temperatures fill only 39 of the 40 slices. It would be a better example with `rounded`.
