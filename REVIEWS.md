# Reviews

## 2027-01-07, of 25f2fa0
**No bug found.** Two gaps that the documents name could hurt a user, and are for the owner to decide.

### For the owner
**1. Edges that are off in their last digits spoil rounding on ordinary ranges.** This is the open question in NOTES.md, but it costs more than the example there shows. Each answer below agrees with `slice_edges`. "Exact" means the equal slices that a user would work out by hand.

| Parameter | Call | With exact slices | What the package did |
|-|-|-|-|
| numeric, 0.1 to 0.5 | Saved runs 0.11, 0.21, 0.31, 0.41, to 1 digit | 0.1, 0.2, 0.3, 0.4 | Refused: "one of its slices has no 1-digit number in it" |
| the same | Saved runs 0.15, 0.299, 0.35, 0.45, to 2 digits | 0.299 becomes 0.29 | It became 0.3, with no warning. So two runs are from 0.3 up to 0.4, and none is from 0.2 up to 0.3. |
| the same | `from_runs` of 0.1, 0.2, 0.3, 0.4 | Accepted | Refused, though 0.15, 0.3, 0.35, 0.45 is accepted |
| logarithmic, 1 to 100,000 | Saved runs 2, 10.4, 104, 3000, 10400, to 1 digit | 2, 10, 100, 3000, 10000 | 2, 20, 200, 3000, 20000 |

It isn't rare. Forty runs from 0.1 to 0.5, rounded to 3 digits, left an exact slice empty for 513 of 1,000 seeds. To 2 digits they were refused for all 200 seeds tried, though each exact slice has such a number. So were 50 runs from 0 to 50, and 100 runs from 0 to 100.

**2. Doubling with the first plan's seed, and `tries: 0`, can repeat every trial.** Make 40 runs of four whole parameters from 1 to 10, with `random.new(2027)` and `tries: 0`. Save and load them, and double with a fresh `random.new(2027)` and `tries: 0`. The 80 runs are only 40 different trials. With seed 1 for the doubling, or with the default tries, all 80 differ. README.md warns of repeats in such plans, and the spacing is 0, but a program with one fixed seed would do just this.

### What I tried
All of it went through a separate program that added the package with `stet add`.
- 8,000 random plans of all six kinds, each then doubled, rounded, saved as JSON and loaded in a random order. They had tiny, huge and very narrow ranges, -0, a billion steps, and odd names and categories. The 36,586 plans that resulted agreed with a model in Python's exact fractions and decimals on cover, kept runs and rounding, and so did each refusal to round. Both scores agreed to 1e-9, on plans of up to 50 runs with no very narrow logarithmic range. Nothing panicked.
- Saved runs that were empty, cut short, out of range, of the wrong kind or had a repeated key, and bad counts of runs and digits. Each was refused with a sentence. 2^47 runs stops the program for want of memory, as the documents say.
- Known answers and many ties. The search found the full 3 × 3 × 3, 6 × 6, 20 × 20 and 2^5 grids for all ten seeds. On a 10 × 10 × 10 grid it repeated up to 23 of 1,000 trials, as README.md allows.
- Times, which match README.md's: 10,000 runs of ten parameters took 14 s, and 37 s to double. Ties were no slower, and 1,000 parameters or 20,000 categories took seconds.
- README.md's example of rounding, for 100 seeds. It was never refused, and the second rounding moved no old run.
- The demo. It prints numbers rounded by hand and saves the long ones, so its printed temperatures fill only 39 of the 40 slices. It would be a better example with `rounded`.

## 2027-01-07, a second review, of 3cc0579
**No bug found.** I looked where the first review didn't, mostly at what the search does to a plan. Three things that the documents allow could hurt a user, and are for the owner to decide. The first review's two are still open.

### For the owner
**1. With many categories, the swaps can empty the middle of the ranges.** Make 40 runs of two numeric parameters from 0 to 1 and then ten categories, with `random.new(1)`. No run has both numbers from 0.25 up to 0.75, though that's a quarter of the area, and `tries: 0` puts nine there. Nothing warns of it, since both scores get better: the spacing goes from 0.07 to 0.55, and the correlation from 0.08 to 0.04. Every rule holds, and the spec does ask for the closest pair to be pushed apart, but an engineer would expect to have tried some middling settings. Over seeds 0 to 99:

| Categories | Runs in the middle, on average | Plans with none there |
|-|-|-|
| any number, with `tries: 0` | 10.2 | 0 |
| 3 | 9.9 | 0 |
| 5 | 7.9 | 0 |
| 10 | 3.1 | 6 |
| 20 | 2.4 | 3 |

**2. Doubling a small plan with no numeric range often repeats a trial that needn't be repeated.** README.md says that it may. Unlike the first review's case, these have the default tries and carry on with the same generator. For every seed, `from_runs` accepted a doubling of the same old runs that has no repeat, and 500,000 tries did no better than the default.

| Parameters | Runs | Of seeds 0 to 99 | Example |
|-|-|-|-|
| Three categories, and a whole number from 1 to 5 | 7, then 14 | 40 repeated a trial, and 36 an old one | With seed 5, run 13 is run 0 again. |
| Six parameters of two categories each | 32, then 64 | 70 repeated from two to five trials, and 29 an old one | With seed 2, there are 61 different trials. |

**3. One try on a very large plan takes minutes.** README.md says that most of the time is the tries, and its list of what compares every pair leaves out `Plan.new`. But lowering `tries` only helps so far, unless it's to 0. For ten numeric parameters:

| Runs | `tries: 0` | `tries: 1` |
|-|-|-|
| 10,000 | 0.01 s | 0.5 s |
| 30,000 | 0.02 s | 6 s |
| 100,000 | 0.1 s | 168 s |

I didn't count it as a bug, since the package is for a few expensive trials.

### What I tried
All of it went through callers that aren't committed.
- The ticket's "seed for seed". 1,500 random plans of all six kinds, saved, loaded and doubled, had the same runs and scores as at 4c9684b, before rounding was added. Leaving out the save and load changed nothing, and nor did a development build.
- Other targets. 200 plans, rounded, saved, loaded and doubled, gave the same runs, scores and logarithmic edges natively, in JavaScript and in Wasm.
- Printing. 156,000 rounded numbers, from ranges as wide as 1e-320 to 1.7e308, printed in a string with no more digits than were asked for, and read back exactly.
- The search on 16 mixes of parameters, at 8, 16 and 40 runs, for 100 seeds each. On 13 more mixes, it never tied two categorical or whole parameters together. Apart from item 2, doubling repeated no trial on 12 small grids, for 100 seeds each, and filled a 2^4 grid for 97 seeds.
- The very narrow logarithmic ranges that the first review left out. The spacing is off by up to 1e-7 when the bounds differ by a billionth, and by 1e-4 at a trillionth. No correlation was NaN.
- Saved runs given twice, with NaN, infinity, null or text for a number, or with two kinds in one value. Each was refused. Reordering the parameters or categories was accepted. A changed range is accepted if the runs happen to cover it, as README.md's rule says: 35 of 100 four-run plans from 600 to 900 loaded as 600 to 950.
- Sizes. One run doubled 17 times, with rounding, saving and loading after each, took 2 s. Rounding, saving and loading a million runs of extreme numbers took 7 s, and four runs of 50,000 parameters took under 1 s.
- README.md's first example, which runs as it's written.
