// Looks for swaps that push close runs apart.
//
// Few swaps change the closest pair, so that pair alone would give the search little to follow. It
// lowers the plan's crowding instead, which is a sum over all pairs in which close ones weigh by
// far the most (Morris and Mitchell's criterion, with p = 8). That alone would empty the middle of
// some plans, so it passes over the swaps that middle.stet doesn't allow.

import random { Rng }
import ./column { Column }
import ./middle { Middle }
import ./neighbors { Neighbors }
import ./spacing { distances_from, gap, have_size }
import ./swap { Pair, improves_on, is_no_closer, try_swap }

// How often a try starts from the closest pair. More helps a large plan, and less a small one.
const closest_pair_share = 0.25

// A swap has to lower two runs' crowding by this share, so that rounding doesn't pass for a gain.
const least_gain = 1e-12

// Each try picks two runs, and swaps them in the column where that helps most, if it helps in any.
// The first `fixed` runs are never moved, but the others are kept away from them.
pub fn improve(edit columns: [Column], run_count: Size, fixed: Size, tries: Size, edit rng: Rng) {
  proved require fixed <= run_count and have_size(columns, run_count)
  claim improves_on(columns, old columns, run_count, fixed)
  claim if tries == 0 { identical(columns, old columns) }

  if tries == 0 or run_count - fixed < 2 { return }

  var neighbors = Neighbors.new(run_count, fixed)
  var middle = Middle.new(columns, run_count)
  var closest = neighbors.closest_pair(columns)
  spec var previous = columns
  for _ in 0..tries {
    invariant improves_on(columns, old columns, run_count, fixed)

    // The rule is about each swap, so a try can't give back what earlier ones gained.
    invariant is_no_closer(columns, previous, run_count)

    spec previous = columns
    runs = pick_runs(fixed, run_count, closest, edit rng)
    at = best_column(columns, run_count, runs, middle) else continue
    if try_swap(edit columns, run_count, at, runs, closest) {
      neighbors.note_move(columns, runs.a)
      neighbors.note_move(columns, runs.b)
      middle.note_move(columns, runs.a)
      middle.note_move(columns, runs.b)
      closest = neighbors.closest_pair(columns)
    }
  }
}

// Returns two different runs that may move.
fn pick_runs(fixed: Size, run_count: Size, closest: Pair, edit rng: Rng) -> Pair {
  require run_count - fixed >= 2
  claim result.a >= fixed and result.b >= fixed

  free = run_count - fixed
  crowded = if rng.chance(0.5) { closest.a } else { closest.b }
  a = if crowded >= fixed and rng.chance(closest_pair_share) {
    crowded
  } else {
    fixed + rng.below(free)
  }

  other = fixed + rng.below(free - 1)
  Pair { a, b: if other < a { other } else { other + 1 } }
}

// Returns the column in which swapping two runs would lower the crowding most, if any that the
// middle allows would.
fn best_column(columns: [Column], run_count: Size, runs: Pair, middle: Middle) -> Size? {
  proved require have_size(columns, run_count)
  require runs.a < run_count, runs.b < run_count

  from_a = distances_from(columns, run_count, runs.a)
  from_b = distances_from(columns, run_count, runs.b)

  // A swap only changes the distances from these two runs to the others.
  var lowest = 0.0, best: Size? = none
  for other in 0..run_count {
    if other != runs.a and other != runs.b {
      lowest += crowding(from_a[other]) + crowding(from_b[other])
    }
  }

  for at, column in columns {
    a = column.positions[runs.a]
    b = column.positions[runs.b]
    if a == b { continue }

    var total = 0.0
    for other, position in column.positions {
      if other == runs.a or other == runs.b { continue }

      // The old gap comes off first, so that a small new one isn't lost in rounding.
      (gap_a, gap_b) = (gap(a, position), gap(b, position))
      total += crowding(from_a[other] - gap_a + gap_b) + crowding(from_b[other] - gap_b + gap_a)
      if total >= lowest { break }
    }

    if total < lowest * (1.0 - least_gain) and middle.allows(columns, at, runs) {
      (lowest, best) = (total, at)
    }
  }

  best
}

// What a pair adds to the crowding. The 2^-48 keeps that finite for two runs that are the same.
fn crowding(squared_distance: F64) -> F64 {
  squared = squared_distance + 1.0 / F64(1 << 48)
  fourth = squared * squared
  1.0 / (fourth * fourth)
}
