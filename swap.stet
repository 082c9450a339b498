// The one way in which the search can move a value to another run. It only proposes swaps, so
// however it's tuned, it can't bring the closest pair closer.

import ./column { Column }
import ./spacing { are_apart, distance, distances_from, have_size, is_unmoved }

pub data Pair { a: Size, b: Size } where a != b

// Swaps two runs' values in one column, and keeps the swap only if that leaves both of them at
// least as far from every run as the `closest` pair were from each other. Returns whether it did.
//
// Naming a pair that isn't really the closest can only make this refuse more.
pub fn try_swap(
  edit columns: [Column],
  run_count: Size,
  at: Size,
  runs: Pair,
  closest: Pair,
) -> Bool {
  require at < columns.size, runs.a < run_count, runs.b < run_count
  require closest.a < run_count, closest.b < run_count
  proved require have_size(columns, run_count)
  claim improves_on(columns, old columns, run_count, min(runs.a, runs.b))

  least = distances_from(columns, run_count, closest.a)[closest.b]
  columns[at].swap(runs.a, runs.b)
  if is_clear(columns, run_count, runs.a, least) and is_clear(columns, run_count, runs.b, least) {
    proof clear_moves_are_safe(columns, old columns, run_count, runs, closest)
    return true
  }

  columns[at].swap(runs.a, runs.b)
  proof no_move_is_safe(columns, old columns, run_count)
  false
}

// Whether every other run is at least this far from a run.
fn is_clear(columns: [Column], run_count: Size, run: Size, least: F64) -> Bool {
  proved require run < run_count and have_size(columns, run_count) and least >= 0.0
  claim result == has_room(columns, run_count, run, least)

  for other, apart in distances_from(columns, run_count, run) {
    if other != run and apart < least { return false }
  }

  true
}

// The columns have the same first `fixed` runs as before, and their closest pair is no closer.
pub spec fn improves_on(columns: [Column], before: [Column], run_count: Int, fixed: Int) -> Bool {
  columns.size == before.size
    and have_size(columns, run_count)
    and (every i, column in columns { column.keeps(before[i], fixed) })
    and is_no_closer(columns, before, run_count)
}

pub spec fn is_no_closer(columns: [Column], before: [Column], run_count: Int) -> Bool {
  every least: F64 {
    if are_apart(before, run_count, least) { are_apart(columns, run_count, least) }
  }
}

// A pair either includes one of the two runs, and was checked, or is as far apart as it was.
proof fn clear_moves_are_safe(
  columns: [Column],
  before: [Column],
  run_count: Int,
  runs: Pair,
  closest: Pair,
) {
  require closest.a < run_count and closest.b < run_count
  require every run in 0..run_count {
    run == runs.a or run == runs.b or is_unmoved(columns, before, run)
  }

  require has_room(columns, run_count, runs.a, distance(before, closest.a, closest.b))
  require has_room(columns, run_count, runs.b, distance(before, closest.a, closest.b))
  claim is_no_closer(columns, before, run_count)

  spacing.distance_is_symmetric(before, closest.a, closest.b)
  prove every a in 0..run_count {
    every b in 0..a {
      distance(columns, a, b) == distance(before, a, b)
        or distance(columns, a, b) >= distance(before, closest.a, closest.b)
    }
  } by {
    spacing.unmoved_runs_stay_apart(columns, before, a, b)
  }
}

proof fn no_move_is_safe(columns: [Column], before: [Column], run_count: Int) {
  require every run in 0..run_count { is_unmoved(columns, before, run) }
  claim is_no_closer(columns, before, run_count)

  prove every a in 0..run_count {
    every b in 0..a { distance(columns, a, b) == distance(before, a, b) }
  }
}

spec fn has_room(columns: [Column], run_count: Int, run: Int, least: F64) -> Bool {
  every other in 0..run_count { other == run or distance(columns, run, other) >= least }
}
