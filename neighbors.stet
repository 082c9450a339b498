// Keeps track of the closest pair during a search, without comparing every pair after each swap.

import ./column { Column }
import ./spacing { distance, distances_from, have_size }
import ./swap { Pair }

// `bounds[run]` is never more than the distance from that run to its nearest neighbor. It's left
// too low when a neighbor moves away, and is only made exact once it's the lowest of all.
pub type Neighbors { pub readonly run_count: Size, fixed: Size, bounds: List<F64> }
  where bounds.size == run_count and fixed < run_count and run_count >= 2

// The first `fixed` runs never move.
pub fn Neighbors.new(run_count: Size, fixed: Size) -> Neighbors {
  require fixed < run_count, run_count >= 2

  Neighbors { run_count, fixed, bounds: List.filled(run_count, 0.0) }
}

// Call this for each run whose values have changed.
pub fn Neighbors.note_move(edit self, columns: [Column], run: Size) {
  require run < @run_count
  proved require have_size(columns, @run_count)

  // The run is 0 from itself, so its own bound is reset too.
  for other, apart in distances_from(columns, @run_count, run) {
    @bounds[other] = min(@bounds[other], apart)
  }
}

// Returns the closest of the pairs that have a run that may move.
pub fn Neighbors.closest_pair(edit self, columns: [Column]) -> Pair {
  proved require have_size(columns, @run_count)

  // A pass that doesn't return makes one more bound exact, and that can only happen once for each.
  spec var is_exact = List.filled(@run_count, false)
  for pass in 0..@run_count + 1 {
    invariant every run, exact in is_exact {
      if exact { is_nearest(columns, @run_count, run, @bounds[run]) }
    }

    invariant is_exact.count(exact => exact) == pass

    lowest = @bounds[@fixed..].find_min_by(bound => bound) else never
    run = @fixed + lowest
    var distances = distances_from(columns, @run_count, run)
    distances[run] = F64.infinity()
    nearest = distances.find_min_by(apart => apart) else never
    if distances[nearest] == @bounds[run] { return Pair { a: run, b: nearest } }
    @bounds[run] = distances[nearest]
    spec is_exact[run] = true
  }

  never
}

// This is the distance from a run to its nearest neighbor.
spec fn is_nearest(columns: [Column], run_count: Int, run: Int, apart: F64) -> Bool {
  (every other in 0..run_count { other == run or distance(columns, run, other) >= apart })
    and any other in 0..run_count { other != run and distance(columns, run, other) == apart }
}
