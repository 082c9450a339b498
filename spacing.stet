// Measures how far apart runs are. Every distance here is squared, and is in steps (see axis.stet).

import ./axis { Position, range_of, step_of, steps_in_range }
import ./column { Column }
import ./parameter { Parameter, max_parameters }
import ./run { Run }
import ./value { Value }

// What one parameter adds to the distance between two runs. The cap makes any two different
// categories equally far apart, and never affects a number.
pub fn gap(a: Position, b: Position) -> Int {
  claim result == exact_gap(a, b) and 0 <= result <= 1 << 48

  steps = min((a - b).abs(), steps_in_range)
  steps * steps
}

// Returns the distance from one run to each run, including itself.
pub fn distances_from(columns: [Column], run_count: Size, run: Size) -> List<Int> {
  proved require run < run_count and have_size(columns, run_count)
  claim result.size == run_count
  claim every other in 0..run_count { result[other] == distance(columns, run, other) }
  claim every apart in result { 0 <= apart <= columns.size * (1 << 48) }

  var totals = List.filled(run_count, 0)
  for done, column in columns {
    invariant totals.size == run_count and every total in totals { 0 <= total <= done * (1 << 48) }

    add_gaps(edit totals, column.positions, column.positions[run])
  }

  totals
}

fn add_gaps(edit totals: [Int], positions: [Position], from: Position) {
  require totals.size == positions.size
  proved require every total in totals { total < max_parameters * (1 << 48) }
  claim every run, total in totals { total == (old totals)[run] + exact_gap(from, positions[run]) }

  for run, position in positions { totals[run] += gap(from, position) }
}

// Returns the distance between the closest pair of runs, or none if there's no pair.
pub fn smallest(columns: [Column], run_count: Size) -> Int? {
  proved require have_size(columns, run_count)
  claim (result is none) == (run_count < 2)
  claim if result is some(least) { is_smallest(columns, run_count, least) }

  var least: Int? = none
  for run in 1..run_count {
    invariant (least is none) == (run == 1)
    invariant if least is some(so_far) { is_smallest(columns, run, so_far) }

    distances = distances_from(columns, run_count, run)
    nearest = distances[..run].min() else never
    least = min(least else nearest, nearest)
  }

  least
}

// Converts a squared distance in steps to a plain one, on which a whole range is 1.
pub fn in_ranges(squared: Int) -> F64 { F64(squared).sqrt() / F64(steps_in_range) }

// The claims are written in terms of these definitions, which are never compiled.

// Each column has this many runs, and there are few enough columns for a distance to fit in an Int.
pub spec fn have_size(columns: [Column], run_count: Int) -> Bool {
  columns.size <= max_parameters and every column in columns {
    column.values.size == run_count and column.positions.size == run_count
  }
}

pub spec fn exact_gap(a: Int, b: Int) -> Int { min((a - b) * (a - b), 1 << 48) }

pub spec fn distance(columns: [Column], a: Int, b: Int) -> Int {
  columns.sum(column => exact_gap(column.positions.get(a) else 0, column.positions.get(b) else 0))
}

// No two runs are closer than `least`.
pub spec fn are_apart(columns: [Column], run_count: Int, least: Int) -> Bool {
  every a in 0..run_count {
    every b in 0..a { distance(columns, a, b) >= least }
  }
}

pub spec fn is_smallest(columns: [Column], run_count: Int, least: Int) -> Bool {
  are_apart(columns, run_count, least) and not are_apart(columns, run_count, least + 1)
}

pub proof fn distance_is_symmetric(columns: [Column], a: Int, b: Int) {
  claim distance(columns, a, b) == distance(columns, b, a)
}

// Without one column's share, a distance has room for another.
pub proof fn distance_has_room(columns: [Column], at: Int, a: Int, b: Int) {
  require 0 <= at < columns.size
  require 0 <= a < columns[at].positions.size and 0 <= b < columns[at].positions.size
  claim distance(columns, a, b) - exact_gap(columns[at].positions[a], columns[at].positions[b])
    <= (columns.size - 1) * (1 << 48)
}

pub spec fn is_unmoved(columns: [Column], before: [Column], run: Int) -> Bool {
  columns.size == before.size
    and every i, column in columns { column.positions.get(run) == before[i].positions.get(run) }
}

// The distance again, worked out from just the declarations and two runs that a caller holds.
pub spec fn distance_between(parameters: [Parameter], a: Run, b: Run) -> Int {
  parameters.sum(
    parameter => gap_between(parameter, a.values.get(parameter.name), b.values.get(parameter.name))
  )
}

pub spec fn runs_are_apart(parameters: [Parameter], runs: [Run], least: Int) -> Bool {
  every a in 0..runs.size {
    every b in 0..a { distance_between(parameters, runs[a], runs[b]) >= least }
  }
}

spec fn gap_between(parameter: Parameter, a: Value?, b: Value?) -> Int {
  if range_of(parameter) is some(range) and a is some(:number(x)) and b is some(:number(y)) {
    steps = step_of(range, x) - step_of(range, y)
    return steps * steps
  }

  if a == b { 0 } else { 1 << 48 }
}

proof fn gap_is_between_values(column: Column, a: Int, b: Int) {
  require 0 <= a < column.values.size and 0 <= b < column.values.size
  claim exact_gap(column.positions[a], column.positions[b])
    == gap_between(column.parameter, column.values.get(a), column.values.get(b))

  (x, y) = (column.values[a], column.values[b])
  match column.axis {
    :slices(slices) => {
      if x is :number(first) and y is :number(second) {
        near_gap(step_of(slices.range, first), step_of(slices.range, second))
      }
    }
    :categories(_) => {
      prove range_of(column.parameter) is none
      prove if x == y {
        column.positions[a] == column.positions[b]
      } else {
        (column.positions[a] - column.positions[b]).abs() >= 1 << 24
      }
    }
  }
}

proof fn near_gap(a: Int, b: Int) {
  claim exact_gap(a, b) == if (a - b).abs() >= 1 << 24 { 1 << 48 } else { (a - b) * (a - b) }
  claim if (a - b).abs() <= 1 << 24 { exact_gap(a, b) == (a - b) * (a - b) }
}

pub proof fn distance_is_between_runs(
  columns: [Column],
  parameters: [Parameter],
  runs: [Run],
  a: Int,
  b: Int,
) {
  require 0 <= a < runs.size and 0 <= b < runs.size and have_size(columns, runs.size)
  require columns.size == parameters.size and every at, column in columns {
    identical(column.parameter, parameters[at])
      and identical(runs[a].values.get(column.parameter.name), column.values.get(a))
      and identical(runs[b].values.get(column.parameter.name), column.values.get(b))
  }

  claim distance(columns, a, b) == distance_between(parameters, runs[a], runs[b])

  if columns.size > 0 {
    last = columns.size - 1
    gap_is_between_values(columns[last], a, b)
    distance_is_between_runs(columns[..last], parameters[..last], runs, a, b)
  }
}
