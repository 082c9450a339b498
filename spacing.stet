// Measures how far apart runs are. Every distance here is squared, and a whole range counts as 1.

import ./axis { Position, range_of }
import ./categories { index_of }
import ./column { Column }
import ./parameter { Parameter, levels_of }
import ./run { Run }
import ./value { Value }

// What one parameter adds to the distance between two runs. The cap makes any two different
// categories equally far apart, and never affects a number.
pub fn gap(a: Position, b: Position) -> F64 {
  claim identical(result, squared_gap(a, b))

  apart = if a < b { b - a } else { a - b }
  if apart < 1.0 { apart * apart } else { 1.0 }
}

// Returns the distance from one run to each run, including itself.
pub fn distances_from(columns: [Column], run_count: Size, run: Size) -> List<F64> {
  proved require run < run_count and have_size(columns, run_count)
  claim result.size == run_count
  claim every other in 0..run_count { result[other] == distance(columns, run, other) }
  claim every other in 0..run_count { result[other] < F64.infinity() } by {
    distance_is_bounded(columns, run, other)
  }

  var totals = List.filled(run_count, 0.0)
  for done, column in columns {
    invariant every other in 0..run_count {
      identical(totals[other], distance(columns[..done], run, other))
    }

    add_gaps(edit totals, column.positions, column.positions[run])
  }

  totals
}

fn add_gaps(edit totals: [F64], positions: [Position], from: Position) {
  require totals.size == positions.size
  claim every run, total in totals {
    identical(total, (old totals)[run] + squared_gap(from, positions[run]))
  }

  for run, position in positions { totals[run] += gap(from, position) }
}

// Returns the distance between the closest pair of runs, or none if there's no pair.
pub fn smallest(columns: [Column], run_count: Size) -> F64? {
  proved require have_size(columns, run_count)
  claim (result is none) == (run_count < 2)
  claim if result is some(least) { is_smallest(columns, run_count, least) }

  var least: F64? = none
  for run in 1..run_count {
    invariant (least is none) == (run == 1)
    invariant if least is some(so_far) { is_smallest(columns, run, so_far) }

    distances = distances_from(columns, run_count, run)
    nearest = distances[..run].min() else never
    least = min(least else nearest, nearest)
  }

  least
}

// The claims are written in terms of these definitions, which are never compiled.

// Each column has this many runs.
pub spec fn have_size(columns: [Column], run_count: Int) -> Bool {
  every column in columns {
    column.values.size == run_count and column.positions.size == run_count
  }
}

pub spec fn squared_gap(a: F64, b: F64) -> F64 {
  claim 0.0 <= result <= 1.0

  apart = if a < b { b - a } else { a - b }
  if apart < 1.0 { apart * apart } else { 1.0 }
}

pub spec fn distance(columns: [Column], a: Int, b: Int) -> F64 {
  claim result >= 0.0

  last = columns.last() else return 0.0
  distance(columns[..columns.size - 1], a, b)
    + squared_gap(last.positions.get(a) else 0.0, last.positions.get(b) else 0.0)
}

// No two runs are closer than `least`.
pub spec fn are_apart(columns: [Column], run_count: Int, least: F64) -> Bool {
  every a in 0..run_count {
    every b in 0..a { distance(columns, a, b) >= least }
  }
}

pub spec fn is_smallest(columns: [Column], run_count: Int, least: F64) -> Bool {
  are_apart(columns, run_count, least) and any a in 0..run_count {
    any b in 0..a { distance(columns, a, b) == least }
  }
}

// Each column adds at most 1, and the 2 allows for rounding.
proof fn distance_is_bounded(columns: [Column], a: Int, b: Int) {
  require columns.size <= 1 << 48
  claim distance(columns, a, b) <= 2.0 * F64(columns.size) < F64.infinity()

  if columns.last() is some(last) {
    rest = columns[..columns.size - 1]
    distance_is_bounded(rest, a, b)
    sum_is_bounded(
      distance(rest, a, b),
      squared_gap(last.positions.get(a) else 0.0, last.positions.get(b) else 0.0),
      columns.size,
    )
  }
}

proof fn sum_is_bounded(total: F64, share: F64, count: Int) {
  require 1 <= count <= 1 << 48 and 0.0 <= total <= 2.0 * F64(count - 1) and 0.0 <= share <= 1.0
  claim total + share <= 2.0 * F64(count) < F64.infinity()
}

pub proof fn distance_is_symmetric(columns: [Column], a: Int, b: Int) {
  claim distance(columns, a, b) == distance(columns, b, a)

  if columns.last() is some(last) {
    gap_is_symmetric(last.positions.get(a) else 0.0, last.positions.get(b) else 0.0)
    distance_is_symmetric(columns[..columns.size - 1], a, b)
  }
}

proof fn gap_is_symmetric(a: F64, b: F64) { claim squared_gap(a, b) == squared_gap(b, a) }

pub spec fn is_unmoved(columns: [Column], before: [Column], run: Int) -> Bool {
  columns.size == before.size and every i, column in columns {
    identical(column.positions.get(run), before[i].positions.get(run))
  }
}

pub proof fn unmoved_runs_stay_apart(columns: [Column], before: [Column], a: Int, b: Int) {
  claim if is_unmoved(columns, before, a) and is_unmoved(columns, before, b) {
    distance(columns, a, b) == distance(before, a, b)
  }

  if columns.size > 0 and before.size > 0 {
    unmoved_runs_stay_apart(columns[..columns.size - 1], before[..before.size - 1], a, b)
  }
}

// The distance again, worked out from just the declarations and two runs that a caller holds.
pub spec fn distance_between(parameters: [Parameter], a: Run, b: Run) -> F64 {
  claim result >= 0.0

  last = parameters.last() else return 0.0
  distance_between(parameters[..parameters.size - 1], a, b)
    + gap_between(last, a.values.get(last.name), b.values.get(last.name))
}

spec fn are_alike(parameters: [Parameter], run: Run, other: Run) -> Bool {
  every parameter in parameters {
    identical(run.values.get(parameter.name), other.values.get(parameter.name))
  }
}

pub proof fn alike_runs_are_as_far_apart(parameters: [Parameter], a: Run, b: Run, c: Run, d: Run) {
  require are_alike(parameters, a, c) and are_alike(parameters, b, d)
  claim identical(distance_between(parameters, a, b), distance_between(parameters, c, d))

  if parameters.size > 0 {
    alike_runs_are_as_far_apart(parameters[..parameters.size - 1], a, b, c, d)
  }
}

pub spec fn runs_are_apart(parameters: [Parameter], runs: [Run], least: F64) -> Bool {
  every a in 0..runs.size {
    every b in 0..a { distance_between(parameters, runs[a], runs[b]) >= least }
  }
}

spec fn gap_between(parameter: Parameter, a: Value?, b: Value?) -> F64 {
  if range_of(parameter) is some(range) and a is some(:number(x)) and b is some(:number(y)) {
    return squared_gap(range.fraction_of(x), range.fraction_of(y))
  }

  if levels_of(parameter) is some(levels) and a is some(first) and b is some(second) {
    return squared_gap(levels.place_of(first), levels.place_of(second))
  }

  if a == b { 0.0 } else { 1.0 }
}

proof fn gap_is_between_values(column: Column, a: Int, b: Int) {
  require 0 <= a < column.values.size and 0 <= b < column.values.size
  claim squared_gap(column.positions[a], column.positions[b])
    == gap_between(column.parameter, column.values.get(a), column.values.get(b))

  if column.axis is :categories(names) {
    category_gap(index_of(names, column.values[a]), index_of(names, column.values[b]))
  }
}

proof fn category_gap(a: Int, b: Int) {
  require 0 <= a < 1 << 32 and 0 <= b < 1 << 32
  claim squared_gap(F64(2 * a), F64(2 * b)) == if a == b { 0.0 } else { 1.0 }

  prove if a < b { F64(2 * a) < F64(2 * b) and F64(2 * b) - F64(2 * a) >= 1.0 }
  prove if b < a { F64(2 * b) < F64(2 * a) and F64(2 * a) - F64(2 * b) >= 1.0 }
}

pub proof fn distance_is_between_runs(
  columns: [Column],
  parameters: [Parameter],
  runs: [Run],
  a: Int,
  b: Int,
) {
  require 0 <= a < runs.size and 0 <= b < runs.size and have_size(columns, runs.size)
  require columns.size == parameters.size and every at, column in columns {
    identical(column.parameter, parameters[at])
      and identical(runs[a].values.get(column.parameter.name), column.values.get(a))
      and identical(runs[b].values.get(column.parameter.name), column.values.get(b))
  }

  claim distance(columns, a, b) == distance_between(parameters, runs[a], runs[b])

  if columns.size > 0 {
    last = columns.size - 1
    gap_is_between_values(columns[last], a, b)
    distance_is_between_runs(columns[..last], parameters[..last], runs, a, b)
  }
}
