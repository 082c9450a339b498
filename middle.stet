// Keeps the search from emptying the middle of the ranges.
//
// Runs of different categories are far apart whatever their numbers are. So where only a few runs
// share a category, the search would send them all to the edges, and both scores would improve. A
// switch, which is any other parameter with just two values, does the same.

import ./column { Column }
import ./spacing { have_size }
import ./swap { Pair }

// Each zone reaches this far from halfway, in every range. There are several, so that the runs
// can't just line up inside the rim of one.
const reaches = [0.25, 0.2, 0.15, 0.1]

// A zone's share is as many runs as chance puts there on average. Swaps leave it this much of that.
const kept_share = 0.9

pub type Middle { zones: List<Zone> }

type Zone {
  reach: F64,
  narrowed_by: Set<Size>,  // The columns in which a run has to be within reach, to be in the zone.
  least: F64,              // Swaps can't take the zone below this many runs.
  runs: Set<Size>,
}

pub fn Middle.new(columns: [Column], run_count: Size) -> Middle {
  proved require have_size(columns, run_count)

  // Without a divider, every run pushes on the others, and the search is left alone.
  if not columns.any(column => is_divider(column)) { return Middle { zones: [] } }

  var middle = Middle { zones: reaches.map(reach => Zone.empty(columns, run_count, reach)) }
  for run in 0..run_count { middle.note_move(columns, run) }
  middle
}

// Whether a column splits the runs into groups that are far apart, and has no middle of its own.
fn is_divider(column: Column) -> Bool {
  match column.axis {
    :categories(_) => true
    :levels(levels) => levels.count() == 2

    // A range of about ten floats is so coarse that four runs can all be near its ends.
    :slices(_) => not column.positions.any(position => is_near_halfway(position, reaches[0]))
  }
}

// Call this for each run whose values have changed.
pub fn Middle.note_move(edit self, columns: [Column], run: Size) {
  proved require every column in columns { run < column.positions.size }

  for edit zone in @zones {
    if zone.has(columns, run) { zone.runs.add(run) } else { zone.runs.swap_remove(run) }
  }
}

// Whether two runs may swap in a column. A zone that's down to its least can't lose another run.
pub fn Middle.allows(self, columns: [Column], at: Size, runs: Pair) -> Bool {
  proved require every column in columns { max(runs.a, runs.b) < column.positions.size }

  @zones.all(zone => {
    if F64(zone.runs.size) > zone.least { return true }

    before = Int(zone.runs.has(runs.a)) + Int(zone.runs.has(runs.b))
    after = Int(zone.would_have(columns, runs.a, at, runs.b))
      + Int(zone.would_have(columns, runs.b, at, runs.a))
    after >= before
  })
}

fn Zone.empty(columns: [Column], run_count: Size, reach: F64) -> Zone {
  var narrowed_by = Set<Size>(), share = F64(run_count)
  for at, column in columns {
    if is_divider(column) { continue }

    // A column with a few levels may have none in a small zone, and would only keep it empty.
    near = column.positions.count(position => is_near_halfway(position, reach))
    if near > 0 {
      narrowed_by.add(at)
      share *= F64(near) / F64(run_count)
    }
  }

  Zone { reach, narrowed_by, least: (kept_share * share).floor(), runs: Set() }
}

fn Zone.has(self, columns: [Column], run: Size) -> Bool {
  proved require every column in columns { run < column.positions.size }

  every at, column in columns { @admits(at, column.positions[run]) }
}

// Whether a run would be in the zone if it had the `other` run's value in the column `swapped`.
fn Zone.would_have(self, columns: [Column], run: Size, swapped: Size, other: Size) -> Bool {
  proved require every column in columns { max(run, other) < column.positions.size }

  every at, column in columns {
    @admits(at, column.positions[if at == swapped { other } else { run }])
  }
}

fn Zone.admits(self, at: Size, position: F64) -> Bool {
  is_near_halfway(position, @reach) or not @narrowed_by.has(at)
}

fn is_near_halfway(position: F64, reach: F64) -> Bool { (position - 0.5).abs() <= reach }
