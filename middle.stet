// Keeps the search from emptying the middle of the ranges.
//
// Runs of different categories are far apart whatever their numbers are. So where only a few runs
// share a category, the search would send them all to the edges, and both scores would improve. A
// switch, which is any other parameter with just two values, does the same.

import ./column { Column }
import ./spacing { have_size }
import ./swap { Pair }

// Each zone reaches this far from halfway, in every range. There are several, so that the runs
// can't just line up inside the rim of one.
const reaches = [0.25, 0.2, 0.15, 0.1]

// A zone's share is as many runs as chance puts there on average. Swaps leave it this much of that.
const kept_share = 0.9

pub type Middle { zones: List<Zone> }

type Zone {
  reach: F64,
  bounds: Set<Size>,  // The columns that have a value in reach. Categories and switches have none.
  least: F64,
  runs: Set<Size>,
}

pub fn Middle.new(columns: [Column], run_count: Size) -> Middle {
  proved require have_size(columns, run_count)

  // Without a category or a switch, every run pushes on the others, and the search is left alone.
  zones = reaches.map(reach => Zone.empty(columns, run_count, reach))
  if zones[0].bounds.size == columns.size { return Middle { zones: [] } }

  var middle = Middle { zones }
  for run in 0..run_count { middle.note_move(columns, run) }
  middle
}

// Call this for each run whose values have changed.
pub fn Middle.note_move(edit self, columns: [Column], run: Size) {
  proved require every column in columns { run < column.positions.size }

  for edit zone in @zones {
    if zone.has(columns, run, run, none) { zone.runs.add(run) } else { zone.runs.swap_remove(run) }
  }
}

// Whether two runs may swap in a column. A zone that's down to its least can't lose another run.
pub fn Middle.allows(self, columns: [Column], at: Size, runs: Pair) -> Bool {
  proved require every column in columns { max(runs.a, runs.b) < column.positions.size }

  @zones.all(zone => {
    if F64(zone.runs.size) > zone.least { return true }

    before = Int(zone.runs.has(runs.a)) + Int(zone.runs.has(runs.b))
    after = Int(zone.has(columns, runs.a, runs.b, at)) + Int(zone.has(columns, runs.b, runs.a, at))
    after >= before
  })
}

fn Zone.empty(columns: [Column], run_count: Size, reach: F64) -> Zone {
  var bounds = Set<Size>(), share = F64(run_count)
  for at, column in columns {
    near = column.positions.count(position => is_near_halfway(position, reach))
    if near > 0 {
      bounds.add(at)
      share *= F64(near) / F64(run_count)
    }
  }

  Zone { reach, bounds, least: (kept_share * share).floor(), runs: Set() }
}

// Whether a run is in the zone, once it has the `other` run's value in the column `swapped`.
fn Zone.has(self, columns: [Column], run: Size, other: Size, swapped: Size?) -> Bool {
  proved require every column in columns { max(run, other) < column.positions.size }

  every at, column in columns {
    is_near_halfway(column.positions[if swapped == at { other } else { run }], @reach)
      or not @bounds.has(at)
  }
}

fn is_near_halfway(position: F64, reach: F64) -> Bool { (position - 0.5).abs() <= reach }
