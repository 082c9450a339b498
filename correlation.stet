// Measures how strongly a plan's numeric parameters move together.

import math
import ./axis { Position }
import ./column { Column }
import ./spacing { have_size }

// Returns the largest absolute Pearson correlation between two numeric columns, or none if there
// aren't two. It takes three runs for a correlation to say anything, since two are always in line.
pub fn largest(columns: [Column], run_count: Size) -> F64? {
  proved require have_size(columns, run_count)

  if run_count < 3 { return none }

  var earlier = List<List<F64>>(), strongest: F64? = none
  for column in columns {
    invariant every other in earlier { other.size == run_count }

    if column.axis is :categories(_) { continue }
    scores = standardized(column.positions)
    for other in earlier {
      // Rounding can take a perfect correlation just past 1.
      strength = min(math.dot(scores, other).abs(), 1.0)
      strongest = max(strongest else strength, strength)
    }

    earlier.push(scores)
  }

  strongest
}

// Centers the positions and scales them to a length of 1, so that a dot product is a correlation.
fn standardized(positions: [Position]) -> List<F64> {
  claim result.size == positions.size

  mean = math.sum(positions) / F64(positions.size)
  offsets = positions.map(position => position - mean)
  length = math.dot(offsets, offsets).sqrt()  // No cover has every run in one place, so it's not 0.
  offsets.map(offset => offset / length)
}
