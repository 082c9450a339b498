// Measures how strongly a plan's numeric parameters move together.

import math
import ./column { Column }
import ./range { Range }
import ./spacing { have_size }
import ./value { Value }

// Returns the largest absolute Pearson correlation between two numeric columns, or none if there
// aren't two. It takes three runs for a correlation to say anything, since two are always in line.
pub fn largest(columns: [Column], run_count: Size) -> F64? {
  proved require have_size(columns, run_count)

  if run_count < 3 { return none }

  var earlier = List<List<F64>>(), strongest: F64? = none
  for column in columns {
    invariant every other in earlier { other.size == run_count }

    :slices(slices) = column.axis else continue
    scores = standardized(slices.range, column.values)
    for other in earlier {
      // Rounding can take a perfect correlation just past 1.
      strength = min(math.dot(scores, other).abs(), 1.0)
      strongest = max(strongest else strength, strength)
    }

    earlier.push(scores)
  }

  strongest
}

// Centers the values and scales them to a length of 1, so that a dot product is a correlation.
fn standardized(range: Range, values: [Value]) -> List<F64> {
  proved require values.all(value => value is :number(_))
  claim result.size == values.size

  fractions = values.map(value => range.fraction_of(value.as_number()))
  mean = math.sum(fractions) / F64(fractions.size)
  offsets = fractions.map(fraction => fraction - mean)
  length = math.dot(offsets, offsets).sqrt()  // The values are in different slices, so it's not 0.
  offsets.map(offset => offset / length)
}
