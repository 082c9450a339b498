// Converts between a parameter's own numbers and fractions of the way through its range.

pub type Scale = linear | logarithmic

// Both bounds are finite, and on a logarithmic scale they're positive.
pub data Range { scale: Scale, low: F64, high: F64 }

// Returns the number that's this fraction of the way from low to high.
pub fn Range.number_at(self, fraction: F64) -> F64 {
  // The first formula of each pair is the more exact, but it overflows on the very widest ranges.
  match @scale {
    :linear if (@high - @low).is_finite() => @low + (@high - @low) * fraction
    :linear => @low * (1.0 - fraction) + @high * fraction
    :logarithmic if (@high / @low).is_finite() => @low * (@high / @low).pow(fraction)
    :logarithmic => @low.pow(1.0 - fraction) * @high.pow(fraction)
  }
}

// The inverse of number_at.
pub fn Range.fraction_of(self, number: F64) -> F64 {
  match @scale {
    :linear if (@high - @low).is_finite() => (number - @low) / (@high - @low)
    :linear => (number / 2.0 - @low / 2.0) / (@high / 2.0 - @low / 2.0)
    :logarithmic if (@high / @low).is_finite() => (number / @low).ln() / (@high / @low).ln()
    :logarithmic => (number.ln() - @low.ln()) / (@high.ln() - @low.ln())
  }
}
