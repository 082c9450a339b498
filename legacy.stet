// The edges as earlier versions worked them out, in floats.
//
// Saved runs may rely on these down to the last bit, so this file must never change its answers.
// That's why it doesn't call Range.number_at, which has other jobs and may be changed for them.

import ./range { Range }

// Returns the edge that's top / bottom of the way from low to high.
pub fn number_at(range: Range, top: Size, bottom: Size) -> F64 {
  Range { scale, low, high } = range
  fraction = F64(top) / F64(bottom)
  match scale {
    :linear if (high - low).is_finite() => low + (high - low) * fraction
    :linear => low * (1.0 - fraction) + high * fraction
    :logarithmic if (high / low).is_finite() => low * (high / low).pow(fraction)
    :logarithmic => low.pow(1.0 - fraction) * high.pow(fraction)
  }
}
