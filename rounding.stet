// Rounds a range's values to a few significant digits, and keeps each in its own slice.

import ./decimals { Digits, either_side, prints_within }
import ./slices { Slices }
import ./value { Value }

// Rounds each value within its own slice. Returns none if a slice has no number that short.
pub fn round_all(slices: Slices, values: [Value], digits: Digits) -> List<Value>? {
  proved require slices.are_each_used_once(values)
  claim (result is not none) == values.all(value => rounding_of(slices, value, digits) is not none)
  claim if result is some(rounded) {
    rounded.size == values.size
      and slices.are_each_used_once(rounded)
      and every run, value in rounded {
        identical(rounding_of(slices, values[run], digits), value) and is_short(value, digits)
      }
  }

  var rounded = List<Value>()
  for done, value in values {
    invariant rounded.size == done and rounded.all(earlier => slices.spans(earlier))
    invariant every slice in 0..slices.count() {
      slices.uses_of(slice, rounded) == slices.uses_of(slice, values[..done])
    }

    // Each value so far has followed the rule.
    invariant every run, earlier in rounded {
      identical(rounding_of(slices, values[run], digits), earlier) and is_short(earlier, digits)
    }

    rounded.push(try round(slices, value, digits))
  }

  rounded
}

// The nearer number may be in the next slice, which has a run already, or outside the range.
fn round(slices: Slices, value: Value, digits: Digits) -> Value? {
  proved require slices.spans(value)
  claim identical(result, rounding_of(slices, value, digits))
  claim if result is some(rounded) { slices.spans(rounded) and is_short(rounded, digits) }
  claim if result is some(rounded) {
    every slice in 0..slices.count() { slices.holds(slice, rounded) == slices.holds(slice, value) }
  }

  (nearer, further) = either_side(value.as_number(), digits) else return value
  slice = slices.find(value)
  if slices.find(:number(nearer)) == slice { return Value.number(nearer) }
  if slices.find(:number(further)) == slice { return Value.number(further) }
  none
}

// The claims are written in terms of these definitions, which are never compiled.

pub spec fn is_short(value: Value, digits: Int) -> Bool {
  value is :number(number) and prints_within(number, digits)
}

pub spec fn rounding_of(slices: Slices, value: Value, digits: Digits) -> Value? {
  :number(number) = value else return none
  Value.number(try rounded_within(slices.edges, number, digits))
}

// The rule for rounding. A short number stays. Any other becomes the nearer of the two on either
// side of it, or else the further, so long as it doesn't cross an edge.
pub spec fn rounded_within(edges: [F64], number: F64, digits: Digits) -> F64? {
  if prints_within(number, digits) { return number }

  nearer = decimals.nearer(number, digits)
  further = decimals.further(number, digits)
  if share_a_slice(edges, number, nearer) { return nearer }
  if share_a_slice(edges, number, further) { return further }
  none
}

pub spec fn share_a_slice(edges: [F64], a: F64, b: F64) -> Bool {
  any slice in 0..edges.size - 1 {
    edges[slice] <= a < edges[slice + 1] and edges[slice] <= b < edges[slice + 1]
  }
}
