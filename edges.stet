// Works out where a range's slices meet. The bounds are read as the shortest decimals that print
// them, since arithmetic on their floats gives 0.30000000000000004 where 0.3 belongs.

import ./decimals { Written }
import ./geometric { Curve }
import ./legacy
import ./linear { Line }
import ./range { Range }

// Earlier versions worked the edges out in floats. A parameter only goes by those legacy edges if
// its saved runs need them.
pub type Edging = exact | legacy

// What all of a range's edges have in common, which would be slow to work out for each.
pub type Ruler { range: Range, method: Method }

type Method = legacy | linear(Line) | geometric(Curve) | bad_bounds

pub fn Ruler.new(range: Range, edging: Edging) -> Ruler {
  method: Method = match edging {
    :exact => exact_method(range) else :bad_bounds
    :legacy => :legacy
  }

  Ruler { range, method }
}

// Returns none for bounds that aren't finite, or aren't positive on a logarithmic scale. Those were
// refused when they were declared, but the prover can't tell that from their digits.
fn exact_method(range: Range) -> Method? {
  (low, high) = (try Written.of(range.low), try Written.of(range.high))
  match range.scale {
    :linear => Method.linear(Line.between(low, high))
    :logarithmic if low.digits > 0 and high.digits > 0 => Method.geometric(Curve.between(low, high))
    :logarithmic => none
  }
}

// Returns one of the edges of `count` slices, which are numbered from 0 at the low bound.
pub fn Ruler.edge(self, index: Int, count: Size) -> F64 {
  if index <= 0 { return @range.low }
  if index >= count { return @range.high }

  (top, bottom) = reduced(index, count)
  match @method {
    :legacy => legacy.number_at(@range, top, bottom)
    :linear(line) => line.number_at(top, bottom)
    :geometric(curve) => curve.number_at(top, bottom)
    :bad_bounds => F64.nan()  // Slices.cut refuses edges that don't rise.
  }
}

// The claims speak of this, and the code keeps a Ruler for all of a range's edges.
pub fn edge(range: Range, edging: Edging, index: Int, count: Size) -> F64 {
  claim never panics

  Ruler.new(range, edging).edge(index, count)
}

// Cancels the twos in a fraction. 2/6 and 1/3 would give the same edge anyway, but this lets the
// prover see that a doubled plan has the edges that a rebuilt one gets.
fn reduced(index: Size, count: Size) -> (Size, Size) {
  require 0 < index < count
  claim 0 < result.0 < result.1
  claim result.0 == without_twos(index, count).0 and result.1 == without_twos(index, count).1

  var top = index, bottom = count
  while top > 0 and top % 2 == 0 and bottom % 2 == 0 {
    decreases top

    (top, bottom) = (top / 2, bottom / 2)
  }

  (top, bottom)
}

// The claims are written in terms of these definitions, which are never compiled.

spec fn without_twos(top: Int, bottom: Int) -> (Int, Int) {
  if top > 0 and top % 2 == 0 and bottom % 2 == 0 {
    without_twos(top / 2, bottom / 2)
  } else {
    (top, bottom)
  }
}

pub proof fn doubling_keeps_edge(range: Range, edging: Edging, index: Int, count: Int) {
  require 0 <= index <= count <= 1 << 48
  claim identical(edge(range, edging, 2 * index, 2 * count), edge(range, edging, index, count))
}
