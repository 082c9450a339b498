// Works out where a range's slices meet. The bounds are read as the shortest decimals that print
// them, since arithmetic on their floats gives 0.30000000000000004 where 0.3 belongs.

import ./decimals { Written }
import ./geometric { Curve }
import ./linear { Line }
import ./range { Range }

// Earlier versions worked the edges out in floats. A parameter only goes by those legacy edges if
// its saved runs need them.
pub type Edging = exact | legacy

// What all of a range's edges have in common, which would be slow to work out for each.
pub type Ruler { range: Range, method: Method }

type Method = floats | linear(Line) | geometric(Curve)

pub fn Ruler.new(range: Range, edging: Edging) -> Ruler {
  // Bounds that aren't finite, or aren't positive on a logarithmic scale, are refused before this.
  method: Method = match (edging, range.scale, Written.of(range.low), Written.of(range.high)) {
    (:exact, :linear, some(low), some(high)) => :linear(Line.between(low, high))
    (:exact, :logarithmic, some(low), some(high)) if low.digits > 0 and high.digits > 0 =>
      :geometric(Curve.between(low, high))
    else => :floats
  }

  Ruler { range, method }
}

// Returns one of the edges of `count` slices, which are numbered from 0 at the low bound.
pub fn Ruler.edge(self, index: Int, count: Size) -> F64 {
  if index <= 0 { return @range.low }
  if index >= count { return @range.high }

  (top, bottom) = reduced(index, count)
  match @method {
    :floats => @range.number_at(F64(top) / F64(bottom))
    :linear(line) => line.number_at(top, bottom)
    :geometric(curve) => curve.number_at(top, bottom)
  }
}

// The claims speak of this, and the code keeps a Ruler for all of a range's edges.
pub fn edge(range: Range, edging: Edging, index: Int, count: Size) -> F64 {
  claim never panics

  Ruler.new(range, edging).edge(index, count)
}

// Cancels the twos in a fraction. 2/6 and 1/3 would give the same edge anyway, but this lets the
// prover see that a doubled plan has the edges that a rebuilt one gets.
fn reduced(index: Size, count: Size) -> (Size, Size) {
  require 0 < index < count
  claim 0 < result.0 < result.1
  claim result.0 == without_twos(index, count).0 and result.1 == without_twos(index, count).1

  var top = index, bottom = count
  while top > 0 and top % 2 == 0 and bottom % 2 == 0 {
    decreases top

    (top, bottom) = (top / 2, bottom / 2)
  }

  (top, bottom)
}

// The claims are written in terms of these definitions, which are never compiled.

spec fn without_twos(top: Int, bottom: Int) -> (Int, Int) {
  if top > 0 and top % 2 == 0 and bottom % 2 == 0 {
    without_twos(top / 2, bottom / 2)
  } else {
    (top, bottom)
  }
}

pub proof fn doubling_keeps_edge(range: Range, edging: Edging, index: Int, count: Int) {
  require 0 <= index <= count <= 1 << 48
  claim identical(edge(range, edging, 2 * index, 2 * count), edge(range, edging, index, count))
}
