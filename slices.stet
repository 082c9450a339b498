// Cuts a numeric range into slices, and draws one number from each.

import random { Rng }
import ./edges { Edging, Ruler, doubling_keeps_edge, edge }
import ./halves { other_half }
import ./range { Range }
import ./rising { is_rising, rises }
import ./value { Value }

// Slice i has the numbers from edges[i] up to, but not including, edges[i + 1]. The edges are kept,
// so that rounding can never leave a doubt about which slice a number is in.
pub type Slices {
  pub readonly range: Range,
  pub readonly edging: Edging,
  pub readonly edges: List<F64>,
}
  claim @edges.size >= 2 and is_rising(@edges)
  claim @edges[0] == @range.low and @edges[@edges.size - 1] == @range.high
  claim every index, at in @edges { identical(at, edge(@range, @edging, index, @edges.size - 1)) }

// Returns none if the range is so narrow that floats can't tell that many slices apart.
pub fn Slices.cut(range: Range, edging: Edging, count: Size) -> Slices? {
  require count >= 1
  claim (result is not none) == can_cut(range, edging, count)
  claim if result is some(slices) {
    slices.count() == count and identical(slices.range, range) and slices.edging == edging
  }

  ruler = Ruler.new(range, edging)
  edges = List.filled_by(count + 1, index => ruler.edge(index, count))
  if rises(edges) { Slices { range, edging, edges } } else { none }
}

pub fn Slices.count(self) -> Size { @edges.size - 1 }

// Cuts each slice in two. Returns none if floats can't tell the halves apart.
pub fn Slices.halved(self) -> Slices? {
  claim (result is not none) == can_cut(@range, @edging, 2 * @count())
  claim if result is some(halves) { halves.are_halves_of(self) }

  // The old edges are reused, so a number can only end up in one of its own slice's halves.
  count = 2 * @count()
  ruler = Ruler.new(@range, @edging)
  edges = List.filled_by(count + 1, index => {
    if index % 2 == 0 { @edges[index / 2] } else { ruler.edge(index, count) }
  })

  // They're the edges that cutting afresh gives, so a doubled plan can be saved and loaded.
  prove every index in 0..=count {
    identical(edges[index], edge(@range, @edging, index, count))
  } by {
    doubling_keeps_edge(@range, @edging, index / 2, @count())
  }

  if rises(edges) { Slices { range: @range, edging: @edging, edges } } else { none }
}

// Returns the slice that holds a value, or none if it isn't a number in the range.
pub fn Slices.find(self, value: Value) -> Size? {
  claim (result is not none) == @spans(value)
  claim every slice in 0..@count() { @holds(slice, value) == (result == slice) }
  claim if result is some(slice) { slice < @count() }

  :number(number) = value else return none
  if not (@range.low <= number < @range.high) { return none }
  @edges.partition_point(low_edge => low_edge <= number) - 1
}

// Whether there's one value in each slice, and none elsewhere.
pub fn Slices.accepts(self, values: [Value]) -> Bool {
  claim result == @are_each_used_once(values)

  var tally = List.filled(@count(), 0)
  for done, value in values {
    invariant tally.size == @count() and values[..done].all(earlier => @spans(earlier))
    invariant every slice in 0..@count() { tally[slice] == @uses_of(slice, values[..done]) }
    invariant every total in tally { total <= done }

    slice = @find(value) else return false
    tally[slice] += 1
  }

  tally.all(total => total == 1)
}

// Returns a number from each slice, in a random order.
pub fn Slices.draw_all(self, edit rng: Rng) -> List<Value> {
  claim result.size == @count() and @are_each_used_once(result)

  var values = List<Value>()
  for slice in 0..@count() {
    invariant values.size == slice and values.all(value => @spans(value))
    invariant every other in 0..@count() { @uses_of(other, values) == Int(other < slice) }

    values.push(@draw(slice, edit rng))
  }

  rng.shuffle(edit values)
  values
}

// Takes values that filled the slices before they were halved, and returns a number from each half
// that they leave empty, in a random order.
pub fn Slices.draw_other_halves(self, earlier: [Value], edit rng: Rng) -> List<Value> {
  proved require @has_one_in_each_pair(earlier)
  claim result.size == earlier.size and @are_each_used_once(earlier + result)

  var values = List<Value>()
  for done, value in earlier {
    invariant values.size == done and values.all(drawn => @spans(drawn))
    invariant every half in 0..@count() {
      @uses_of(half, values) == @uses_of(other_half(half), earlier[..done])
    }

    half = @find(value) else never
    values.push(@draw(other_half(half), edit rng))
  }

  rng.shuffle(edit values)
  values
}

// Returns a number from anywhere in a slice.
fn Slices.draw(self, slice: Size, edit rng: Rng) -> Value {
  require slice < @count()
  claim @spans(result)
  claim every other in 0..@count() { @holds(other, result) == (other == slice) }

  number = @range.number_at((F64(slice) + rng.float()) / F64(@count()))

  // Rounding can push a number just out of its slice.
  :number(if @edges[slice] <= number < @edges[slice + 1] { number } else { @edges[slice] })
}

// The claims are written in terms of these definitions, which are never compiled.

// The range has enough floats that each slice's edges differ.
pub spec fn can_cut(range: Range, edging: Edging, count: Int) -> Bool {
  count <= 1 << 56 and every slice in 0..count {
    edge(range, edging, slice, count) < edge(range, edging, slice + 1, count)
  }
}

// Cutting the range into as many slices as there are values leaves one of them in each.
pub spec fn are_one_to_a_slice(range: Range, edging: Edging, values: [Value]) -> Bool {
  values.size <= 1 << 56
    and values.all(value => is_between(value, range.low, range.high))
    and every slice in 0..values.size {
      values.count(
        value => is_between(
          value,
          edge(range, edging, slice, values.size),
          edge(range, edging, slice + 1, values.size),
        )
      ) == 1
    }
}

pub spec fn is_between(value: Value, low: F64, high: F64) -> Bool {
  value is :number(number) and low <= number < high
}

// The range, the edging and the count decide the edges, so it doesn't matter how a Slices was made.
pub proof fn Slices.depend_only_on_range(self, values: [Value]) {
  require values.size == @count()
  claim can_cut(@range, @edging, values.size)
    and @are_each_used_once(values) == are_one_to_a_slice(@range, @edging, values)

  prove every slice in 0..values.size {
    @uses_of(slice, values) == values.count(
      value => is_between(
        value,
        edge(@range, @edging, slice, values.size),
        edge(@range, @edging, slice + 1, values.size),
      )
    )
  }
}

pub spec fn Slices.spans(self, value: Value) -> Bool {
  value is :number(number) and @range.low <= number < @range.high
}

pub spec fn Slices.holds(self, slice: Int, value: Value) -> Bool {
  0 <= slice < @edges.size - 1
    and value is :number(number)
    and @edges[slice] <= number < @edges[slice + 1]
}

pub spec fn Slices.uses_of(self, slice: Int, values: [Value]) -> Int {
  values.count(value => @holds(slice, value))
}

pub spec fn Slices.are_each_used_once(self, values: [Value]) -> Bool {
  values.all(value => @spans(value))
    and every slice in 0..@edges.size - 1 { @uses_of(slice, values) == 1 }
}

pub spec fn Slices.are_halves_of(self, whole: Slices) -> Bool {
  identical(@range, whole.range)
    and @edging == whole.edging
    and @edges.size == 2 * whole.edges.size - 1
    and every i in 0..whole.edges.size { @edges[2 * i] == whole.edges[i] }
}

pub spec fn Slices.has_one_in_each_pair(self, values: [Value]) -> Bool {
  @count() % 2 == 0 and values.all(value => @spans(value)) and every pair in 0..@count() / 2 {
    @uses_of(2 * pair, values) + @uses_of(2 * pair + 1, values) == 1
  }
}

// A value that was alone in its slice is alone in that slice's two halves.
pub proof fn Slices.halving_keeps_values_apart(self, halves: Slices, values: [Value]) {
  require halves.are_halves_of(self) and @are_each_used_once(values)
  claim halves.has_one_in_each_pair(values)
}
