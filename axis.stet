// Gives every kind of parameter one interface.

import random { Rng }
import ./categories
import ./edges { Edging }
import ./levels { Levels }
import ./parameter { Parameter, levels_of }
import ./problem { Problem }
import ./range { Range }
import ./slices { Slices, are_one_to_a_slice, can_cut }
import ./steps { Steps }
import ./value { Value }

// Where a value is, on a scale on which a whole range is 1.
pub type Position = F64 where it.is_finite()

// The limit keeps each category's position exact.
pub type Categories = List<Text> where 0 < it.size < 1 << 32

// What a parameter's values have to cover.
pub type Axis = slices(Slices) | categories(Categories) | levels(Levels)

pub fn Axis.new(parameter: Parameter, edging: Edging, run_count: Size) -> Axis fails Problem {
  require run_count >= 1
  proved require parameter.is_usable()
  claim succeeds == is_wide_enough(parameter, edging, run_count)
  claim if succeeds { result.suits(parameter, run_count) }
  claim if succeeds and result is :slices(slices) { slices.edging == edging }

  range = match parameter.domain {
    :numeric(low, high) => Range { scale: :linear, low, high }
    :logarithmic(low, high) => Range { scale: :logarithmic, low, high }
    :categorical(names) => return :categories(names)
    :stepped(low, high, step) =>
      return :levels(:steps(Steps.stepped(parameter.name, low, high, step)))
    :whole(low, high) => return :levels(:steps(Steps.whole(parameter.name, low, high)))
    :listed(numbers) => return :levels(:listed(numbers))
  }

  :slices(Slices.cut(range, edging, run_count) else fail :too_narrow(parameter.name, run_count))
}

// Returns a value for each run, in a random order.
pub fn Axis.draw(self, run_count: Size, edit rng: Rng) -> List<Value> {
  proved require @has_room_for(run_count)
  claim result.size == run_count and @is_covered_by(result)

  match self {
    :slices(slices) => slices.draw_all(edit rng)
    :categories(names) => categories.deal(names, [], run_count, edit rng)
    :levels(levels) => levels.draw(run_count, edit rng)
  }
}

// Returns the axis for twice as many runs, and the new runs' values in a random order. Returns none
// if a range is too narrow for that.
pub fn Axis.doubled(self, earlier: [Value], edit rng: Rng) -> (Axis, List<Value>)? {
  proved require @has_room_for(earlier.size) and @is_covered_by(earlier)
  claim (result is none)
    == (self is :slices(slices) and not can_cut(slices.range, slices.edging, 2 * earlier.size))
  claim if result is some((axis, added)) {
    added.size == earlier.size
      and axis.edging() == @edging()
      and axis.is_covered_by(earlier + added)
  }

  match self {
    :slices(slices) => {
      halves = try slices.halved()
      proof slices.halving_keeps_values_apart(halves, earlier)
      (:slices(halves), halves.draw_other_halves(earlier, edit rng))
    }
    :categories(names) => {
      var own = stream_for(earlier.size, edit rng)
      (self, categories.deal(names, earlier, earlier.size, edit own))
    }
    :levels(levels) => {
      var own = stream_for(earlier.size, edit rng)
      (self, levels.draw_more(earlier, edit own))
    }
  }
}

// A caller may double a plan with the seed that made it, which would deal the same values in the
// same order. So each size of plan takes its own stream. Slices don't need that, since their new
// values start out in the old runs' order.
fn stream_for(run_count: Size, edit rng: Rng) -> Rng { random.stream(rng.next(), run_count) }

// How many slices, categories or levels there are.
pub fn Axis.choice_count(self) -> Size {
  proved require if self is :levels(levels) { levels.are_valid() }

  match self {
    :slices(slices) => slices.count()
    :categories(names) => names.size
    :levels(levels) => levels.count()
  }
}

// Whether values from outside follow the rule that drawn ones do.
pub fn Axis.accepts(self, values: [Value]) -> Bool {
  proved require @has_room_for(values.size)
  claim result == @is_covered_by(values)

  match self {
    :slices(slices) => slices.accepts(values)
    :categories(names) => categories.accepts(names, values)
    :levels(levels) => levels.accepts(values)
  }
}

// Returns how far through its range a number is. Categories are placed more than a range apart.
pub fn Axis.position_of(self, value: Value) -> Position {
  proved require @has(value)
  claim identical(result, @place_of(value))

  match self {
    :slices(slices) => position_in(slices.range, value.as_number())
    :categories(names) => {
      index = names.find_where(name => value.is_category(name)) else never
      F64(2 * index)
    }
    :levels(levels) => levels.position_of(value)
  }
}

// The prover can't follow a logarithm, so this panic is left to the tests.
pub fn position_in(range: Range, number: F64) -> Position {
  Position.of(range.fraction_of(number)) else panic("a number in a range has a position")
}

// The claims are written in terms of these definitions, which are never compiled.

// The rule for a parameter's values: one in each slice, the categories within one of each other, or
// the levels used evenly and widely.
pub spec fn Axis.is_covered_by(self, values: [Value]) -> Bool {
  match self {
    :slices(slices) => slices.are_each_used_once(values)
    :categories(names) => categories.is_balanced(names, values)
    :levels(levels) => levels.are_covered_by(values)
  }
}

pub spec fn Axis.has(self, value: Value) -> Bool {
  match self {
    :slices(slices) => slices.spans(value)
    :categories(names) => categories.is_listed(names, value)
    :levels(levels) => levels.has(value)
  }
}

pub spec fn Axis.place_of(self, value: Value) -> F64 {
  match self {
    :slices(slices) => if value is :number(number) { slices.range.fraction_of(number) } else { 0.0 }
    :categories(names) => F64(2 * categories.index_of(names, value))
    :levels(levels) => levels.place_of(value)
  }
}

// An axis with no slices counts as exact.
pub spec fn Axis.edging(self) -> Edging {
  if self is :slices(slices) { slices.edging } else { :exact }
}

pub spec fn Axis.has_room_for(self, run_count: Int) -> Bool {
  match self {
    :slices(slices) => slices.count() == run_count
    :categories(names) => names.size > 0 and names.all_distinct(name => name)
    :levels(levels) => levels.are_valid()
  }
}

// The parameter's range, if it has one, has enough floats for this many slices.
pub spec fn is_wide_enough(parameter: Parameter, edging: Edging, run_count: Int) -> Bool {
  if range_of(parameter) is some(range) { can_cut(range, edging, run_count) } else { true }
}

// Saved runs may have these values for the parameter, with one edging or the other.
pub spec fn are_loadable(parameter: Parameter, values: [Value]) -> Bool {
  are_loadable_with(parameter, :exact, values) or are_loadable_with(parameter, :legacy, values)
}

// The same rule as is_covered_by, worked out from just the declaration, since saved values come
// with no axis. The edging only matters to a range.
pub spec fn are_loadable_with(parameter: Parameter, edging: Edging, values: [Value]) -> Bool {
  opaque  // Proofs about a whole plan get lost in the edges if they look inside this.

  if parameter.domain is :categorical(names) { return categories.is_balanced(names, values) }
  if levels_of(parameter) is some(levels) { return levels.are_covered_by(values) }
  range_of(parameter) is some(range)
    and can_cut(range, edging, values.size)
    and are_one_to_a_slice(range, edging, values)
}

// The two ways of stating the rule agree.
pub proof fn Axis.is_covered_just_when_loadable(self, parameter: Parameter, values: [Value]) {
  require @suits(parameter, values.size)
  claim @is_covered_by(values) == are_loadable_with(parameter, @edging(), values)

  if self is :slices(slices) { slices.depend_only_on_range(values) }
}

pub spec fn range_of(parameter: Parameter) -> Range? {
  match parameter.domain {
    :numeric(low, high) => Range { scale: :linear, low, high }
    :logarithmic(low, high) => Range { scale: :logarithmic, low, high }
    :categorical(_) | :stepped(_, _, _) | :whole(_, _) | :listed(_) => none
  }
}

// The axis has the range, the categories or the levels that were declared.
pub spec fn Axis.suits(self, parameter: Parameter, run_count: Int) -> Bool {
  @has_room_for(run_count) and match parameter.domain {
    :numeric(low, high) => @has_range(Range { scale: :linear, low, high })
    :logarithmic(low, high) => @has_range(Range { scale: :logarithmic, low, high })
    :categorical(declared) => self is :categories(names) and names == declared
    :stepped(_, _, _) | :whole(_, _) | :listed(_) =>
      self is :levels(levels) and identical(levels_of(parameter), levels)
  }
}

spec fn Axis.has_range(self, range: Range) -> Bool {
  self is :slices(slices) and identical(slices.range, range)
}
