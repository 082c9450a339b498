// Gives numeric and categorical parameters one interface.

import random { Rng }
import ./categories
import ./parameter { Parameter }
import ./problem { Problem }
import ./range { Range }
import ./slices { Slices, can_cut, fill }
import ./value { Value }

// Distances are whole numbers of steps, so that comparing them is exact. A range has this many.
pub const steps_in_range = 1 << 24

pub type Position = Int where 0 <= it < 1 << 62

// The limit keeps the last category's position in range.
pub type Categories = List<Text> where 0 < it.size < 1 << 32

// What a parameter's values have to cover.
pub type Axis = slices(Slices) | categories(Categories)

pub fn Axis.new(parameter: Parameter, run_count: Size) -> Axis fails Problem {
  require run_count >= 1
  proved require parameter.has_usable_categories()
  claim succeeds == is_wide_enough(parameter, run_count)
  claim if succeeds { result.suits(parameter, run_count) }

  range = match parameter.domain {
    :numeric(low, high) => Range { scale: :linear, low, high }
    :logarithmic(low, high) => Range { scale: :logarithmic, low, high }
    :categorical(names) => return :categories(names)
  }

  :slices(Slices.cut(range, run_count) else fail :too_narrow(parameter.name, run_count))
}

// Returns a value for each run, in a random order.
pub fn Axis.draw(self, run_count: Size, edit rng: Rng) -> List<Value> {
  proved require @has_room_for(run_count)
  claim result.size == run_count and @is_covered_by(result)

  match self {
    :slices(slices) => slices.draw_all(edit rng)
    :categories(names) => categories.deal(names, [], run_count, edit rng)
  }
}

// Returns the axis for twice as many runs, and the new runs' values in a random order. Returns none
// if a range is too narrow for that.
pub fn Axis.doubled(self, earlier: [Value], edit rng: Rng) -> (Axis, List<Value>)? {
  proved require @has_room_for(earlier.size) and @is_covered_by(earlier)
  claim (result is none)
    == (self is :slices(slices) and not can_cut(slices.range, 2 * earlier.size))
  claim if result is some((axis, added)) {
    added.size == earlier.size and axis.is_covered_by(earlier + added)
  }

  match self {
    :slices(slices) => {
      halves = try slices.halved()
      proof slices.halving_keeps_values_apart(halves, earlier)
      (:slices(halves), halves.draw_other_halves(earlier, edit rng))
    }
    :categories(names) => (self, categories.deal(names, earlier, earlier.size, edit rng))
  }
}

// Whether values from outside follow the rule that drawn ones do.
pub fn Axis.accepts(self, values: [Value]) -> Bool {
  claim result == @is_covered_by(values)

  match self {
    :slices(slices) => slices.accepts(values)
    :categories(names) => categories.accepts(names, values)
  }
}

// Returns the nearest step to a number. Categories are placed a whole range apart.
pub fn Axis.position_of(self, value: Value) -> Position {
  proved require @has(value)
  claim result == @place_of(value)

  match self {
    :slices(slices) => nearest_step(slices.range, value.as_number())
    :categories(names) => {
      index = names.find_where(name => value.is_category(name)) else never
      index * steps_in_range
    }
  }
}

// This is the package's only panic. The prover can't follow a logarithm, so it's left to the tests.
pub fn nearest_step(range: Range, number: F64) -> Int {
  claim 0 <= result <= steps_in_range and result == step_of(range, number)

  steps = (range.fraction_of(number) * F64(steps_in_range)).round()
  steps.to_int(0, steps_in_range) else panic("a number is inside its range")
}

// The claims are written in terms of these definitions, which are never compiled.

// The rule for a parameter's values: one in each slice, or the categories within one of each other.
pub spec fn Axis.is_covered_by(self, values: [Value]) -> Bool {
  match self {
    :slices(slices) => slices.are_each_used_once(values)
    :categories(names) => categories.is_balanced(names, values)
  }
}

pub spec fn Axis.has(self, value: Value) -> Bool {
  match self {
    :slices(slices) => slices.spans(value)
    :categories(names) => categories.is_listed(names, value)
  }
}

pub spec fn Axis.place_of(self, value: Value) -> Int {
  match self {
    :slices(slices) => if value is :number(number) { step_of(slices.range, number) } else { 0 }
    :categories(names) =>
      (names.find_where(name => value is :category(chosen) and chosen == name) else 0) * (1 << 24)
  }
}

pub spec fn step_of(range: Range, number: F64) -> Int {
  claim 0 <= result <= 1 << 24

  (range.fraction_of(number) * 16_777_216.0).round().to_int(0, 16_777_216) else 0
}

pub spec fn Axis.has_room_for(self, run_count: Int) -> Bool {
  match self {
    :slices(slices) => slices.count() == run_count
    :categories(names) => names.size > 0 and names.all_distinct(name => name)
  }
}

// The parameter's range, if it has one, has enough floats for this many slices.
pub spec fn is_wide_enough(parameter: Parameter, run_count: Int) -> Bool {
  if range_of(parameter) is some(range) { can_cut(range, run_count) } else { true }
}

// These could be a plan's values for the parameter.
pub spec fn are_sound(parameter: Parameter, values: [Value]) -> Bool {
  if parameter.domain is :categorical(names) { return categories.is_balanced(names, values) }
  range_of(parameter) is some(range) and can_cut(range, values.size) and fill(range, values)
}

pub proof fn Axis.covering_is_sound(self, parameter: Parameter, values: [Value]) {
  require @suits(parameter, values.size)
  claim @is_covered_by(values) == are_sound(parameter, values)

  if self is :slices(slices) { slices.depend_only_on_range(values) }
}

pub spec fn range_of(parameter: Parameter) -> Range? {
  match parameter.domain {
    :numeric(low, high) => Range { scale: :linear, low, high }
    :logarithmic(low, high) => Range { scale: :logarithmic, low, high }
    :categorical(_) => none
  }
}

// The axis has the range or the categories that were declared.
pub spec fn Axis.suits(self, parameter: Parameter, run_count: Int) -> Bool {
  @has_room_for(run_count) and match parameter.domain {
    :numeric(low, high) => @has_range(Range { scale: :linear, low, high })
    :logarithmic(low, high) => @has_range(Range { scale: :logarithmic, low, high })
    :categorical(declared) => self is :categories(names) and names == declared
  }
}

spec fn Axis.has_range(self, range: Range) -> Bool {
  self is :slices(slices) and identical(slices.range, range)
}
