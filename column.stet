// One parameter's value in every run. All of a plan's values are kept here, so the rules about
// slices, categories and levels are claimed of this type.

import random { Rng }
import ./axis { Axis, Position, are_loadable, are_loadable_with, is_wide_enough }
import ./decimals { Digits }
import ./edges { Edging }
import ./parameter { Parameter }
import ./problem { Problem }
import ./rounding { is_short, round_all, rounding_of }
import ./value { Value }

pub type Column {
  pub readonly parameter: Parameter,
  pub readonly axis: Axis,
  pub readonly values: List<Value>,
  pub readonly positions: List<Position>,  // These are kept because they're slow to work out.
}
  claim @axis.suits(@parameter, @values.size)
  claim @axis.is_covered_by(@values)
  claim @positions.size == @values.size
  claim every run, value in @values { identical(@positions[run], @axis.place_of(value)) }

pub fn Column.draw(parameter: Parameter, run_count: Size, edit rng: Rng) -> Column fails Problem {
  require run_count >= 1
  proved require parameter.is_usable()
  claim succeeds == is_wide_enough(parameter, :exact, run_count)
  claim if succeeds {
    result.values.size == run_count and identical(result.parameter, parameter)
  }

  claim if succeeds { result.axis.edging() == :exact }

  axis = Axis.new(parameter, :exact, run_count)
  Column.of(parameter, axis, axis.draw(run_count, edit rng))
}

// Makes a column from values that the caller already has. It only goes by the legacy edges if the
// values need them.
pub fn Column.restore(parameter: Parameter, take values: List<Value>) -> Column fails Problem {
  require values.size >= 1
  proved require parameter.is_usable()
  claim succeeds == are_loadable(parameter, old values)
  claim if succeeds {
    identical(result.values, old values) and identical(result.parameter, parameter)
  }

  claim if succeeds {
    (result.axis.edging() == :exact) == are_loadable_with(parameter, :exact, old values)
  }

  axis = axis_for(parameter, :exact, values) catch problem {
    axis_for(parameter, :legacy, values) catch _ { fail problem }
  }

  Column.of(parameter, axis, values)
}

// Fails unless the values cover the parameter.
fn axis_for(parameter: Parameter, edging: Edging, values: [Value]) -> Axis fails Problem {
  require values.size >= 1
  proved require parameter.is_usable()
  claim succeeds == are_loadable_with(parameter, edging, values)
  claim if succeeds {
    result.suits(parameter, values.size) and result.is_covered_by(values)
  }

  claim if succeeds and result is :slices(slices) { slices.edging == edging }

  axis = Axis.new(parameter, edging, values.size)
  proof axis.is_covered_just_when_loadable(parameter, values)
  if not axis.accepts(values) {
    if axis is :levels(_) { fail :levels_not_covered(parameter.name) }
    fail :not_covered(parameter.name)
  }

  axis
}

// Returns a column that has this one's values, and then as many new ones.
pub fn Column.doubled(self, edit rng: Rng) -> Column fails Problem {
  claim succeeds == is_wide_enough(@parameter, @axis.edging(), 2 * @values.size)
  claim if succeeds {
    result.values.size == 2 * @values.size and result.keeps(self, @values.size)
  }

  (axis, added) =
    @axis.doubled(@values, edit rng) else fail :too_narrow(@parameter.name, 2 * @values.size)
  Column.of(@parameter, axis, @values + added)
}

// Only numeric and logarithmic values are rounded.
pub fn Column.rounded(self, digits: Digits) -> Column fails Problem {
  claim succeeds == @can_round(digits)
  claim if succeeds { result.is_rounding_of(self, digits) }

  :slices(slices) = @axis else return self
  values = round_all(slices, @values, digits) else fail :cannot_round(@parameter.name, digits)
  Column.of(@parameter, @axis, values)
}

// Exchanges two runs' values.
pub fn Column.swap(edit self, a: Size, b: Size) {
  require a < @values.size, b < @values.size
  claim identical(@parameter, old @parameter) and identical(@axis, old @axis)
  claim identical(@values, (old @values).swapped(a, b))
  claim identical(@positions, (old @positions).swapped(a, b))

  proof if @axis is :levels(levels) { levels.swapping_keeps_cover(@values, a, b) }
  @values.swap(a, b)
  @positions.swap(a, b)
}

// Gives one run the value that another has, if the parameter is still covered then, which takes
// time in proportion to the runs. Returns whether it did.
pub fn Column.try_copy(edit self, from: Size, to: Size) -> Bool {
  require from < @values.size, to < @values.size
  claim @values.size == old @values.size and @keeps(old self, to)

  // This is quicker than the full test, and is the usual reason to refuse.
  (gaining, losing) = (@positions[from], @positions[to])
  if @positions.count(x => x == gaining) >= @positions.count(x => x == losing) { return false }

  value = copy @values[from]
  before = replace(edit @values[to], value)
  if not @axis.accepts(@values) {
    @values[to] = before
    return false
  }

  @positions[to] = gaining
  true
}

fn Column.of(parameter: Parameter, take axis: Axis, take values: List<Value>) -> Column {
  proved require axis.suits(parameter, values.size) and axis.is_covered_by(values)

  positions = values.map(value => axis.position_of(value))
  Column { parameter, axis, values, positions }
}

// This column has the same parameter and edging as an earlier one, and its first `count` runs
// haven't moved.
pub spec fn Column.keeps(self, earlier: Column, count: Int) -> Bool {
  identical(@parameter, earlier.parameter)
    and @axis.edging() == earlier.axis.edging()
    and count <= @values.size
    and count <= earlier.values.size
    and every run in 0..count { identical(@values[run], earlier.values[run]) }
}

pub spec fn keep(columns: [Column], earlier: [Column], count: Int) -> Bool {
  columns.size == earlier.size and every i, column in columns { column.keeps(earlier[i], count) }
}

pub spec fn Column.can_round(self, digits: Digits) -> Bool {
  if @axis is :slices(slices) {
    @values.all(value => rounding_of(slices, value, digits) is not none)
  } else {
    true
  }
}

pub spec fn Column.is_rounding_of(self, earlier: Column, digits: Digits) -> Bool {
  identical(@parameter, earlier.parameter)
    and identical(@axis, earlier.axis)
    and @values.size == earlier.values.size
    and every run, value in @values {
      if @axis is :slices(slices) {
        identical(rounding_of(slices, earlier.values[run], digits), value)
          and is_short(value, digits)
      } else {
        identical(value, earlier.values[run])
      }
    }
}
