// One parameter's value in every run. All of a plan's values are kept here, so the rules about
// slices and categories are claimed of this type.

import random { Rng }
import ./axis { Axis, Position }
import ./parameter { Parameter }
import ./problem { Problem }
import ./value { Value }

pub type Column {
  pub readonly parameter: Parameter,
  pub readonly axis: Axis,
  pub readonly values: List<Value>,
  pub readonly positions: List<Position>,  // These are kept because they're slow to work out.
}
  claim @axis.suits(@parameter, @values.size)
  claim @axis.is_covered_by(@values)
  claim @positions.size == @values.size
  claim every run, value in @values { @positions[run] == @axis.position_of(value) }

pub fn Column.draw(parameter: Parameter, run_count: Size, edit rng: Rng) -> Column fails Problem {
  require run_count >= 1
  proved require parameter.has_usable_categories()
  claim if succeeds {
    result.values.size == run_count and identical(result.parameter, parameter)
  }

  axis = Axis.new(parameter, run_count)
  values = axis.draw(run_count, edit rng)
  Column { parameter, axis, values, positions: values.map(value => axis.position_of(value)) }
}
