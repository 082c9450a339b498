// What an engineer declares: the parameters that a plan varies.

import ./levels { Levels }
import ./problem { Problem }
import ./rising { rises }
import ./steps { Steps, by_ones, written_as }

pub type Domain =
  | numeric(F64, F64)
  | logarithmic(F64, F64)
  | categorical(List<Text>)
  | stepped(F64, F64, F64)
  | whole(Int, Int)
  | listed(List<F64>)

pub data Parameter { name: Text, domain: Domain }

// A number from low up to high, whose slices are equally wide.
pub fn Parameter.numeric(name: Str, low: F64, high: F64) -> Parameter {
  Parameter { name, domain: :numeric(low, high) }
}

// A positive number from low up to high, whose slices each span the same ratio.
pub fn Parameter.logarithmic(name: Str, low: F64, high: F64) -> Parameter {
  Parameter { name, domain: :logarithmic(low, high) }
}

// One of several named choices, which have no order.
pub fn Parameter.categorical(name: Str, take categories: List<Text>) -> Parameter {
  Parameter { name, domain: :categorical(categories) }
}

// One of low, low + step and so on, up to and including high, each exactly as it would be typed.
pub fn Parameter.stepped(name: Str, low: F64, high: F64, step: F64) -> Parameter {
  Parameter { name, domain: :stepped(low, high, step) }
}

// A whole number from low up to and including high.
pub fn Parameter.whole(name: Str, low: Int, high: Int) -> Parameter {
  Parameter { name, domain: :whole(low, high) }
}

// One of two or more numbers, in rising order. They count as evenly spaced.
pub fn Parameter.listed(name: Str, take numbers: List<F64>) -> Parameter {
  Parameter { name, domain: :listed(numbers) }
}

// Fails with the first mistake in the declarations.
pub fn check_parameters(parameters: [Parameter]) fails Problem {
  claim succeeds == are_valid(parameters)
  claim if succeeds {
    parameters.size < 1 << 32 and parameters.all(parameter => parameter.is_usable())
  }

  if parameters.is_empty() { fail :no_parameters }
  if first_repeat(parameters.map(parameter => parameter.name)) is some(name) {
    fail :repeated_name(name)
  }

  for parameter in parameters { check_domain(parameter.name, parameter.domain) }
}

fn check_domain(name: Str, domain: Domain) fails Problem {
  match domain {
    :numeric(low, high) => check_bounds(name, low, high)
    :logarithmic(low, high) => {
      check_bounds(name, low, high)
      if low <= 0.0 { fail :not_positive(name) }
    }
    :categorical(categories) => {
      if categories.is_empty() { fail :no_categories(name) }

      // A category that's listed twice would get twice its share of the runs.
      if first_repeat(categories) is some(category) { fail :repeated_category(name, category) }
    }
    :stepped(low, high, step) => _ = Steps.stepped(name, low, high, step)
    :whole(low, high) => _ = Steps.whole(name, low, high)
    :listed(numbers) => {
      if numbers.size < 2 { fail :too_few_listed(name) }
      if not numbers.all(number => number.is_finite()) { fail :not_finite(name) }
      if not rises(numbers) { fail :not_rising(name) }
    }
  }
}

fn check_bounds(name: Str, low: F64, high: F64) fails Problem {
  if not (low.is_finite() and high.is_finite() and low < high) { fail :bad_bounds(name) }
}

fn first_repeat(names: [Text]) -> Text? {
  claim (result is none) == names.all_distinct(name => name)
  claim if result is none { names.size < 1 << 32 }  // That's all that a Set has room for.

  var seen = Set<Text>()
  for at, name in names {
    invariant every other: Text { seen.has(other) == names[..at].has(other) }
    invariant seen.size == at and names[..at].all_distinct(other => other)

    if seen.has(name) { return name }
    seen.add(name)
  }

  none
}

// The claims are written in terms of these definitions, which are never compiled.

pub spec fn are_valid(parameters: [Parameter]) -> Bool {
  parameters.size >= 1
    and parameters.all_distinct(parameter => parameter.name)
    and parameters.all(parameter => parameter.is_valid())
}

spec fn Parameter.is_valid(self) -> Bool {
  match @domain {
    :numeric(low, high) => -F64.infinity() < low < high < F64.infinity()
    :logarithmic(low, high) => 0.0 < low < high < F64.infinity()
    :categorical(names) => names.size > 0 and names.all_distinct(name => name)
    :stepped(_, _, _) | :whole(_, _) | :listed(_) =>
      levels_of(self) is some(levels) and levels.are_valid()
  }
}

pub spec fn levels_of(parameter: Parameter) -> Levels? {
  match parameter.domain {
    :stepped(low, high, step) => Levels.steps(try written_as(low, high, step))
    :whole(low, high) => Levels.steps(by_ones(low, high))
    :listed(numbers) => Levels.listed(numbers)
    :numeric(_, _) | :logarithmic(_, _) | :categorical(_) => none
  }
}

// What an axis relies on, of a parameter that has been checked.
pub spec fn Parameter.is_usable(self) -> Bool {
  @is_valid() and if @domain is :categorical(names) { names.size < 1 << 32 } else { true }
}
