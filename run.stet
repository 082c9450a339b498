// The settings for one trial.

import json { Json }
import ./parameter { Parameter }
import ./problem { Problem }
import ./value { Value, max_whole }

// The values are keyed by their parameters' names, in the order that those were declared.
pub data Run { values: Map<Text, Value> }

pub Run is Json

// Returns the value of any parameter that isn't categorical.
pub fn Run.number(self, name: Str) -> F64 fails Problem {
  claim if @values.get(name) is some(:number(number)) {
    succeeds and identical(result, number)
  } else {
    fails
  }

  if @values.get(name) is some(:number(number)) { number } else { fail :no_number(name) }
}

// Returns any parameter's number as an Int, unless it has a fraction or over 15 digits.
pub fn Run.whole_number(self, name: Str) -> Int fails Problem {
  claim if succeeds {
    -1_000_000_000_000_000 < result < 1_000_000_000_000_000 and @number(name) == F64(result)
  }

  claim every whole in -999_999_999_999_999..=999_999_999_999_999 {
    if @values.get(name) is some(:number(number)) and number == F64(whole) {
      succeeds and result == whole
    }
  }

  number = @number(name)
  whole = number.to_int(-max_whole, max_whole) else fail :not_whole(name)
  if F64(whole) != number { fail :not_whole(name) }
  whole
}

// Returns the value of a categorical parameter.
pub fn Run.category(self, name: Str) -> Text fails Problem {
  claim if @values.get(name) is some(:category(category)) {
    succeeds and result == category
  } else {
    fails
  }

  if @values.get(name) is some(:category(category)) { category } else { fail :no_category(name) }
}

// Whether the run has a value for each of these parameters, whose names differ, and for no other.
pub fn Run.sets_exactly(self, parameters: [Parameter]) -> Bool {
  @values.size == parameters.size and parameters.all(parameter => @values.has(parameter.name))
}

// Each run's value for one parameter.
pub spec fn values_named(name: Text, runs: [Run]) -> [Value] {
  runs.map(run => run.values.get(name) else Value.number(F64.nan()))
}
