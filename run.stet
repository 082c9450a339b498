// The settings for one trial.

import json { Json }
import ./parameter { Parameter }
import ./problem { Problem }
import ./value { Value }

// The values are keyed by their parameters' names, in the order that those were declared.
pub data Run { values: Map<Text, Value> }

pub Run is Json

// Returns the value of a numeric or logarithmic parameter.
pub fn Run.number(self, name: Str) -> F64 fails Problem {
  claim if @values.get(name) is some(:number(number)) {
    succeeds and identical(result, number)
  } else {
    fails
  }

  if @values.get(name) is some(:number(number)) { number } else { fail :no_number(name) }
}

// Returns the value of a categorical parameter.
pub fn Run.category(self, name: Str) -> Text fails Problem {
  claim if @values.get(name) is some(:category(category)) {
    succeeds and result == category
  } else {
    fails
  }

  if @values.get(name) is some(:category(category)) { category } else { fail :no_category(name) }
}

// Whether the run has a value for each of these parameters, whose names differ, and for no other.
pub fn Run.sets_exactly(self, parameters: [Parameter]) -> Bool {
  @values.size == parameters.size and parameters.all(parameter => @values.has(parameter.name))
}

// Each run's value for one parameter.
pub spec fn values_named(name: Text, runs: [Run]) -> [Value] {
  runs.map(run => run.values.get(name) else Value.number(F64.nan()))
}
