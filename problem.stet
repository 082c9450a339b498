// Why the package refused a call. A case's first Text is the name of the parameter at fault.

pub type Problem =
  | no_parameters
  | repeated_name(Text)
  | bad_bounds(Text)
  | not_positive(Text)
  | no_categories(Text)
  | repeated_category(Text, Text)
  | bad_step(Text)
  | too_many_places(Text)
  | too_many_digits(Text)
  | uneven_steps(Text)
  | too_many_steps(Text)
  | too_few_listed(Text)
  | not_finite(Text)
  | not_rising(Text)
  | no_runs
  | too_many_runs(Int)
  | too_narrow(Text, Int)
  | not_covered(Text)
  | levels_not_covered(Text)
  | mismatched_run(Int)
  | no_number(Text)
  | no_category(Text)
  | not_whole(Text)
  | bad_digit_count(Int)
  | cannot_round(Text, Int)

pub Problem is Shown {
  fn text(self) -> Text {
    match self {
      :no_parameters => "a plan needs at least one parameter"
      :repeated_name(name) => "two parameters are named {name}"
      :bad_bounds(name) => "{name} needs finite bounds, with the lower one first"
      :not_positive(name) => "{name} is logarithmic, so its bounds have to be above zero"
      :no_categories(name) => "{name} needs at least one category"
      :repeated_category(name, category) => "{name} lists {category} twice"
      :bad_step(name) => "{name} needs a finite step above zero"
      :too_many_places(name) => "{name} has a bound or a step with over 15 decimal places"
      :too_many_digits(name) =>
        "{name} needs over 15 digits to write its bounds and step to the same decimal place"
      :uneven_steps(name) => "the bounds of {name} aren't a whole number of steps apart"
      :too_many_steps(name) => "{name} has over a billion steps"
      :too_few_listed(name) => "{name} needs at least two numbers in its list"
      :not_finite(name) => "{name} lists a number that isn't finite"
      :not_rising(name) => "{name} has to list its numbers in rising order, with none repeated"
      :no_runs => "a plan needs at least one run"
      :too_many_runs(limit) => "a plan can have at most {limit} runs"
      :too_narrow(name, count) => "the range of {name} is too narrow to cut into {count} slices"
      :not_covered(name) => "the runs don't cover the slices or categories of {name} evenly"
      :levels_not_covered(name) =>
        "the runs don't keep to the values of {name} and spread them evenly"
      :mismatched_run(index) => "run {index} doesn't have exactly the declared parameters"
      :no_number(name) => "the run has no number for {name}"
      :no_category(name) => "the run has no category for {name}"
      :not_whole(name) => "the run's number for {name} has a fraction or over 15 digits"
      :bad_digit_count(digits) => "rounding takes from 1 to 15 significant digits, not {digits}"
      :cannot_round(name, digits) =>
        "{name} needs more digits, since one of its slices has no {digits}-digit number in it"
    }
  }
}
