fn printed(problem: Problem) -> Text { "{problem}" }

test printed {
  :no_parameters                     => "a plan needs at least one parameter"
  :repeated_name("rate")             => "two parameters are named rate"
  :bad_bounds("rate")                => "rate needs finite bounds, with the lower one first"
  :not_positive("rate")              => "rate is logarithmic, so its bounds have to be above zero"
  :no_categories("alloy")            => "alloy needs at least one category"
  :repeated_category("alloy", "tin") => "alloy lists tin twice"
  :bad_step("dial")                  => "dial needs a finite step above zero"
  :too_many_places("dial")           => "dial has a bound or a step with over 15 decimal places"
  :too_many_digits("dial")           => "dial needs over 15 digits to write its bounds and step to the same decimal place"
  :uneven_steps("dial")              => "the bounds of dial aren't a whole number of steps apart"
  :too_many_steps("dial")            => "dial has over a billion steps"
  :too_few_listed("mesh")            => "mesh needs at least two numbers in its list"
  :not_finite("mesh")                => "mesh lists a number that isn't finite"
  :not_rising("mesh")                => "mesh has to list its numbers in rising order, with none repeated"
  :no_runs                           => "a plan needs at least one run"
  :too_many_runs(9)                  => "a plan can have at most 9 runs"
  :too_narrow("rate", 40)            => "the range of rate is too narrow to cut into 40 slices"
  :not_covered("rate")               => "the runs don't cover the slices or categories of rate evenly"
  :levels_not_covered("mesh")        => "the runs don't keep to the values of mesh and spread them evenly"
  :mismatched_run(2)                 => "run 2 doesn't have exactly the declared parameters"
  :no_number("alloy")                => "the run has no number for alloy"
  :no_category("rate")               => "the run has no category for rate"
  :not_whole("rate")                 => "the run's number for rate has a fraction or over 15 digits"
  :bad_digit_count(16)               => "rounding takes from 1 to 15 significant digits, not 16"
  :cannot_round("rate", 2)           => "rate needs more digits, since one of its slices has no 2-digit number in it"
}
