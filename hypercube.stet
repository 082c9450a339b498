// Latin hypercube plans: a few trial settings that cover every slice of every parameter.

pub module

must terminate
must only panic explicitly

import random { Rng }
import ./axis { are_loadable, are_loadable_with, is_wide_enough, position_in }
import ./column { Column }
import ./correlation
import ./decimals { Digits, typed }
import ./edges { Edging }
import ./parameter { are_valid, check_parameters }
import ./problem
import ./repeats
import ./run { values_named }
import ./search
import ./spacing
import ./swap
import ./value

pub type Parameter = parameter.Parameter
pub type Domain = parameter.Domain
pub type Problem = problem.Problem
pub type Run = run.Run
pub type Value = value.Value

// A try looks at the swaps between two runs, and takes time in proportion to runs × parameters.
// Forty runs gain almost nothing from more than this many, and a plan of hundreds gains a little.
pub const default_tries = 20_000

// A list has room for 2^48 items, and a range has one more edge than it has slices.
const max_runs = (1 << 48) - 1

// A plan never changes once it's made.
pub type Plan { pub readonly run_count: Size, columns: List<Column> }
  claim @run_count >= 1 and every column in @columns { column.values.size == @run_count }
  claim 1 <= @columns.size < 1 << 32  // That's all that a run's Map has room for.
  claim @columns.all_distinct(column => column.parameter.name)

// Makes a plan in which each slice of each numeric range holds one run, and each parameter's
// categories, steps or listed numbers are used as evenly as they can be. It then swaps values
// between runs to push close pairs apart, unless `tries` is 0.
pub fn Plan.new(
  parameters: [Parameter],
  run_count: Int,
  edit rng: Rng,
  tries: Size = default_tries,
) -> Plan fails Problem uses nothing {
  claim never panics except [position_in]
  claim succeeds
    == (are_valid(parameters)
      and 1 <= run_count < 1 << 48
      and parameters.all(parameter => is_wide_enough(parameter, :exact, run_count)))
  claim if succeeds { result.run_count == run_count and result.is_for(parameters) }
  claim if succeeds {
    every at in 0..parameters.size { result.edging_at(at) == :exact }
  }

  claim if succeeds {
    result.comes_from(as_drawn(parameters, run_count, old rng), tries)
  }

  Plan.draw(parameters, run_count, edit rng).improved(0, tries, edit rng)
}

fn Plan.draw(parameters: [Parameter], run_count: Int, edit rng: Rng) -> Plan fails Problem {
  claim if succeeds { result.run_count == run_count and result.is_for(parameters) }
  claim if succeeds {
    every at in 0..parameters.size { result.edging_at(at) == :exact }
  }

  check_parameters(parameters)
  if run_count < 1 { fail :no_runs }
  if run_count > max_runs { fail :too_many_runs(max_runs) }

  var columns = List<Column>()
  for parameter in parameters { columns.push(Column.draw(parameter, run_count, edit rng)) }
  Plan { run_count, columns }
}

// Swaps values among all but the first `fixed` runs.
fn Plan.improved(take self, fixed: Size, tries: Size, edit rng: Rng) -> Plan {
  require fixed <= @run_count
  claim result.comes_from(old self, tries)
  claim swap.improves_on(result.columns, (old self).columns, result.run_count, fixed)

  var columns = take @columns
  search.improve(edit columns, @run_count, fixed, tries, edit rng)
  Plan { run_count: @run_count, columns }
}

// Rebuilds a plan from its parameters and saved runs, so that it can be scored or doubled later. It
// fails unless the runs cover every parameter as a new plan's would. If a parameter's values only
// fill the slices that earlier versions cut, it goes by their edges.
pub fn Plan.from_runs(parameters: [Parameter], runs: [Run]) -> Plan fails Problem {
  claim never panics except [position_in]
  claim succeeds == (are_valid(parameters) and form_a_plan(parameters, runs))
  claim if succeeds { result.run_count == runs.size and result.is_for(parameters) }
  claim if succeeds {
    every index, run in runs { result.has_run(index, run) }
  }

  claim if succeeds {
    every at, parameter in parameters {
      (result.edging_at(at) == :exact)
        == are_loadable_with(parameter, :exact, values_named(parameter.name, runs))
    }
  }

  check_parameters(parameters)
  if runs.is_empty() { fail :no_runs }
  if runs.find_where(run => not run.sets_exactly(parameters)) is some(index) {
    fail :mismatched_run(index)
  }

  var columns = List<Column>()
  for done, parameter in parameters {
    invariant columns.size == done and every at, column in columns {
      identical(column.parameter, parameters[at])
        and identical(column.values, values_named(parameters[at].name, runs))
        and (column.axis.edging() == :exact)
          == are_loadable_with(parameters[at], :exact, values_named(parameters[at].name, runs))
    }

    values = runs.map(run => run.values.get(parameter.name) else never)
    prove identical(values, values_named(parameter.name, runs))
    columns.push(Column.restore(parameter, values))
  }

  Plan { run_count: runs.size, columns }
}

// Returns a plan with twice the runs, which starts with this plan's, unchanged and in the same
// order. Each slice is cut in two, and the new runs take the halves that were left empty. Other
// kinds of parameter stay evenly used. No new run repeats a trial, if a way to avoid that is found.
// The new runs swap values only with each other, to get away from all the runs, old and new.
pub fn Plan.doubled(self, edit rng: Rng, tries: Size = default_tries) -> Plan fails Problem
    uses nothing {
  claim never panics except [position_in]
  claim succeeds == @columns.all(
    column => is_wide_enough(column.parameter, column.axis.edging(), 2 * @run_count)
  )
  claim if succeeds {
    result.run_count == 2 * @run_count and result.starts_with(self)
  }

  claim if succeeds { result.comes_from(@as_extended(old rng), tries) }

  @extend(edit rng).improved(@run_count, tries, edit rng)
}

fn Plan.extend(self, edit rng: Rng) -> Plan fails Problem {
  claim if succeeds {
    result.run_count == 2 * @run_count and result.starts_with(self)
  }

  var columns = List<Column>()
  for column in @columns { columns.push(column.doubled(edit rng)) }
  repeats.avoid(edit columns, 2 * @run_count, @run_count, edit rng)
  Plan { run_count: 2 * @run_count, columns }
}

// Returns the same runs, with each numeric or logarithmic value rounded to this many significant
// digits, from 1 to 15. A value goes to the nearer number on either side of it, or to the other if
// that keeps it in its slice. It fails if a slice has no number that short.
pub fn Plan.rounded(self, digits: Int) -> Plan fails Problem uses nothing {
  claim never panics except [position_in, typed]
  claim succeeds == (1 <= digits <= 15 and @columns.all(column => column.can_round(digits)))
  claim if succeeds { result.is_rounding_of(self, digits) }

  allowed = Digits.of(digits) else fail :bad_digit_count(digits)

  var columns = List<Column>()
  for column in @columns { columns.push(column.rounded(allowed)) }
  Plan { run_count: @run_count, columns }
}

pub fn Plan.runs(self) -> List<Run> {
  claim never panics
  claim result.size == @run_count and every index, run in result { @has_run(index, run) }

  List.filled_by(@run_count, index => @run(index))
}

// Runs are numbered from 0.
pub fn Plan.run(self, index: Int) -> Run {
  require 0 <= index < @run_count
  claim never panics
  claim @has_run(index, result)

  Run { values: Map.of(@columns, column => (column.parameter.name, column.values[index])) }
}

// Returns the run_count + 1 edges of a parameter's slices, from its low bound to its high one. A
// slice includes its lower edge and not its upper one. Returns none unless a numeric or logarithmic
// parameter has this name.
pub fn Plan.slice_edges(self, name: Str) -> List<F64>? {
  claim never panics

  column = try @columns.first_where(column => column.parameter.name == name)
  if column.axis is :slices(slices) { slices.edges } else { none }
}

// Returns the distance between the two closest runs, or none if there's only one run. Larger is
// better, and 0 shows that a trial is repeated. Each range counts as 0 to 1 on its own scale, steps
// and listed numbers are evenly spaced from 0 to 1, and different categories are 1 apart. This
// compares every pair of runs each time that it's called.
pub fn Plan.spacing(self) -> F64? {
  claim never panics
  claim (result is none) == (@run_count < 2)
  claim if result is some(score) {
    any least: F64 { @closest_pair_is(least) and score == least.sqrt() }
  }

  spacing.smallest(@columns, @run_count).map(squared => squared.sqrt())
}

// Returns the largest absolute Pearson correlation between two parameters that aren't categorical,
// each on its own scale. It's from 0 to 1, and smaller is better. Returns none unless there are at
// least two such parameters and three runs.
pub fn Plan.correlation(self) -> F64? {
  claim never panics

  correlation.largest(@columns, @run_count)
}

// A claim can't make a call that edits the generator, so these two make it on a copy.

fn as_drawn(parameters: [Parameter], run_count: Int, rng: Rng) -> Plan {
  var same = copy rng
  Plan.draw(parameters, run_count, edit same)
}

fn Plan.as_extended(self, rng: Rng) -> Plan {
  var same = copy rng
  @extend(edit same)
}

// The claims are written in terms of these definitions, which are never compiled.

// The search began with the `drawn` plan, and left its closest pair no closer. With no tries, it
// changed nothing.
pub spec fn Plan.comes_from(self, drawn: Plan, tries: Int) -> Bool {
  @run_count == drawn.run_count
    and swap.is_no_closer(@columns, drawn.columns, @run_count)
    and (tries > 0 or identical(@columns, drawn.columns))
}

// There's a run, each has just these parameters, and each parameter is covered.
pub spec fn form_a_plan(parameters: [Parameter], runs: [Run]) -> Bool {
  runs.size >= 1
    and (every run in runs {
      run.values.size == parameters.size
        and every parameter in parameters { run.values.has(parameter.name) }
    })
    and every parameter in parameters {
      are_loadable(parameter, values_named(parameter.name, runs))
    }
}

pub spec fn Plan.values_at(self, at: Int) -> [Value] {
  if 0 <= at < @columns.size { @columns[at].values } else { [] }
}

// Which edges a parameter goes by. Every claim here says it this way.
internal spec fn Plan.edging_at(self, at: Int) -> Edging {
  if 0 <= at < @columns.size { @columns[at].axis.edging() } else { :exact }
}

// These two are only kept because they're public, so a caller's own claims may use them.

pub spec fn Plan.has_exact_edges(self) -> Bool {
  every at in 0..@columns.size { @edging_at(at) == :exact }
}

pub spec fn Plan.has_legacy_edges_at(self, at: Int) -> Bool { @edging_at(at) == :legacy }

pub spec fn Plan.has_run(self, index: Int, run: Run) -> Bool {
  run.values.size == @columns.size and every column in @columns {
    identical(run.values.get(column.parameter.name), column.values.get(index))
  }
}

// No two runs are closer than this squared distance.
pub spec fn Plan.is_spaced_by(self, least: F64) -> Bool {
  spacing.are_apart(@columns, @run_count, least)
}

pub spec fn Plan.closest_pair_is(self, least: F64) -> Bool {
  spacing.is_smallest(@columns, @run_count, least)
}

pub spec fn Plan.is_for(self, parameters: [Parameter]) -> Bool {
  @columns.size == parameters.size
    and every i, column in @columns { identical(column.parameter, parameters[i]) }
}

pub spec fn Plan.starts_with(self, earlier: Plan) -> Bool {
  @columns.size == earlier.columns.size
    and every i, column in @columns { column.keeps(earlier.columns[i], earlier.run_count) }
}

pub spec fn Plan.is_rounding_of(self, earlier: Plan, digits: Int) -> Bool {
  1 <= digits <= 15
    and @run_count == earlier.run_count
    and @columns.size == earlier.columns.size
    and every i, column in @columns { column.is_rounding_of(earlier.columns[i], digits) }
}

pub proof fn Plan.runs_form_a_plan(self, parameters: [Parameter]) {
  require @is_for(parameters)
  claim form_a_plan(parameters, @runs())

  prove every at, parameter in parameters {
    are_loadable(parameter, values_named(parameter.name, @runs()))
  } by {
    @columns[at].axis.is_covered_just_when_loadable(parameter, @columns[at].values)
  }
}

// The positions that a plan keeps give the distances between the runs that it returns.
pub proof fn Plan.measures_its_runs(self, parameters: [Parameter]) {
  require @is_for(parameters)

  spec runs = @runs()
  claim every a in 0..@run_count {
    every b in 0..a {
      spacing.distance(@columns, a, b) == spacing.distance_between(parameters, runs[a], runs[b])
    }
  } by {
    spacing.distance_is_between_runs(@columns, parameters, runs, a, b)
  }
}

pub proof fn Plan.is_spaced_as_its_runs(self, parameters: [Parameter], least: F64) {
  require @is_for(parameters)
  claim @is_spaced_by(least) == spacing.runs_are_apart(parameters, @runs(), least)

  @measures_its_runs(parameters)
}
