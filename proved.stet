// The spec's rules, stated of what a caller passes in and gets back. This file is only here for its
// proofs, and the package's users can't import it.

import random { Rng }
import ./axis { is_wide_enough, range_of }
import ./categories { uses_of }
import ./decimals { Digits, prints_within }
import ./edges { edge }
import ./hypercube { Parameter, Plan, Run, Value }
import ./levels { Levels }
import ./parameter { are_valid, levels_of }
import ./rounding { rounded_within, share_a_slice }
import ./slices
import ./spacing { distance_between, runs_are_apart }
import ./spread
import ./steps { written_as }

// Every slice of every numeric or logarithmic parameter holds exactly one run. Like the next laws,
// this is about any plan, whether it's new, doubled, rounded or rebuilt.
pub proof fn each_slice_holds_one_run(plan: Plan, parameters: [Parameter], at: Size) {
  require plan.is_for(parameters) and at < parameters.size

  spec parameter = parameters[at]
  claim if parameter.domain is :numeric(low, high) | :logarithmic(low, high) {
    plan.slice_edges(parameter.name) is some(edges)
      and edges.size == plan.run_count + 1
      and edges[0] == low
      and edges[plan.run_count] == high
      and plan.runs().all(run => is_between(run, parameter.name, low, high))
      and every slice in 0..plan.run_count {
        plan.runs().count(run => is_between(run, parameter.name, edges[slice], edges[slice + 1]))
          == 1
      }
  }

  // The proof is found without this step, but only after a long search.
  if plan.slice_edges(parameter.name) is some(edges) {
    spec values = plan.values_at(at)
    prove every slice in 0..edges.size - 1 {
      plan.runs().count(run => is_between(run, parameter.name, edges[slice], edges[slice + 1])) == 1
    } by {
      prove values.count(value => slices.is_between(value, edges[slice], edges[slice + 1])) == 1
      counts_agree(plan.runs(), values, parameter.name, edges[slice], edges[slice + 1])
    }
  }
}

// Nothing but the bounds, the number of runs and the edging decides a plan's edges.
pub proof fn edges_are_as_ruled(plan: Plan, parameters: [Parameter], at: Size) {
  require plan.is_for(parameters) and at < parameters.size
  claim if range_of(parameters[at]) is some(range) {
    plan.slice_edges(parameters[at].name) is some(edges) and every index, number in edges {
      identical(number, edge(range, plan.edging_at(at), index, plan.run_count))
    }
  }
}

// Every run has one of the declared categories, and their counts differ by at most one.
pub proof fn categories_are_level(plan: Plan, parameters: [Parameter], at: Size) {
  require plan.is_for(parameters) and at < parameters.size

  spec parameter = parameters[at]
  claim if parameter.domain is :categorical(names) {
    plan.runs().all(run => names.any(name => chooses(run, parameter.name, name)))
      and every a in names {
        every b in names {
          plan.runs().count(run => chooses(run, parameter.name, a))
            <= plan.runs().count(run => chooses(run, parameter.name, b)) + 1
        }
      }
  }

  prove every name: Text {
    plan.runs().count(run => chooses(run, parameter.name, name))
      == uses_of(name, plan.values_at(at))
  }
}

// The next four laws speak of levels, which each stepped, whole or listed parameter of a plan has.
pub proof fn these_kinds_have_levels(plan: Plan, parameters: [Parameter], at: Size) {
  require plan.is_for(parameters) and at < parameters.size
  claim if parameters[at].domain is :stepped(_, _, _) | :whole(_, _) | :listed(_) {
    levels_of(parameters[at]) is some(levels) and levels.are_valid()
  }
}

// The levels are the numbers that were declared, and none that's counted off in steps is -0.
pub proof fn levels_are_as_declared(parameter: Parameter, levels: Levels) {
  require identical(levels_of(parameter), levels) and levels.are_valid()
  claim match parameter.domain {
    :stepped(low, high, step) => written_as(low, high, step) is some(steps)
      and counts_off(levels, steps.low, steps.high, steps.step, 10.power(steps.places))
    :whole(low, high) => counts_off(levels, low, high, 1, 1)
    :listed(numbers) => levels.count() == numbers.size
      and every k, number in numbers { identical(levels.number_at(k), number) }
    :numeric(_, _) | :logarithmic(_, _) | :categorical(_) => false
  }
}

// Every run has exactly one of the levels. Each is used q times, and r of them once more, of which
// each of the r groups has exactly one. There are no slices.
pub proof fn levels_are_covered(plan: Plan, parameters: [Parameter], at: Size, levels: Levels) {
  require plan.is_for(parameters) and at < parameters.size
  require identical(levels_of(parameters[at]), levels) and levels.are_valid()

  spec name = parameters[at].name
  spec runs = plan.runs()
  spec q = plan.run_count / levels.count()
  spec r = plan.run_count % levels.count()
  claim every run in runs {
    any k in 0..levels.count() { takes(run, name, levels, k) }
  }

  claim every k in 0..levels.count() { q <= level_uses(runs, name, levels, k) <= q + Int(r > 0) }

  claim every group in 0..r {
    range_list(0, levels.count())
        .count(k => k * r / levels.count() == group and level_uses(runs, name, levels, k) == q + 1)
      == 1
  }

  claim plan.slice_edges(name) is none

  spec values = plan.values_at(at)
  spec picks = levels.levels_in(values)
  prove levels.are_covered_by(values) and picks.size == plan.run_count
  prove every index, run in runs {
    0 <= picks[index] < levels.count() and takes(run, name, levels, picks[index])
  }

  prove every k in 0..levels.count() {
    level_uses(runs, name, levels, k) == spread.uses_of(k, picks)
  } by {
    uses_agree(runs, values, name, levels, k)
  }

  prove every group in 0..r {
    range_list(0, levels.count())
        .count(k => k * r / levels.count() == group and level_uses(runs, name, levels, k) == q + 1)
      == 1
  } by {
    count_same(
      range_list(0, levels.count()),
      k => k * r / levels.count() == group and level_uses(runs, name, levels, k) == q + 1,
      k => spread.group_for(levels.count(), r, k) == group and spread.uses_of(k, picks) > q,
    )
  }
}

// So no run goes to a repeat while one of the levels is still untried.
pub proof fn no_level_is_neglected(plan: Plan, parameters: [Parameter], at: Size, levels: Levels) {
  require plan.is_for(parameters) and at < parameters.size
  require identical(levels_of(parameters[at]), levels) and levels.are_valid()

  spec name = parameters[at].name
  claim every k in 0..levels.count() {
    (plan.run_count > levels.count() or level_uses(plan.runs(), name, levels, k) <= 1)
      and (plan.run_count < levels.count() or level_uses(plan.runs(), name, levels, k) >= 1)
  }

  levels_are_covered(plan, parameters, at, levels)
}

// In the laws about distances, level k stands at k / (L - 1), which is from 0 to 1.
pub proof fn levels_are_evenly_spaced(levels: Levels, k: Size) {
  require levels.are_valid() and k < levels.count()

  spec place = levels.place_of(:number(levels.number_at(k)))
  claim place == F64(k) / F64(levels.count() - 1) and 0.0 <= place <= 1.0

  levels.only_one_level_holds(k, :number(levels.number_at(k)))
}

// Doubling is only refused if a range is too narrow, and leaves each run with its number and its
// values, and each parameter with its edging.
pub fn double(plan: Plan, parameters: [Parameter], edit rng: Rng, tries: Size) -> Plan {
  proved require plan.is_for(parameters)
  claim succeeds == every at, parameter in parameters {
    is_wide_enough(parameter, plan.edging_at(at), 2 * plan.run_count)
  }

  claim if succeeds {
    result.is_for(parameters) and result.run_count == 2 * plan.run_count
  }

  claim if succeeds {
    every at in 0..parameters.size { result.edging_at(at) == plan.edging_at(at) }
  }

  claim if succeeds {
    every index in 0..plan.run_count {
      every parameter in parameters {
        identical(
          result.runs()[index].values.get(parameter.name),
          plan.runs()[index].values.get(parameter.name),
        )
      }
    }
  }

  plan.doubled(edit rng, tries)
}

// Any plan's runs are accepted back, even if it has been doubled, and give the same runs again.
pub fn rebuild(plan: Plan, parameters: [Parameter]) -> Plan {
  proved require are_valid(parameters) and plan.is_for(parameters)
  claim succeeds and result.run_count == plan.run_count
  claim if succeeds {
    every index in 0..plan.run_count {
      every parameter in parameters {
        identical(
          result.runs()[index].values.get(parameter.name),
          plan.runs()[index].values.get(parameter.name),
        )
      }
    }
  }

  proof plan.runs_form_a_plan(parameters)
  Plan.from_runs(parameters, plan.runs())
}

// Rounding is only refused for a bad count of digits, or if a value has nowhere to go in its slice.
// It follows the rule for numeric and logarithmic values, and leaves the others alone.
pub fn round(plan: Plan, parameters: [Parameter], digits: Int) -> Plan {
  proved require plan.is_for(parameters)
  claim succeeds
    == (1 <= digits <= 15 and parameters.all(parameter => can_round(plan, parameter.name, digits)))
  claim if succeeds {
    result.is_for(parameters) and result.run_count == plan.run_count
  }

  claim if succeeds {
    1 <= digits <= 15 and every index in 0..plan.run_count {
      every parameter in parameters {
        if parameter.domain is :numeric(_, _) | :logarithmic(_, _) {
          plan.slice_edges(parameter.name) is some(edges)
            and value_in(plan, index, parameter.name) is some(:number(before))
            and value_in(result, index, parameter.name) is some(:number(after))
            and identical(rounded_within(edges, before, digits), after)
        } else {
          identical(value_in(result, index, parameter.name), value_in(plan, index, parameter.name))
        }
      }
    }
  }

  plan.rounded(digits)
}

// Whatever the rule says, no number is left too long, no run leaves its slice and no edge moves.
pub fn rounding_does_no_harm(plan: Plan, parameters: [Parameter], at: Size, digits: Int) -> Plan {
  proved require plan.is_for(parameters) and at < parameters.size

  spec name = parameters[at].name
  claim if succeeds { identical(result.slice_edges(name), plan.slice_edges(name)) }
  claim if succeeds and parameters[at].domain is :numeric(_, _) | :logarithmic(_, _) {
    every index in 0..plan.run_count {
      plan.slice_edges(name) is some(edges)
        and value_in(plan, index, name) is some(:number(before))
        and value_in(result, index, name) is some(:number(after))
        and prints_within(after, digits)
        and share_a_slice(edges, before, after)
    }
  }

  plan.rounded(digits)
}

// Rounding again, to as many digits or more, is never refused and changes nothing.
pub fn round_twice(plan: Plan, digits: Digits, more: Digits) -> (Plan, Plan)? {
  proved require digits <= more
  claim succeeds
  claim if succeeds and result is some((once, twice)) { identical(twice, once) }

  once = plan.rounded(digits) catch _ { return none }
  (once, once.rounded(more))
}

// The spacing is the distance between the closest two of the runs that a caller gets.
pub proof fn spacing_is_the_closest_pair(plan: Plan, parameters: [Parameter]) {
  require plan.is_for(parameters)
  claim (plan.spacing() is none) == (plan.run_count == 1)
  claim if plan.spacing() is some(score) {
    any least: F64 {
      closest_runs_are(parameters, plan.runs(), least) and score == least.sqrt()
    }
  }

  prove every least: F64 {
    if plan.closest_pair_is(least) { closest_runs_are(parameters, plan.runs(), least) }
  } by {
    plan.measures_its_runs(parameters)
  }
}

// A new plan's closest pair is no closer than it would have been with no swaps.
pub fn swapping_helps(
  parameters: [Parameter],
  run_count: Int,
  rng: Rng,
  tries: Size,
) -> (Plan, Plan) {
  claim if succeeds { is_no_closer(parameters, result.0.runs(), result.1.runs()) }

  var first = copy rng, second = copy rng
  swapped = Plan.new(parameters, run_count, edit first, tries)
  unswapped = Plan.new(parameters, run_count, edit second, tries: 0)
  proof runs_follow_plans(swapped, unswapped, parameters)
  (swapped, unswapped)
}

// The same goes for a doubled plan, whose closest pair may be any two runs, old or new.
pub fn swapping_helps_doubled(
  plan: Plan,
  parameters: [Parameter],
  rng: Rng,
  tries: Size,
) -> (Plan, Plan) {
  proved require plan.is_for(parameters)
  claim if succeeds { is_no_closer(parameters, result.0.runs(), result.1.runs()) }

  var first = copy rng, second = copy rng
  swapped = plan.doubled(edit first, tries)
  unswapped = plan.doubled(edit second, tries: 0)
  proof runs_follow_plans(swapped, unswapped, parameters)
  (swapped, unswapped)
}

// The old runs are as far apart as they were, so doubling can only bring the closest pair closer.
pub fn doubling_never_spreads(
  plan: Plan,
  parameters: [Parameter],
  edit rng: Rng,
  tries: Size,
) -> Plan {
  proved require plan.is_for(parameters)
  claim if succeeds { is_no_closer(parameters, plan.runs(), result.runs()) }

  bigger = double(plan, parameters, edit rng, tries)
  prove every a in 0..plan.run_count {
    every b in 0..a {
      distance_between(parameters, plan.runs()[a], plan.runs()[b])
        == distance_between(parameters, bigger.runs()[a], bigger.runs()[b])
    }
  } by {
    spacing.alike_runs_are_as_far_apart(
      parameters,
      plan.runs()[a],
      plan.runs()[b],
      bigger.runs()[a],
      bigger.runs()[b],
    )
  }

  bigger
}

// So the last three laws hold of `spacing` too.
pub proof fn scores_follow_runs(plan: Plan, other: Plan, parameters: [Parameter]) {
  require plan.is_for(parameters) and other.is_for(parameters)
  require is_no_closer(parameters, plan.runs(), other.runs())
  claim if plan.spacing() is some(score) and other.spacing() is some(other_score) {
    score >= other_score
  }

  prove every least: F64 {
    every other_least: F64 {
      if plan.closest_pair_is(least) and other.closest_pair_is(other_least) {
        0.0 <= other_least <= least and least.sqrt() >= other_least.sqrt()
      }
    }
  } by {
    plan.is_spaced_as_its_runs(parameters, other_least)
    other.is_spaced_as_its_runs(parameters, other_least)
  }
}

proof fn runs_follow_plans(plan: Plan, other: Plan, parameters: [Parameter]) {
  require plan.is_for(parameters) and other.is_for(parameters)
  require every least: F64 {
    if other.is_spaced_by(least) { plan.is_spaced_by(least) }
  }

  claim is_no_closer(parameters, plan.runs(), other.runs())

  prove every least: F64 {
    if runs_are_apart(parameters, other.runs(), least) {
      runs_are_apart(parameters, plan.runs(), least)
    }
  } by {
    plan.is_spaced_as_its_runs(parameters, least)
  }
}

proof fn counts_agree(runs: [Run], values: [Value], name: Text, low: F64, high: F64) {
  require runs.size == values.size
  require every index, run in runs { identical(run.values.get(name), values.get(index)) }
  claim runs.count(run => is_between(run, name, low, high))
    == values.count(value => slices.is_between(value, low, high))
}

proof fn uses_agree(runs: [Run], values: [Value], name: Text, levels: Levels, k: Int) {
  require runs.size == values.size and levels.are_valid() and 0 <= k < levels.count()
  require every index, run in runs { identical(run.values.get(name), values.get(index)) }
  claim level_uses(runs, name, levels, k) == spread.uses_of(k, levels.levels_in(values))

  prove every index, run in runs {
    takes(run, name, levels, k) == (levels.levels_in(values)[index] == k)
  } by {
    levels.only_one_level_holds(k, values[index])
  }
}

// The closest two of these runs are at least as far apart as the closest two of the others.
spec fn is_no_closer(parameters: [Parameter], runs: [Run], others: [Run]) -> Bool {
  every least: F64 {
    if runs_are_apart(parameters, others, least) { runs_are_apart(parameters, runs, least) }
  }
}

// This is the squared distance between the closest two of the runs.
spec fn closest_runs_are(parameters: [Parameter], runs: [Run], least: F64) -> Bool {
  runs_are_apart(parameters, runs, least) and any a in 0..runs.size {
    any b in 0..a { distance_between(parameters, runs[a], runs[b]) == least }
  }
}

spec fn value_in(plan: Plan, index: Int, name: Text) -> Value? {
  (try plan.runs().get(index)).values.get(name)
}

spec fn can_round(plan: Plan, name: Text, digits: Digits) -> Bool {
  edges = plan.slice_edges(name) else return true
  every index in 0..plan.run_count {
    value_in(plan, index, name) is some(:number(number))
      and rounded_within(edges, number, digits) is not none
  }
}

spec fn is_between(run: Run, name: Text, low: F64, high: F64) -> Bool {
  run.values.get(name) is some(:number(number)) and low <= number < high
}

spec fn chooses(run: Run, name: Text, category: Text) -> Bool {
  run.values.get(name) is some(:category(chosen)) and chosen == category
}

spec fn takes(run: Run, name: Text, levels: Levels, k: Int) -> Bool {
  run.values.get(name) is some(value) and levels.holds(k, value)
}

spec fn level_uses(runs: [Run], name: Text, levels: Levels, k: Int) -> Int {
  runs.count(run => takes(run, name, levels, k))
}

// The levels are low, low + step and so on up to high, where `one` of these units makes 1.
spec fn counts_off(levels: Levels, low: Int, high: Int, step: Int, one: Int) -> Bool {
  levels.are_valid()
    and low + (levels.count() - 1) * step == high
    and every k in 0..levels.count() {
      identical(levels.number_at(k), F64(low + k * step) / F64(one))
        and not identical(levels.number_at(k), -0.0)
    }
}
