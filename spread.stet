// Shares runs out evenly and widely among a parameter's levels, which are numbered from 0.
//
// Every level gets the same share of the runs. If r runs are spare after that, the levels are cut
// into r groups of neighbors, and each group gets one of them. A pick is the level that a run has.

import random { Rng }
import ./halves { other_half }

// Returns a level for each run, in a random order.
pub fn draw(level_count: Size, run_count: Size, edit rng: Rng) -> List<Int> {
  require level_count >= 1
  claim result.size == run_count and is_even(level_count, result)

  var picks = if run_count < level_count {
    draw_spares(level_count, run_count, edit rng)
  } else {
    top_up(level_count, [], run_count, edit rng)
  }

  proof few_picks_are_spares(level_count, picks)
  spec in_order = picks
  rng.shuffle(edit picks)
  proof order_is_ignored(level_count, in_order, picks)
  picks
}

// Returns levels for as many runs again, in a random order, which keep the rule for all of them.
pub fn draw_more(level_count: Size, earlier: [Int], edit rng: Rng) -> List<Int> {
  require level_count >= 1
  proved require is_even(level_count, earlier)
  claim result.size == earlier.size and is_even(level_count, earlier + result)

  proof few_picks_are_spares(level_count, earlier)

  // This is why topping up never has to take a run away from a level.
  proof doubling_leaves_room(level_count, earlier)
  var picks = if 2 * earlier.size < level_count {
    draw_other_halves(level_count, earlier, edit rng)
  } else {
    top_up(level_count, earlier, 2 * earlier.size, edit rng)
  }

  spec in_order = picks
  rng.shuffle(edit picks)
  proof order_is_ignored(level_count, earlier + in_order, earlier + picks)
  picks
}

// Whether picks from outside follow the rule that drawn ones do.
pub fn accepts(level_count: Size, picks: [Int]) -> Bool {
  require level_count >= 1
  proved require are_levels(level_count, picks)
  claim result == is_even(level_count, picks)

  // There may be a billion levels, so they're only tallied if there are at least as many runs.
  proof few_picks_are_spares(level_count, picks)
  if picks.size < level_count { return fill_groups(level_count, picks.size, picks) }

  share = picks.size / level_count
  var spares = List<Int>()
  for level, total in tally_of(level_count, picks) {
    invariant are_levels(level, spares)
    invariant every done in 0..level { uses_of(done, picks) == share + uses_of(done, spares) }

    if total == share + 1 { spares.push(level) } else if total != share { return false }
  }

  proof spares_decide(level_count, picks, spares)
  fill_groups(level_count, picks.size % level_count, spares)
}

// Whether there's one of the spares in each group, and no others.
fn fill_groups(level_count: Size, group_count: Size, spares: [Int]) -> Bool {
  proved require are_levels(level_count, spares)
  claim result == are_one_to_a_group(level_count, group_count, spares)

  if group_count == 0 { return spares.is_empty() }

  groups = spares.map(level => group_of(level_count, group_count, level))
  prove every group in 0..group_count {
    uses_of(group, groups) == group_uses(level_count, group_count, group, spares)
  }

  tally_of(group_count, groups).all(total => total == 1)
}

// Returns how often each number below `count` is among the picks.
fn tally_of(count: Size, picks: [Int]) -> List<Int> {
  proved require are_levels(count, picks)
  claim result.size == count and every level in 0..count { result[level] == uses_of(level, picks) }

  var tally = List.filled(count, 0)
  for pick in picks { tally[pick] += 1 }
  tally
}

// Returns a level from each group.
fn draw_spares(level_count: Size, group_count: Size, edit rng: Rng) -> List<Int> {
  proved require group_count < level_count
  claim result.size == group_count and are_one_to_a_group(level_count, group_count, result)

  var spares = List<Int>()
  for group in 0..group_count {
    invariant spares.size == group and are_levels(level_count, spares)
    invariant every other in 0..group_count {
      group_uses(level_count, group_count, other, spares) == Int(other < group)
    }

    spares.push(draw_in(level_count, group_count, group, edit rng))
  }

  spares
}

// While the levels outnumber the runs, doubling cuts each group in two. This returns a level from
// each half that the earlier runs leave empty.
fn draw_other_halves(level_count: Size, earlier: [Int], edit rng: Rng) -> List<Int> {
  proved require 2 * earlier.size < level_count
  proved require are_one_to_a_group(level_count, earlier.size, earlier)
  claim result.size == earlier.size
  claim are_one_to_a_group(level_count, 2 * earlier.size, earlier + result)

  half_count = 2 * earlier.size
  var picks = List<Int>()
  for done, level in earlier {
    invariant every half in 0..half_count {
      group_uses(level_count, half_count, half, picks)
        == group_uses(level_count, half_count, other_half(half), earlier[..done])
    }

    half = group_of(level_count, half_count, level)
    picks.push(draw_in(level_count, half_count, other_half(half), edit rng))
  }

  prove every half in 0..half_count {
    group_uses(level_count, half_count, half, earlier + picks) == 1
  } by {
    halves_make_a_group(level_count, earlier.size, half / 2, earlier)
  }

  picks
}

// Returns the picks that take the earlier ones up to `run_count`. No level has more than its new
// share yet, so the spare runs can go anywhere in their groups.
fn top_up(level_count: Size, earlier: [Int], run_count: Size, edit rng: Rng) -> List<Int> {
  require level_count >= 1
  proved require are_levels(level_count, earlier)
  proved require every level in 0..level_count {
    uses_of(level, earlier) <= run_count / level_count
  }

  claim earlier.size + result.size == run_count and is_even(level_count, earlier + result)

  share = run_count / level_count
  spares = draw_spares(level_count, run_count % level_count, edit rng)
  (extra, used) = (tally_of(level_count, spares), tally_of(level_count, earlier))
  var picks = List<Int>()
  for level in 0..level_count {
    invariant are_levels(level, picks)
    invariant every done in 0..level {
      uses_of(done, earlier) + uses_of(done, picks) == share + uses_of(done, spares)
    }

    invariant earlier.count(pick => pick < level) + picks.size
      == level * share + spares.count(pick => pick < level)

    spec before = picks
    picks.grow_by(share + extra[level] - used[level], level)
    prove every other in 0..=level {
      uses_of(other, picks)
        == uses_of(other, before) + if other == level { picks.size - before.size } else { 0 }
    } by {
      copies_are_counted(before, picks, level, other)
    }

    proof next_level_adds_its_uses(earlier, level)
    proof next_level_adds_its_uses(spares, level)
  }

  prove earlier.count(pick => pick < level_count) == earlier.size
  prove spares.count(pick => pick < level_count) == spares.size
  prove earlier.size + picks.size == run_count
  proof spares_decide(level_count, earlier + picks, spares)
  picks
}

// Returns any of a group's levels.
fn draw_in(level_count: Size, group_count: Size, group: Int, edit rng: Rng) -> Int {
  proved require 0 <= group < group_count < level_count
  claim 0 <= result < level_count and group_for(level_count, group_count, result) == group

  first = level_count.mul_div(group, group_count, :ceiling) else never
  end = level_count.mul_div(group + 1, group_count, :ceiling) else never
  first + rng.below(end - first)
}

fn group_of(level_count: Size, group_count: Size, level: Int) -> Int {
  proved require 0 <= level < level_count and group_count >= 1
  claim result == group_for(level_count, group_count, level) and 0 <= result < group_count

  group_count.mul_div(level, level_count, :floor) else never
}

// The claims are written in terms of these definitions, which are never compiled.

// The coverage rule. Each level has its share of the runs or one more, and each group has exactly
// one level that has one more.
pub spec fn is_even(level_count: Int, picks: [Int]) -> Bool {
  if level_count < 1 { return false }

  share = picks.size / level_count
  spare_count = picks.size % level_count
  are_levels(level_count, picks)
    and (every level in 0..level_count {
      share <= uses_of(level, picks) <= share + Int(spare_count > 0)
    })
    and every group in 0..spare_count {
      range_list(0, level_count).count(
        level => group_for(level_count, spare_count, level) == group
          and uses_of(level, picks) > share
      ) == 1
    }
}

pub spec fn group_for(level_count: Int, group_count: Int, level: Int) -> Int {
  opaque

  if level_count > 0 { level * group_count / level_count } else { 0 }
}

pub spec fn are_levels(level_count: Int, picks: [Int]) -> Bool {
  every pick in picks { 0 <= pick < level_count }
}

pub spec fn uses_of(level: Int, picks: [Int]) -> Int { picks.count(pick => pick == level) }

spec fn group_uses(level_count: Int, group_count: Int, group: Int, picks: [Int]) -> Int {
  picks.count(pick => group_for(level_count, group_count, pick) == group)
}

spec fn are_one_to_a_group(level_count: Int, group_count: Int, spares: [Int]) -> Bool {
  are_levels(level_count, spares)
    and (group_count > 0 or spares.size == 0)
    and every group in 0..group_count { group_uses(level_count, group_count, group, spares) == 1 }
}

// If the picks are an equal share for each level and some spares, the rule is about the spares.
proof fn spares_decide(level_count: Int, picks: [Int], spares: [Int]) {
  require level_count >= 1 and are_levels(level_count, picks) and are_levels(level_count, spares)
  require every level in 0..level_count {
    uses_of(level, picks) == picks.size / level_count + uses_of(level, spares)
  }

  spec share = picks.size / level_count
  spec spare_count = picks.size % level_count
  claim is_even(level_count, picks) == are_one_to_a_group(level_count, spare_count, spares)

  if spare_count == 0 {
    if spares.size > 0 { prove uses_of(spares[0], spares) > 0 }
  } else if every level in 0..level_count { uses_of(level, spares) <= 1 } {
    prove every group in 0..spare_count {
      range_list(0, level_count).count(
        level => group_for(level_count, spare_count, level) == group
          and uses_of(level, picks) > share
      ) == group_uses(level_count, spare_count, group, spares)
    } by {
      levels_count_spares(level_count, spare_count, group, spares, level_count)
      count_same(
        range_list(0, level_count),
        level => group_for(level_count, spare_count, level) == group
          and uses_of(level, picks) > share,
        level => group_for(level_count, spare_count, level) == group and uses_of(level, spares) > 0,
      )
    }
  } else {
    prove every level in 0..level_count {
      if are_one_to_a_group(level_count, spare_count, spares) { uses_of(level, spares) <= 1 }
    } by {
      group_has_its_level(level_count, spare_count, level, spares)
    }
  }
}

proof fn group_has_its_level(level_count: Int, group_count: Int, level: Int, picks: [Int]) {
  require 0 <= level < level_count and group_count > 0

  spec group = group_for(level_count, group_count, level)
  claim 0 <= group < group_count
  claim uses_of(level, picks) <= group_uses(level_count, group_count, group, picks)
}

// With no repeats, counting the levels that are used is the same as counting the spares.
proof fn levels_count_spares(
  level_count: Int,
  group_count: Int,
  group: Int,
  spares: [Int],
  end: Int,
) {
  require 0 <= end and every level in 0..end { uses_of(level, spares) <= 1 }
  decreases end
  claim range_list(0, end).count(
    level => group_for(level_count, group_count, level) == group and uses_of(level, spares) > 0
  ) == spares.count(pick => 0 <= pick < end and group_for(level_count, group_count, pick) == group)

  if end > 0 {
    levels_count_spares(level_count, group_count, group, spares, end - 1)
    prove spares.count(
      pick => 0 <= pick < end and group_for(level_count, group_count, pick) == group
    )
      == spares.count(
        pick => 0 <= pick < end - 1 and group_for(level_count, group_count, pick) == group
      )
        + if group_for(level_count, group_count, end - 1) == group {
          uses_of(end - 1, spares)
        } else {
          0
        }
  }
}

// With fewer runs than levels, the share is 0 and every run is a spare.
proof fn few_picks_are_spares(level_count: Int, picks: [Int]) {
  claim if picks.size < level_count {
    is_even(level_count, picks) == are_one_to_a_group(level_count, picks.size, picks)
  }

  if picks.size < level_count and are_levels(level_count, picks) {
    spares_decide(level_count, picks, picks)
  }
}

// Once there's a run for every level, no level already has more than its new share.
proof fn doubling_leaves_room(level_count: Int, picks: [Int]) {
  require is_even(level_count, picks)
  claim if 2 * picks.size >= level_count {
    every level in 0..level_count { uses_of(level, picks) <= 2 * picks.size / level_count }
  }

  // An old count is at most the old share and one more.
  prove if 2 * picks.size >= level_count { picks.size / level_count < 2 * picks.size / level_count }
}

// With twice as many groups, each old one is cut in two and none of the old boundaries moves.
proof fn halves_make_a_group(level_count: Int, group_count: Int, group: Int, picks: [Int]) {
  require group_count >= 0 and are_levels(level_count, picks)
  claim group_uses(level_count, 2 * group_count, 2 * group, picks)
      + group_uses(level_count, 2 * group_count, 2 * group + 1, picks)
    == group_uses(level_count, group_count, group, picks)

  prove every pick in picks {
    0
      <= group_for(level_count, 2 * group_count, pick)
        - 2 * group_for(level_count, group_count, pick)
      <= 1
  }
}

proof fn next_level_adds_its_uses(picks: [Int], level: Int) {
  claim picks.count(pick => pick < level + 1)
    == picks.count(pick => pick < level) + uses_of(level, picks)
}

proof fn copies_are_counted(before: [Int], after: [Int], level: Int, other: Int) {
  require before.is_prefix_of(after) and every at in before.size..after.size { after[at] == level }
  decreases after.size
  claim uses_of(other, after)
    == uses_of(other, before) + if other == level { after.size - before.size } else { 0 }

  if after.size > before.size {
    copies_are_counted(before, after[..after.size - 1], level, other)
  }
}

pub proof fn order_is_ignored(level_count: Int, picks: [Int], reordered: [Int]) {
  require is_even(level_count, picks) and is_permutation(reordered, picks)
  claim is_even(level_count, reordered)

  prove every level in 0..level_count { uses_of(level, reordered) == uses_of(level, picks) }
}
