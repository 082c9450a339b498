// Shares runs out evenly and widely among a parameter's levels, which are numbered from 0.
//
// Every level gets the same share of the runs. If r runs are spare after that, the levels are cut
// into r groups of neighbors, and each group gets one of them. A pick is the level that a run has.

import random { Rng }
import ./slices { other_half }

// Returns a level for each run, in a random order.
pub fn draw(level_count: Size, run_count: Size, edit rng: Rng) -> List<Int> {
  require level_count >= 1
  claim result.size == run_count and is_even(level_count, result)

  var picks = if run_count < level_count {
    draw_spares(level_count, run_count, edit rng)
  } else {
    top_up(level_count, [], run_count, edit rng)
  }

  rng.shuffle(edit picks)
  picks
}

// Returns levels for as many runs again, in a random order, which keep the rule for all of them.
pub fn draw_more(level_count: Size, earlier: [Int], edit rng: Rng) -> List<Int> {
  require level_count >= 1
  proved require is_even(level_count, earlier)
  claim result.size == earlier.size and is_even(level_count, earlier + result)

  var picks = if 2 * earlier.size < level_count {
    draw_other_halves(level_count, earlier, edit rng)
  } else {
    top_up(level_count, earlier, 2 * earlier.size, edit rng)
  }

  rng.shuffle(edit picks)
  picks
}

// Whether picks from outside follow the rule that drawn ones do.
pub fn accepts(level_count: Size, picks: [Int]) -> Bool {
  require level_count >= 1
  proved require are_levels(level_count, picks)
  claim result == is_even(level_count, picks)

  // There may be a billion levels, so they're only tallied if there are at least as many runs.
  if picks.size < level_count { return fill_groups(level_count, picks.size, picks) }

  share = picks.size / level_count
  var spares = List<Int>()
  for level, total in tally_of(level_count, picks) {
    if total == share + 1 { spares.push(level) } else if total != share { return false }
  }

  fill_groups(level_count, picks.size % level_count, spares)
}

// Whether there's one of the spares in each group, and no others.
fn fill_groups(level_count: Size, group_count: Size, spares: [Int]) -> Bool {
  if group_count == 0 { return spares.is_empty() }

  groups = spares.map(level => group_of(level_count, group_count, level))
  tally_of(group_count, groups).all(total => total == 1)
}

// Returns how often each number below `count` is among the picks.
fn tally_of(count: Size, picks: [Int]) -> List<Int> {
  var tally = List.filled(count, 0)
  for pick in picks { tally[pick] += 1 }
  tally
}

// Returns a level from each group.
fn draw_spares(level_count: Size, group_count: Size, edit rng: Rng) -> List<Int> {
  var spares = List<Int>()
  for group in 0..group_count {
    spares.push(draw_in(level_count, group_count, group, edit rng))
  }

  spares
}

// While the levels outnumber the runs, doubling cuts each group in two. This returns a level from
// each half that the earlier runs leave empty.
fn draw_other_halves(level_count: Size, earlier: [Int], edit rng: Rng) -> List<Int> {
  half_count = 2 * earlier.size
  var picks = List<Int>()
  for level in earlier {
    half = group_of(level_count, half_count, level)
    picks.push(draw_in(level_count, half_count, other_half(half), edit rng))
  }

  picks
}

// Returns the picks that take the earlier ones up to `run_count`. No level has more than its new
// share yet, so the spare runs can go anywhere in their groups.
fn top_up(level_count: Size, earlier: [Int], run_count: Size, edit rng: Rng) -> List<Int> {
  var owed = List.filled(level_count, run_count / level_count)
  for level in draw_spares(level_count, run_count % level_count, edit rng) { owed[level] += 1 }
  for level in earlier { owed[level] -= 1 }

  var picks = List<Int>()
  for level, times in owed { picks.grow_by(times, level) }
  picks
}

// Returns any of a group's levels.
fn draw_in(level_count: Size, group_count: Size, group: Int, edit rng: Rng) -> Int {
  first = level_count.mul_div(group, group_count, :ceiling) else never
  end = level_count.mul_div(group + 1, group_count, :ceiling) else never
  first + rng.below(end - first)
}

fn group_of(level_count: Size, group_count: Size, level: Int) -> Int {
  group_count.mul_div(level, level_count, :floor) else never
}

// The claims are written in terms of these definitions, which are never compiled.

// The coverage rule. Each level has its share of the runs or one more, and each group has exactly
// one level that has one more.
pub spec fn is_even(level_count: Int, picks: [Int]) -> Bool {
  if level_count < 1 { return false }

  share = picks.size / level_count
  spare_count = picks.size % level_count
  are_levels(level_count, picks)
    and (every level in 0..level_count {
      share <= uses_of(level, picks) <= share + Int(spare_count > 0)
    })
    and every group in 0..spare_count {
      range_list(0, level_count).count(
        level => level * spare_count / level_count == group and uses_of(level, picks) > share
      ) == 1
    }
}

pub spec fn are_levels(level_count: Int, picks: [Int]) -> Bool {
  every pick in picks { 0 <= pick < level_count }
}

pub spec fn uses_of(level: Int, picks: [Int]) -> Int { picks.count(pick => pick == level) }
