import random
import ./model

test "the rule holds of new picks, and after each doubling" {
  var rng = random.new(1)
  level_count = each(2, 3, 4, 5, 7, 8, 10, 12, 17, 31, 32, 33, 1_000_000_001)
  for run_count in 1..=20 {
    var picks = draw(level_count, run_count, edit rng)
    expect picks.size == run_count and model.is_spread(level_count, picks)
    for _ in 0..3 {
      added = draw_more(level_count, picks, edit rng)
      expect added.size == picks.size
      picks.append(added)
      expect model.is_spread(level_count, picks) and accepts(level_count, picks)
    }
  }
}

// Every way to give the runs levels, leaving out those that only differ in their order.
fn all_picks(level_count: Int, run_count: Int) -> List<List<Int>> {
  var lists: List<List<Int>> = [[]]
  for _ in 0..run_count {
    var longer = List<List<Int>>()
    for picks in lists {
      for level in (picks.last() else 0)..level_count { longer.push(picks + [level]) }
    }

    lists = longer
  }

  lists
}

test "picks are accepted just when they keep the rule, and those can all be doubled" {
  var rng = random.new(1)
  level_count = each(2..=6)
  for picks in all_picks(level_count, each(1..=9)) {
    expect accepts(level_count, picks.reversed()) == model.is_spread(level_count, picks)
    if model.is_spread(level_count, picks) {
      expect model.is_spread(level_count, picks + draw_more(level_count, picks, edit rng))
    }
  }
}

test "any picks that keep the rule can come up, in a new plan or a doubled one" {
  var rng = random.new(1)
  (level_count, earlier): (Size, List<Int>) = each((7, [5]), (5, [0, 2, 4]), (4, [0, 1, 2, 3, 3]))
  drawn = List.filled_by(100, _ => draw(level_count, earlier.size, edit rng).sorted())
  expect Set.of(drawn) == Set.of(sound_picks(level_count, earlier.size))

  doubled = List.filled_by(100, _ => (earlier + draw_more(level_count, earlier, edit rng)).sorted())
  possible = sound_picks(level_count, 2 * earlier.size)
    .filter(picks => earlier.all(level => picks.has(level)))
  expect Set.of(doubled) == Set.of(possible)
}

fn sound_picks(level_count: Int, run_count: Int) -> List<List<Int>> {
  all_picks(level_count, run_count).filter(picks => model.is_spread(level_count, picks))
}
