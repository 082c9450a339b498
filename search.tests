import random
import ./helpers { drawn_columns }
import ./spacing

type RunIndex = Int where 0 <= it < 6

// Morris and Mitchell's sum over every pair of six runs, after a swap if a column is given.
fn total_crowding(columns: [Column], runs: Pair, at: Size?) -> F64 {
  var swapped = copy columns, total = 0.0
  if at is some(index) { swapped[index].swap(runs.a, runs.b) }
  for run in 0..6 {
    for squared in distances_from(swapped, 6, run)[..run] { total += squared.powi(-4) }
  }

  total
}

test "the column that's chosen leaves the least crowding" (seed: Int, a: RunIndex) {
  var rng = random.new(seed)
  columns = drawn_columns(6, edit rng)
  runs = Pair { a, b: (a + each(1..6)) % 6 }
  middle = Middle.new(columns, 6)
  chosen = total_crowding(columns, runs, best_column(columns, 6, runs, middle))
  others: List<Size?> = [none, 0, 1, 2, 3]
  for at in others {
    if at is some(index) and not middle.allows(columns, index, runs) { continue }
    expect chosen <= total_crowding(columns, runs, at) * (1.0 + 1e-9)
  }
}

test "the smallest plans that a swap can help are searched too" {
  (run_count, fixed) = each((3, 0), (4, 2))
  var rng = random.new(1), improved = 0
  for _ in 0..20 {
    var columns = drawn_columns(run_count, edit rng)
    before = spacing.smallest(columns, run_count)
    improve(edit columns, run_count, fixed, 20, edit rng)
    if spacing.smallest(columns, run_count) != before { improved += 1 }
  }

  expect improved >= 5
}

// If it were infinite, no swap would seem to help until every such pair was parted at once.
expect crowding(0.0).is_finite()
