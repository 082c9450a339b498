import random
import ./parameter { Parameter }
import ./spacing

type RunIndex = Int where 0 <= it < 6
type ColumnIndex = Int where 0 <= it < 3

fn six_runs(seed: Int) -> List<Column> {
  var rng = random.new(seed)
  [
    Column.draw(Parameter.numeric("x", 0.0, 1.0), 6, edit rng),
    Column.draw(Parameter.logarithmic("y", 1.0, 50.0), 6, edit rng),
    Column.draw(Parameter.categorical("z", ["on", "off"]), 6, edit rng),
  ]
}

fn smallest(columns: [Column]) -> Int { spacing.smallest(columns, 6) else panic("there are pairs") }

fn closest_pair(columns: [Column]) -> Pair {
  for a in 0..6 {
    if distances_from(columns, 6, a).find(smallest(columns)) is some(b) { return Pair { a, b } }
  }

  panic("some pair is the closest")
}

test "a swap is kept just when the closest pair gets no closer" (
  seed: Int,
  at: ColumnIndex,
  a: RunIndex,
) {
  before = six_runs(seed)
  b = (a + each(1..6)) % 6
  var swapped = copy before, columns = copy before
  swapped[at].swap(a, b)

  is_kept = try_swap(edit columns, 6, at, Pair { a, b }, closest_pair(before))
  expect is_kept == (smallest(swapped) >= smallest(before))
  expect columns[at].values == if is_kept { swapped[at].values } else { before[at].values }
}

test "naming the wrong closest pair does no harm" (seed: Int, at: ColumnIndex, a: RunIndex) {
  var columns = six_runs(seed)
  before = smallest(columns)
  _ = try_swap(edit columns, 6, at, Pair { a, b: (a + 1) % 6 }, Pair { a: 0, b: each(1..6) })
  expect smallest(columns) >= before
}
