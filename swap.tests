import random
import ./helpers { drawn_columns }
import ./model
import ./parameter { Parameter }
import ./run { Run }
import ./spacing
import ./value { Value }

type RunIndex = Int where 0 <= it < 6
type ColumnIndex = Int where 0 <= it < 4

fn smallest(columns: [Column]) -> F64 { spacing.smallest(columns, 6) else panic("there are pairs") }

fn closest_pair(columns: [Column]) -> Pair {
  for a in 0..6 {
    if distances_from(columns, 6, a).find(smallest(columns)) is some(b) { return Pair { a, b } }
  }

  panic("some pair is the closest")
}

test "a swap is kept just when the closest pair gets no closer" (
  seed: Int,
  at: ColumnIndex,
  a: RunIndex,
) {
  var rng = random.new(seed)
  before = drawn_columns(6, edit rng)
  b = (a + each(1..6)) % 6
  var swapped = copy before, columns = copy before
  swapped[at].swap(a, b)

  is_kept = try_swap(edit columns, 6, at, Pair { a, b }, closest_pair(before))
  expect is_kept == (smallest(swapped) >= smallest(before))
  expect columns[at].values == if is_kept { swapped[at].values } else { before[at].values }
}

test "naming the wrong closest pair does no harm" (seed: Int, at: ColumnIndex, a: RunIndex) {
  var rng = random.new(seed)
  var columns = drawn_columns(6, edit rng)
  before = smallest(columns)
  _ = try_swap(edit columns, 6, at, Pair { a, b: (a + 1) % 6 }, Pair { a: 0, b: each(1..6) })
  expect smallest(columns) >= before
}

// Six runs that are each within `jitter` of a grid, so that many pairs are almost equally close.
fn nearly_tied(jitter: F64, edit rng: random.Rng) -> List<Column> {
  ["x", "y"].map(name => {
    var values = List.filled_by(6, slice => Value.number(F64(slice) + jitter * rng.float()))
    rng.shuffle(edit values)
    Column.restore(Parameter.numeric(name, 0.0, 6.0), values)
  })
}

fn spacing_in_model(columns: [Column]) -> F64 {
  runs = List.filled_by(6, index => Run {
    values: Map.of(columns, column => (column.parameter.name, column.values[index])),
  })

  model.spacing(columns.map(column => column.parameter), runs) else panic("there are pairs")
}

test "a near tie is settled by the runs' own numbers" (seed: Int, a: RunIndex) {
  var rng = random.new(seed)
  var columns = nearly_tied(each(1e-4, 1e-7, 1e-10, 1e-13), edit rng), swapped = copy columns
  (at, b) = (rng.below(2), (a + each(1..6)) % 6)
  swapped[at].swap(a, b)
  gain = spacing_in_model(swapped) - spacing_in_model(columns)
  is_kept = try_swap(edit columns, 6, at, Pair { a, b }, closest_pair(columns))

  // A square root can hide a difference in the last bit, so exact ties are left to the first test.
  expect if is_kept { gain >= 0.0 } else { gain <= 0.0 }
}
