import random
import ./helpers { drawn_columns }

test "it finds the same distance as comparing every pair, after any swaps" (seed: Int) {
  fixed = each(0, 5)
  var rng = random.new(seed), neighbors = Neighbors.new(10, fixed)
  var columns = drawn_columns(10, edit rng)

  for _ in 0..20 {
    var distances = List<F64>()
    for run in fixed..10 { distances.extend(distances_from(columns, 10, run)[..run]) }
    closest = neighbors.closest_pair(columns)
    expect distances_from(columns, 10, closest.a)[closest.b] == distances.min()

    (a, b) = (rng.between(fixed, 9), rng.between(fixed, 9))
    columns[rng.below(columns.size)].swap(a, b)
    neighbors.note_move(columns, a)
    neighbors.note_move(columns, b)
  }
}
