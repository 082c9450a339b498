import random
import ./parameter { Parameter }

test "it finds the same distance as comparing every pair, after any swaps" (seed: Int) {
  fixed = each(0, 5)
  var rng = random.new(seed), neighbors = Neighbors.new(10, fixed)
  var columns = [
    Column.draw(Parameter.numeric("x", 0.0, 1.0), 10, edit rng),
    Column.draw(Parameter.numeric("y", 0.0, 1.0), 10, edit rng),
    Column.draw(Parameter.categorical("z", ["on", "off"]), 10, edit rng),
  ]

  for _ in 0..20 {
    var distances = List<F64>()
    for run in fixed..10 { distances.extend(distances_from(columns, 10, run)[..run]) }
    closest = neighbors.closest_pair(columns)
    expect distances_from(columns, 10, closest.a)[closest.b] == distances.min()

    (a, b) = (rng.between(fixed, 9), rng.between(fixed, 9))
    columns[rng.below(3)].swap(a, b)
    neighbors.note_move(columns, a)
    neighbors.note_move(columns, b)
  }
}
