import random

type Count = Int where 0 <= it <= 23

const alloys: List<Text> = ["steel", "brass", "bronze", "pewter", "invar"]

fn counts_in(values: [Value]) -> List<Int> {
  alloys.map(name => values.count(value => value == :category(name)))
}

test "the counts stay within one of each other, deal after deal" (seed: Int, counts: [Count; 6]) {
  var rng = random.new(seed), values = List<Value>()
  for count in counts {
    values.append(deal(alloys, values, count, edit rng))
    share = values.size / alloys.size
    expect counts_in(values).all(total => share <= total <= share + 1)
    expect counts_in(values).sum() == values.size
  }
}

test "any category can get the spare run" {
  var rng = random.new(1), spares = List<Value>()
  for _ in 0..100 { spares.append(deal(alloys, [], 1, edit rng)) }
  expect counts_in(spares).all(total => total >= 10)
}
