// Shares runs out evenly among a parameter's categories.

import random { Rng }
import ./value { Value }

// Returns `count` more values, in a random order, which keep the categories level with each other.
pub fn deal(names: [Text], earlier: [Value], count: Size, edit rng: Rng) -> List<Value> {
  proved require names.size > 0 and names.all_distinct(name => name)
  proved require is_balanced(names, earlier)
  claim result.size == count and is_balanced(names, earlier + result)

  // Ties go to whichever comes first here, so the order of the declaration favors no category.
  var order = copy names
  rng.shuffle(edit order)

  var tally = tally_of(order, earlier)
  var values = List<Value>()
  for dealt in 0..count {
    invariant values.size == dealt and tally.size == order.size
    invariant every i, name in order { tally[i] == uses_of(name, earlier) + uses_of(name, values) }
    invariant every a in tally {
      every b in tally { a <= b + 1 }
    }

    invariant every total in tally { total <= earlier.size + dealt }
    invariant values.all(value => is_listed(names, value))

    rarest = tally.find_min_by(total => total) else never
    tally[rarest] += 1
    values.push(:category(order[rarest]))
  }

  rng.shuffle(edit values)
  values
}

// Whether each value is one of the categories, and their counts are within one of each other.
pub fn accepts(names: [Text], values: [Value]) -> Bool {
  require names.size > 0
  claim result == is_balanced(names, values)

  tally = tally_of(names, values)
  fewest = tally.min() else never
  values.all(value => names.any(name => value.is_category(name)))
    and tally.all(total => total <= fewest + 1)
}

fn tally_of(names: [Text], values: [Value]) -> List<Int> {
  claim result.size == names.size and every i, name in names { result[i] == uses_of(name, values) }
  claim every total in result { total <= values.size }

  names.map(name => values.count(value => value.is_category(name)))
}

// The claims are written in terms of these definitions, which are never compiled.

pub spec fn is_listed(names: [Text], value: Value) -> Bool {
  value is :category(name) and names.has(name)
}

pub spec fn index_of(names: [Text], value: Value) -> Int {
  names.find_where(name => value is :category(chosen) and chosen == name) else 0
}

pub spec fn uses_of(name: Text, values: [Value]) -> Int {
  values.count(value => value is :category(chosen) and chosen == name)
}

pub spec fn is_balanced(names: [Text], values: [Value]) -> Bool {
  values.all(value => is_listed(names, value)) and every a in names {
    every b in names { uses_of(a, values) <= uses_of(b, values) + 1 }
  }
}
