// Tests that numbers strictly rise, as a range's edges and a parameter's listed numbers have to.

pub fn rises(numbers: [F64]) -> Bool {
  require numbers.size >= 2
  claim result == is_rising(numbers)

  for index in 1..numbers.size {
    if not (numbers[index - 1] < numbers[index]) { return false }
  }

  true
}

pub spec fn is_rising(numbers: [F64]) -> Bool {
  every j in 0..numbers.size {
    every i in 0..j { numbers[i] < numbers[j] }
  }
}
