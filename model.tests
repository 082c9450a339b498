// A plain reading of the spec, for the tests to judge plans by. It looks only at the declarations
// and the runs, and calls none of the package's arithmetic.

import ./hypercube { Parameter, Run }

pub type RunCount = Int where 1 <= it <= 16
pub type Kind = numeric | logarithmic | two_categories | five_categories | stepped | whole | listed

// One parameter of the first kind, and one for each of the others that's there.
pub fn parameters_of(first: Kind, others: [Kind?; 4]) -> List<Parameter> {
  var parameters: List<Parameter> = [parameter_of(first, "first")]
  for index, other in others {
    if other is some(kind) { parameters.push(parameter_of(kind, "other {index}")) }
  }

  parameters
}

pub fn parameter_of(kind: Kind, name: Str) -> Parameter {
  match kind {
    :numeric => Parameter.numeric(name, -40.0, 125.0)
    :logarithmic => Parameter.logarithmic(name, 1e-5, 0.3)
    :two_categories => Parameter.categorical(name, ["on", "off"])
    :five_categories => Parameter.categorical(name, ["a", "b", "c", "d", "e"])
    :stepped => Parameter.stepped(name, -0.35, 1.05, 0.07)
    :whole => Parameter.whole(name, -1, 1)
    :listed => Parameter.listed(name, [-2.5, 0.0, 16.0, 32.0, 1e300])
  }
}

// How far through its range a run is, or none if the parameter is categorical.
pub fn fraction(parameter: Parameter, run: Run) -> F64? {
  match parameter.domain {
    :numeric(low, high) => (run.number(parameter.name) - low) / (high - low)
    :logarithmic(low, high) => (run.number(parameter.name).ln() - low.ln()) / (high.ln() - low.ln())
    :categorical(_) => none
    :stepped(_, _, _) | :whole(_, _) | :listed(_) => {
      numbers = try numbers_of(parameter)
      F64(pick_of(numbers, run.number(parameter.name))) / F64(numbers.size - 1)
    }
  }
}

// Every value of a stepped, whole or listed parameter.
pub fn numbers_of(parameter: Parameter) -> List<F64>? {
  match parameter.domain {
    :stepped(low, high, step) => {
      // Printing to a few places and reading that back takes off the stray digits of a short
      // number.
      count = ((high - low) / step).round().to_int() else panic("it's finite")
      List
        .filled_by(count + 1, k => (low + F64(k) * step).to_fixed(6))
        .map(typed => if typed == "-0.000000" {
          0.0
        } else {
          typed.to_float() else panic("it's a number")
        })
    }
    :whole(low, high) => List.filled_by(high - low + 1, k => F64(low + k))
    :listed(numbers) => numbers
    :numeric(_, _) | :logarithmic(_, _) | :categorical(_) => none
  }
}

// Which of the numbers this is exactly, or -1.
fn pick_of(numbers: [F64], number: F64) -> Int {
  numbers.find_where(declared => declared.bits() == number.bits()) else -1
}

// Whether every slice holds one run, the categories' counts are within one of each other, and the
// other kinds keep the coverage rule.
pub fn covers(parameters: [Parameter], runs: [Run]) -> Bool {
  parameters.all(parameter => {
    if parameter.domain is :categorical(names) {
      counts = names.map(name => runs.count(run => run.category(parameter.name) == name))
      return counts.sum() == runs.size and counts.all(a => counts.all(b => a - b <= 1))
    }

    if numbers_of(parameter) is some(numbers) {
      return is_spread(numbers.size, runs.map(run => pick_of(numbers, run.number(parameter.name))))
    }

    fractions = runs.filter_map(run => fraction(parameter, run)).sorted()
    fractions.map(x => (x * F64(runs.size)).floor()) == List.filled_by(runs.size, i => F64(i))
  })
}

// The coverage rule for a parameter with `count` values, given which of them each run has.
pub fn is_spread(count: Int, picks: [Int]) -> Bool {
  (q, r) = (picks.size / count, picks.size % count)
  used = Set.of(picks).keys()
  extras = used.filter(k => picks.count(pick => pick == k) == q + 1)
  used.all(k => 0 <= k < count and (extras.has(k) or picks.count(pick => pick == k) == q))
    and (q == 0 or used.size == count)
    and extras.map(k => k * r / count).sorted() == List.filled_by(r, group => group)
}

// The significant digits that a number prints with, and the power of ten that 0.DIGITS is scaled
// by.
pub fn printed(number: F64) -> (Text, Int) {
  text = number.abs().without_exponent()
  (whole, decimals) = text.cut('.')
  all = whole + (decimals else "")
  zeros = all.bytes.find_where(byte => byte != '0') else all.size
  (all.trim_chars("0"), whole.size - zeros)
}

// What a number may be rounded to, best first. One that's too large to type is left out.
pub fn roundings(number: F64, digits: Int) -> List<F64> {
  (figures, scale) = printed(number)
  if figures.size <= digits { return [number] }

  kept = figures[..digits].to_int() else panic("they're digits")
  sign = if number < 0.0 { "-" } else { "" }
  choices = if figures[digits] >= '5' { [kept + 1, kept] } else { [kept, kept + 1] }
  choices.filter_map(choice => "{sign}{choice}e{scale - digits}".to_float())
}

// A parameter's numbers once they're rounded within these slices, or none if they can't be.
pub fn rounded(numbers: [F64], edges: [F64], digits: Int) -> List<F64>? {
  var results = List<F64>()
  for number in numbers {
    slice = edges.count(edge => edge <= number) - 1
    choices = roundings(number, digits)
    results.push(try choices.first_where(choice => edges[slice] <= choice < edges[slice + 1]))
  }

  results
}

fn distance(parameters: [Parameter], a: Run, b: Run) -> F64 {
  var total = 0.0
  for parameter in parameters {
    if fraction(parameter, a) is some(x) and fraction(parameter, b) is some(y) {
      total += (x - y) * (x - y)
    } else if a.category(parameter.name) != b.category(parameter.name) {
      total += 1.0
    }
  }

  total.sqrt()
}

// The distance between the closest pair.
pub fn spacing(parameters: [Parameter], runs: [Run]) -> F64? {
  var distances = List<F64>()
  for index, run in runs {
    for earlier in runs[..index] { distances.push(distance(parameters, run, earlier)) }
  }

  distances.min()
}

// The largest absolute correlation between two numeric parameters.
pub fn correlation(parameters: [Parameter], runs: [Run]) -> F64? {
  columns = parameters
    .map(parameter => runs.filter_map(run => fraction(parameter, run)))
    .filter(column => column.size >= 3)

  var strengths = List<F64>()
  for index, xs in columns {
    for ys in columns[..index] {
      strengths.push(covariance(xs, ys).abs() / (covariance(xs, xs) * covariance(ys, ys)).sqrt())
    }
  }

  strengths.max()
}

fn covariance(xs: [F64], ys: [F64]) -> F64 {
  var sum_x = 0.0, sum_y = 0.0, sum_xy = 0.0
  for index, x in xs {
    sum_x += x
    sum_y += ys[index]
    sum_xy += x * ys[index]
  }

  count = F64(xs.size)
  sum_xy / count - sum_x / count * sum_y / count
}
