import random
import ./range { Scale }

fn cut(low: F64, high: F64, count: Size) -> Slices? {
  Slices.cut(Range { scale: :linear, low, high }, :exact, count)
}

fn sorted_numbers(values: [Value]) -> List<F64> {
  values.filter_map(value => if value is :number(number) { some(number) } else { none }).sorted()
}

expect cut(10.0, 20.0, 4)?.edges == [10.0, 12.5, 15.0, 17.5, 20.0]

test "logarithmic slices each span the same ratio" {
  range = Range { scale: :logarithmic, low: 0.001, high: 10.0 }
  slices = Slices.cut(range, :exact, 4) else panic("the range is wide")
  expect slices.edges == [0.001, 0.01, 0.1, 1.0, 10.0]
}

// The claims take the edges as they're computed, and would hold of uneven ones too.
test "the slices of any range are equal on its scale" (a: F64, b: F64, extra: u8) {
  largest = F64.max_value()
  (low, high) = each((min(a, b), max(a, b)), (a, largest), (-largest, largest), (1e-300, 1e300))
  count = Int(extra) + 1
  if not (low.is_finite() and high.is_finite()) { return }

  // Everything is halved, so that the widest ranges don't overflow.
  if cut(low, high, count)?.edges is some(edges) {
    width = (high / 2.0 - low / 2.0) / F64(count)
    rounding = 4.0 * F64.epsilon() * max(max(-low, high), F64.smallest_normal())
    for slice in 0..count {
      expect (edges[slice + 1] / 2.0 - edges[slice] / 2.0 - width).abs() <= rounding
    }
  }

  // Below the smallest normal float, an edge has fewer digits.
  if low > 0.0
      and Slices.cut(Range { scale: :logarithmic, low, high }, :exact, count)?.edges
        is some(edges) {
    width = (high.ln() - low.ln()) / F64(count)
    rounding = 1e-12 * max(1.0, F64.smallest_normal() / low)
    for slice in 0..count {
      expect (edges[slice + 1].ln() - edges[slice].ln() - width).abs() <= rounding
    }
  }
}

test "one number is drawn from each slice" (seed: Int, extra: u8) {
  var rng = random.new(seed)
  count = Int(extra) + 1
  slices = cut(0.0, F64(count), count) else panic("the range is wide")
  numbers = sorted_numbers(slices.draw_all(edit rng))
  expect numbers.map(number => number.floor()) == List.filled_by(count, slice => F64(slice))
}

test "a range of four floats has room for four slices and no more" (seed: Int) {
  var rng = random.new(seed)
  step = F64.epsilon()
  expect cut(1.0, 1.0 + 4.0 * step, 5) is none
  slices = cut(1.0, 1.0 + 4.0 * step, 4) else panic("there's a float for each slice")
  expect sorted_numbers(slices.draw_all(edit rng)) == List.filled_by(4, i => 1.0 + F64(i) * step)
}

test "a range whose bounds can't be declared isn't cut" {
  expect cut(0.0, F64.infinity(), 2) is none
  expect Slices.cut(Range { scale: :logarithmic, low: -4.0, high: -1.0 }, :exact, 2) is none
}

test "a slice has its lower edge, and not its upper one" {
  slices = cut(10.0, 20.0, 4) else panic("the range is wide")
  found = [9.9, 10.0, 12.4, 12.5, 19.9, 20.0, F64.nan()].map(number => slices.find(:number(number)))
  expect found == [none, 0, 0, 1, 3, none, none]
}

test "halving gives the same edges as cutting twice as many slices" (extra: u8) {
  range = Range { scale: each(Scale.all), low: 0.003, high: 71.0 }
  count = Int(extra) + 1
  edging = each(Edging.all)
  slices = Slices.cut(range, edging, count) else panic("the range is wide")
  expect slices.halved()?.edges == Slices.cut(range, edging, 2 * count)?.edges
}

// The claims say that a range is refused just when two of its edges come out the same. This checks
// that they don't, at any magnitude, when each slice has room for a few floats.
test "a narrow range is cut if each slice has room" (size: F64, extra: u8) {
  count = Int(extra) + 1
  low = size.abs().clamp(1e-300, 1e300)
  if low.is_nan() { return }

  high = low * (1.0 + 8.0 * F64.epsilon() * F64(count))
  expect cut(low, high, count) is not none and cut(-high, -low, count) is not none
  expect Slices.cut(Range { scale: :logarithmic, low, high }, :exact, count) is not none
}
