// The numbers that a stepped, whole or listed parameter may take. They're its levels, and are
// numbered from 0 in rising order.

import random { Rng }
import ./rising { is_rising }
import ./spread
import ./steps { Steps }
import ./value { Value }

pub type Levels = steps(Steps) | listed(List<F64>)

pub fn Levels.count(self) -> Size {
  proved require @are_valid()
  claim result >= 2

  match self {
    :steps(steps) => steps.count()
    :listed(numbers) => numbers.size
  }
}

pub fn Levels.number_at(self, level: Int) -> F64 {
  proved require @are_valid() and 0 <= level < @count()

  match self {
    :steps(steps) => steps.number_at(level)
    :listed(numbers) => numbers[level]
  }
}

// Returns the level that a value is exactly, or none if there isn't one.
pub fn Levels.find(self, value: Value) -> Int? {
  proved require @are_valid()
  claim (result else -1) == @level_of(value) and (result is not none) == @has(value)

  :number(number) = value else return none
  proof if self is :steps(steps) and @has(value) { steps.number_leads_back(@level_of(value)) }
  level = match self {
    :steps(steps) => try steps.level_near(number)
    :listed(numbers) => numbers.partition_point(listed => listed < number)
  }

  // The bits tell -0 from 0.
  if 0 <= level < @count() and @number_at(level).bits() == number.bits() { level } else { none }
}

// The levels are evenly spaced from 0 to 1, whatever their numbers are.
pub fn Levels.position_of(self, value: Value) -> F64 {
  proved require @are_valid() and @has(value)
  claim identical(result, @place_of(value)) and 0.0 <= result <= 1.0

  F64(@find(value) else never) / F64(@count() - 1)
}

// Returns a value for each run, in a random order.
pub fn Levels.draw(self, run_count: Size, edit rng: Rng) -> List<Value> {
  proved require @are_valid()
  claim result.size == run_count and @are_covered_by(result)

  @values_of(spread.draw(@count(), run_count, edit rng))
}

// Returns values for as many runs again, in a random order.
pub fn Levels.draw_more(self, earlier: [Value], edit rng: Rng) -> List<Value> {
  proved require @are_valid() and @are_covered_by(earlier)
  claim result.size == earlier.size and @are_covered_by(earlier + result)

  @values_of(spread.draw_more(@count(), @picks_of(earlier) else never, edit rng))
}

// Whether each value is one of the levels, and together they keep the coverage rule.
pub fn Levels.accepts(self, values: [Value]) -> Bool {
  proved require @are_valid()
  claim result == @are_covered_by(values)

  @picks_of(values) is some(picks) and spread.accepts(@count(), picks)
}

fn Levels.values_of(self, picks: [Int]) -> List<Value> {
  proved require @are_valid() and spread.are_levels(@count(), picks)
  claim @levels_in(result) == picks

  prove every level in picks { @level_of(Value.number(@number_at(level))) == level } by {
    @only_one_level_holds(level, Value.number(@number_at(level)))
  }

  picks.map(level => Value.number(@number_at(level)))
}

// Returns each value's level, or none if one of them has none.
fn Levels.picks_of(self, values: [Value]) -> List<Int>? {
  proved require @are_valid()
  claim (result is not none) == spread.are_levels(@count(), @levels_in(values))
  claim if result is some(picks) { picks == @levels_in(values) }

  var picks = List<Int>()
  for value in values { picks.push(try @find(value)) }
  picks
}

// The claims are written in terms of these definitions, which are never compiled.

pub spec fn Levels.are_valid(self) -> Bool {
  match self {
    :steps(steps) => steps.are_valid()
    :listed(numbers) => numbers.size >= 2 and numbers.all(x => x.is_finite()) and is_rising(numbers)
  }
}

// The value is exactly this level's number.
pub spec fn Levels.holds(self, level: Int, value: Value) -> Bool {
  @are_valid() and 0 <= level < @count() and value is :number(x) and identical(x, @number_at(level))
}

// This is -1 for a value that isn't one of the levels.
pub spec fn Levels.level_of(self, value: Value) -> Int {
  opaque

  claim result == -1 or @holds(result, value)
  claim every level: Int {
    if @holds(level, value) { 0 <= result <= level }
  }

  if not @are_valid() { return -1 }
  range_list(0, @count()).find_where(level => @holds(level, value)) else -1
}

pub spec fn Levels.levels_in(self, values: [Value]) -> [Int] {
  values.map(value => @level_of(value))
}

pub spec fn Levels.has(self, value: Value) -> Bool { @level_of(value) >= 0 }

pub spec fn Levels.place_of(self, value: Value) -> F64 {
  if @has(value) { F64(@level_of(value)) / F64(@count() - 1) } else { 0.0 }
}

pub spec fn Levels.are_covered_by(self, values: [Value]) -> Bool {
  @are_valid() and spread.is_even(@count(), @levels_in(values))
}

pub proof fn Levels.only_one_level_holds(self, level: Int, value: Value) {
  require @are_valid() and 0 <= level < @count()
  claim @holds(level, value) == (@level_of(value) == level)

  if self is :steps(steps) and @holds(level, value) { steps.number_leads_back(level) }
}

pub proof fn Levels.swapping_keeps_cover(self, values: [Value], a: Int, b: Int) {
  require @are_covered_by(values) and 0 <= a < values.size and 0 <= b < values.size
  claim @are_covered_by(values.swapped(a, b))

  spread.order_is_ignored(@count(), @levels_in(values), @levels_in(values).swapped(a, b))
}
