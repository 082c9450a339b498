// What one parameter is set to in one run.

// The largest number of 15 digits, which is as many as a float is sure to keep.
pub const max_whole = 999_999_999_999_999

pub type Value = number(F64) | category(Text)

pub fn Value.is_category(self, name: Str) -> Bool { self is :category(chosen) and chosen == name }

// For a value that's known to belong to a numeric or logarithmic parameter.
pub fn Value.as_number(self) -> F64 {
  require self is :number(_)

  :number(number) = self else never
  number
}
