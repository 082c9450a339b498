// What one parameter is set to in one run.

pub type Value = number(F64) | category(Text)

pub fn Value.is_category(self, name: Str) -> Bool { self is :category(chosen) and chosen == name }
