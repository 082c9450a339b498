// What one parameter is set to in one run.

pub type Value = number(F64) | category(Text)
