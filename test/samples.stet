// Parameters that the tests and the scripts share. A script can't import a .tests file.
import hypercube { Parameter }

// Numbers from 0 to 1, named x0, x1 and so on.
pub fn cube(dimensions: Size) -> List<Parameter> {
  List.filled_by(dimensions, index => Parameter.numeric("x{index}", 0.0, 1.0))
}

pub fn categories(name: Str, count: Size) -> Parameter {
  Parameter.categorical(name, List.filled_by(count, index => "c{index}"))
}

pub fn switches(count: Size) -> List<Parameter> {
  List.filled_by(count, index => categories("switch {index}", 2))
}

pub fn furnace() -> List<Parameter> {
  [
    temperature(),
    Parameter.logarithmic("cooling rate", 0.01, 100.0),
    Parameter.categorical("alloy", ["steel", "brass", "bronze"]),
  ]
}

pub fn temperature() -> Parameter { Parameter.numeric("temperature", 600.0, 900.0) }

// The exact and the legacy edges differ for four slices of this, and for five of the next.
pub fn gap() -> Parameter { Parameter.numeric("gap", 0.1, 0.5) }

pub fn rate() -> Parameter { Parameter.logarithmic("rate", 1.0, 100_000.0) }
