// Latin hypercube plans: a few trial settings that cover every slice of every parameter.

pub module

import ./parameter
import ./problem

pub type Parameter = parameter.Parameter
pub type Domain = parameter.Domain
pub type Problem = problem.Problem
