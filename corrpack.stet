// Compresses correlation tables through rounded factors, so that a restored table never implies a
// negative variance.

pub module

import ./exposure
import ./original
import ./packed
import ./problem

pub type Exposure = exposure.Exposure
pub type PackedTable = packed.PackedTable
pub type Problem = problem.Problem
pub type Table = original.Table
