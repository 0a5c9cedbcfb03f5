// Compresses correlation tables through rounded factors, so that a restored table never implies a
// negative variance.

pub module

import ./archive
import ./exposure
import ./original
import ./packed
import ./problem
import ./tolerance

pub type DecodeError = archive.DecodeError
pub type Exposure = exposure.Exposure
pub type PackedTable = packed.PackedTable
pub type Problem = problem.Problem
pub type Table = original.Table
pub type Tolerance = tolerance.Tolerance

// Restores a table. If the bytes build on an earlier table, `yesterday` has to be that one.
// Otherwise it's ignored.
pub fn decode(bytes: [u8], yesterday: PackedTable = PackedTable.empty()) -> PackedTable
    fails DecodeError {
  archive.read(bytes, yesterday)
}

// Whether the bytes build on an earlier table, which then has to be kept too.
pub fn needs_yesterday(bytes: [u8]) -> Bool fails DecodeError { archive.needs_yesterday(bytes) }

// Fails at the first risk or correlation of `restored` that's too far from the original's.
pub fn verify(restored: PackedTable, source: Table, exposures: [Exposure], limits: Tolerance)
    fails Problem {
  tolerance.verify(restored, source, exposures, limits)
}
