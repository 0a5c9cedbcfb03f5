// Compresses correlation tables through rounded factors, so that a restored table never implies a
// negative variance.

pub module

import ./archive
import ./encoder
import ./exposure
import ./goal { Goal }
import ./original
import ./packed
import ./problem
import ./tolerance

pub type DecodeError = archive.DecodeError
pub type Exposure = exposure.Exposure
pub type PackedTable = packed.PackedTable
pub type Problem = problem.Problem
pub type Table = original.Table
pub type Tolerance = tolerance.Tolerance

// The bytes to store, and the table that decoding them gives.
pub data Encoded { bytes: List<u8>, restored: PackedTable }

// Packs a table so that each exposure's risk and each correlation is within the tolerance, or
// fails. `yesterday` is the last table that was restored. Its vectors are matched by name and
// reused where they can be, and then decoding needs it too.
pub fn encode(
  source: Table,
  exposures: [Exposure],
  limits: Tolerance,
  yesterday: PackedTable = PackedTable.empty(),
) -> Encoded fails Problem {
  claim if succeeds { identical(decode(result.bytes, yesterday), result.restored) }
  claim if succeeds { result.restored.names() == source.names() }
  claim if succeeds {
    tolerance.keeps_risks(result.restored, source, exposures, limits)
  }

  claim if succeeds {
    tolerance.keeps_correlations(result.restored, source, limits)
  }

  bytes = encoder.pack(Goal.new(source, exposures, limits), yesterday)

  // What's verified is what a reader of the bytes will get.
  restored = decode(bytes, yesterday) catch _ { panic("what was just written can be read") }
  verify(restored, source, exposures, limits)
  Encoded { bytes, restored }
}

// Restores a table. If the bytes build on an earlier table, `yesterday` has to be that one.
// Otherwise it's ignored.
pub fn decode(bytes: [u8], yesterday: PackedTable = PackedTable.empty()) -> PackedTable
    fails DecodeError {
  archive.read(bytes, yesterday)
}

// Whether the bytes build on an earlier table, which then has to be kept too.
pub fn needs_yesterday(bytes: [u8]) -> Bool fails DecodeError { archive.needs_yesterday(bytes) }

// Fails at the first risk or correlation of `restored` that's too far from the original's.
pub fn verify(restored: PackedTable, source: Table, exposures: [Exposure], limits: Tolerance)
    fails Problem {
  tolerance.verify(restored, source, exposures, limits)
}
