// Compresses correlation tables through rounded factors, so that a restored table never implies a
// negative variance.

pub module

import ./archive
import ./csv_text
import ./encoder
import ./exposure
import ./goal { Goal }
import ./guarantee
import ./guaranteeing
import ./margins
import ./original
import ./packed
import ./problem
import ./tolerance

pub type CsvTable = csv_text.CsvTable
pub type DecodeError = archive.DecodeError
pub type Exposure = exposure.Exposure
pub type Guarantee = guarantee.Guarantee
pub type PackedTable = packed.PackedTable
pub type Problem = problem.Problem
pub type RiskRange = guarantee.RiskRange
pub type Table = original.Table
pub type Tolerance = tolerance.Tolerance

// The bytes to store, and the table that decoding them gives.
pub data Encoded { bytes: List<u8>, restored: PackedTable }

// Packs a table so that each exposure's risk and each correlation is within the tolerance, or
// fails. `yesterday` is the last table that was restored. Its vectors are matched by name and
// reused where they can be, and then decoding needs it too. If the tolerance has a guarantee, every
// possible exposure meets it, and it's stored with the table.
pub fn encode(
  source: Table,
  exposures: [Exposure],
  limits: Tolerance,
  yesterday: PackedTable = PackedTable.empty(),
) -> Encoded fails Problem {
  claim if succeeds { identical(decode(result.bytes, yesterday), result.restored) }
  claim if succeeds { result.restored.names() == source.names() }
  claim if succeeds {
    tolerance.keeps_risks(result.restored, source, exposures, limits)
  }

  claim if succeeds {
    tolerance.keeps_correlations(result.restored, source, limits)
  }

  // The table has just the guarantee that was asked for, and only if it was established.
  claim if succeeds { identical(result.restored.guarantee(), limits.guarantee) }
  claim if succeeds { tolerance.keeps_guarantee(result.restored, source, limits) }

  if not limits.is_valid() { fail :bad_tolerance }

  // The other limits go first, so that the guarantee is only blamed when it alone is in the way.
  others = Tolerance { ..limits, guarantee: none }
  plain = best_effort(source, exposures, others, yesterday)
  verify(plain.restored, source, exposures, others) catch problem {
    if exposures.is_empty() or problem == :risk_overflows { fail problem }
    fail obstacle(source, exposures, others, yesterday)
  }

  asked = limits.guarantee else return plain
  bytes = if margins.establish(plain.restored, source, asked) {
    plain.bytes
  } else {
    guaranteeing.pack(Goal.new(source, exposures, others), asked, yesterday)?.bytes
      else fail :guarantee_missed
  }

  encoded = read_back(bytes, asked, yesterday)
  verify(encoded.restored, source, exposures, limits) catch _ { fail :guarantee_missed }
  encoded
}

// Returns the best packing that's found, which may still be out of tolerance.
fn best_effort(
  source: Table,
  exposures: [Exposure],
  limits: Tolerance,
  yesterday: PackedTable,
) -> Encoded fails Problem {
  claim if succeeds { identical(decode(result.bytes, yesterday), result.restored) }
  claim if succeeds { result.restored.guarantee() is none }

  read_back(encoder.pack(Goal.new(source, exposures, limits), yesterday).bytes, none, yesterday)
}

// What's verified is what a reader of the bytes will get.
fn read_back(take plain: List<u8>, asked: Guarantee?, yesterday: PackedTable) -> Encoded {
  proved require archive.guarantee_in(plain) is none

  claim identical(decode(result.bytes, yesterday), result.restored)
  claim identical(result.restored.guarantee(), asked)

  bytes = if asked is some(stored) { archive.with_guarantee(plain, stored) } else { plain }
  restored = decode(bytes, yesterday) catch _ { panic("what was just written can be read") }
  Encoded { bytes, restored }
}

// A packing that fails usually misses many limits that could have been kept, so the first of those
// says little. This tries the correlations alone, and then finds by halving which exposure is the
// first that can't be added to them.
fn obstacle(
  source: Table,
  exposures: [Exposure],
  limits: Tolerance,
  yesterday: PackedTable,
) -> Problem fails Problem {
  require not exposures.is_empty()

  bare = best_effort(source, [], limits, yesterday)
  verify(bare.restored, source, [], limits) catch missed { return missed }

  // The closest hedges go last. They're the likeliest obstacles, and the slowest to be refused.
  aims = Goal.new(source, exposures, limits).aims
  order = List.filled_by(exposures.size, at => at).sorted_by(at => -aims[at].unhedged_share())
  sorted = order.map(at => exposures[at])

  // Each try is a whole search, so the first one tests whether the last exposure is the only
  // trouble.
  var kept = 0, refused = sorted.size, count = sorted.size - 1
  while refused - kept > 1 {
    encoded = best_effort(source, sorted[..count], limits, yesterday)
    {
      verify(encoded.restored, source, sorted[..count], limits)
      kept = count
    } catch _ {
      refused = count
    }

    count = (kept + refused) / 2
  }

  :risk_missed(sorted[kept].name)
}

// Restores a table. If the bytes build on an earlier table, `yesterday` has to be that one.
// Otherwise it's ignored.
pub fn decode(bytes: [u8], yesterday: PackedTable = PackedTable.empty()) -> PackedTable
    fails DecodeError {
  archive.read(bytes, yesterday)
}

// Whether the bytes build on an earlier table, which then has to be kept too.
pub fn needs_yesterday(bytes: [u8]) -> Bool fails DecodeError { archive.needs_yesterday(bytes) }

// Fails at the first risk or correlation of `restored` that's too far from the original's, and then
// if it can't show that every exposure meets the guarantee in `limits`.
pub fn verify(restored: PackedTable, source: Table, exposures: [Exposure], limits: Tolerance)
    fails Problem {
  tolerance.verify(restored, source, exposures, limits)
}

// Writes a restored table as comma-separated text, with 1 to 9 decimals. Each entry is rounded to
// the nearest, unless that would give some exposure a negative variance. Then entries are moved
// until it doesn't. Either way, the footnote says how far off they are.
pub fn to_csv(restored: PackedTable, decimals: Int) -> CsvTable fails Problem {
  CsvTable.of(restored, decimals)
}
