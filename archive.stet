// The bytes of one day's table:
//
//   3 bytes   "CT" and the format's version, which is 2 if the table has a guarantee, or else 1
//   1 byte    1 if the table builds on yesterday's, or else 0
//   16 bytes  only in version 2: the guarantee's share and floor, as F64s, lowest byte first
//   8 bytes   only if it builds on one: the start of a SHA-256 of yesterday's names and vectors
//   …         range-coded: the number of series, the number of factors, and then each series
//   4 bytes   the CRC-32 of all the rest, lowest byte first
//
// A series is its name and then its Change, so the two can't come apart. A new name is spelled out,
// and starts from the zero vector. One of yesterday's is written as how far its row there is from
// the row after the last such name, and starts from yesterday's vector. A Change is one bit if it's
// empty. Otherwise its level follows, less the last one written, and a code for each factor.
//
// How Model and the range coder learn their odds is part of the format, so tuning either one needs
// a new version. The tests in tests/version_*.tests hold bytes that have to stay readable.

must not panic

import crc
import sha256
import ./guarantee { Guarantee, ValidGuarantee }
import ./names { Names }
import ./packed { Loading, PackedTable, Vector, unit }
import ./range_coder { Number, NumberOdds, Odds, Reader, Unreadable, Writer }

const signature = "CT"
const plain_version = 1
const guaranteed_version = 2

// Where each field of the header starts, and where the header ends, before any fingerprint.
const version_at = 2
const builds_on_at = 3
const plain_header_size = 4
const share_at = plain_header_size
const floor_at = share_at + 8
const guaranteed_header_size = floor_at + 8

const fingerprint_size = 8
const checksum_size = 4

// A step at this level is as long as the longest vector.
pub const coarsest_level = 26

pub type Level = Int where 0 <= it <= coarsest_level
pub type Code = Int where -2 * unit <= it <= 2 * unit

// Moves each of a vector's loadings by its code times 2^level.
pub data Change { level: Level, codes: List<Code> }

pub fn Change.empty() -> Change { Change { level: coarsest_level, codes: [] } }

// Returns none if the vector would be longer than 1.
pub fn Change.applied_to(self, base: Vector) -> Vector? {
  var loadings = List<Loading>()
  for factor in 0..max(base.loadings.size, @codes.size) {
    loading = base.at(factor) + @code(factor) * (1 << @level)
    if loading < -unit or loading > unit { return none }
    loadings.push(i32(loading))
  }

  Vector.of(loadings)
}

fn Change.code(self, factor: Size) -> Code {
  if factor < @codes.size { @codes[factor] } else { 0 }
}

pub type DecodeError = not_a_table | unknown_version(u8) | damaged | wrong_yesterday

DecodeError is Shown {
  fn text(self) -> Text {
    match self {
      :not_a_table => "the bytes aren't a packed correlation table"
      :unknown_version(number) => "the table is in version {number} of the format, which is unknown"
      :damaged => "the table's bytes are damaged or incomplete"
      :wrong_yesterday => "the table builds on an earlier one, which isn't the one that was given"
    }
  }
}

pub fn write(names: [Text], changes: [Change], yesterday: PackedTable) -> List<u8> {
  require changes.size == names.size

  claim guarantee_in(result) is none

  var factors: Size = 0
  for change in changes {
    if change.codes.find_last_where(code => code != 0) is some(last) {
      factors = max(factors, last + 1)
    }
  }

  var writer = Writer.new(), model = Model {}
  writer.number(edit model.sizes, names.size)
  writer.number(edit model.sizes, factors)
  for row, name in names {
    model.write_name(edit writer, name, yesterday)
    model.write_change(edit writer, changes[row], factors)
  }

  builds_on_yesterday = names.any(name => yesterday.row_of(name) is not none)
  var bytes = copy signature.bytes
  bytes.extend([plain_version, u8(Int(builds_on_yesterday))])
  if builds_on_yesterday { bytes.extend(fingerprint(yesterday)[..fingerprint_size]) }
  bytes.append(writer.finish())
  bytes.put_le32(crc.crc32(0, bytes))
  bytes
}

// The guarantee that a header holds. Yesterday's table has no say in it. This spells out its own
// offsets, or a slip in the constants would change the claims along with the code.
pub spec fn guarantee_in(bytes: [u8]) -> Guarantee? {
  if bytes.size < 20 or bytes[2] != 2 { return none }
  Guarantee { share: F64.from_bits(bytes.load_le64(4)), floor: F64.from_bits(bytes.load_le64(12)) }
}

// Adds a guarantee to bytes that `write` returned.
pub fn with_guarantee(plain: [u8], guarantee: Guarantee) -> List<u8> {
  require plain.size >= plain_header_size + checksum_size

  claim identical(guarantee_in(result), guarantee)

  var bytes = copy signature.bytes
  bytes.extend([guaranteed_version, plain[builds_on_at]])
  bytes.put_le64(guarantee.share.bits())
  bytes.put_le64(guarantee.floor.bits())
  bytes.extend(plain[plain_header_size..plain.size - checksum_size])
  bytes.put_le32(crc.crc32(0, bytes))
  bytes
}

pub fn read(bytes: [u8], yesterday: PackedTable) -> PackedTable fails DecodeError {
  claim if succeeds { identical(result.guarantee(), guarantee_in(bytes)) }

  parts = open(bytes)
  if parts.fingerprint.is_empty() { return read_body(parts, PackedTable.empty()) }
  if parts.fingerprint != fingerprint(yesterday)[..fingerprint_size] {
    fail DecodeError.wrong_yesterday
  }

  read_body(parts, yesterday)
}

// Whether the bytes can only be decoded with the table that they were encoded against.
pub fn needs_yesterday(bytes: [u8]) -> Bool fails DecodeError {
  not open(bytes).fingerprint.is_empty()
}

type Parts {
  guarantee: ValidGuarantee?,
  fingerprint: [u8],  // Yesterday's, which is empty if the table stands alone.
  body: [u8],         // The range-coded part.
}

// Checks the header and the checksum.
fn open(bytes: [u8]) -> Parts fails DecodeError {
  claim if succeeds { identical(result.guarantee, guarantee_in(bytes)) }

  if not bytes.starts_with(signature) { fail DecodeError.not_a_table }
  if bytes.size < plain_header_size + checksum_size { fail DecodeError.damaged }
  version = bytes[version_at]
  if version != plain_version and version != guaranteed_version {
    fail DecodeError.unknown_version(version)
  }

  end = bytes.size - checksum_size
  if bytes.load_le32(end) != crc.crc32(0, bytes[..end]) { fail DecodeError.damaged }
  builds_on = bytes[builds_on_at]
  if builds_on > 1 { fail DecodeError.damaged }

  header_size = if version == guaranteed_version {
    guaranteed_header_size
  } else {
    plain_header_size
  }

  start = header_size + Int(builds_on) * fingerprint_size
  if start > end { fail DecodeError.damaged }

  var guarantee: ValidGuarantee? = none
  if version == guaranteed_version {
    stored = Guarantee {
      share: F64.from_bits(bytes.load_le64(share_at)),
      floor: F64.from_bits(bytes.load_le64(floor_at)),
    }

    guarantee = ValidGuarantee.of(stored) else fail DecodeError.damaged
  }

  Parts { guarantee, fingerprint: bytes[header_size..start], body: bytes[start..end] }
}

// Nothing is reserved for the counts that the input gives, so memory only grows as bytes are read.
fn read_body(parts: Parts, yesterday: PackedTable) -> PackedTable fails DecodeError {
  claim if succeeds { identical(result.guarantee(), parts.guarantee) }

  {
    var reader = Reader.new(parts.body), model = Model {}
    var names = Names.empty(), vectors = List<Vector>()
    count = reader.number(edit model.sizes)
    factors = reader.number(edit model.sizes)
    for _ in 0..count {
      (name, base) = model.read_name(edit reader, yesterday)
      change = model.read_change(edit reader, factors)
      vector = change.applied_to(base) else fail Unreadable {}
      if not names.add(name) { fail Unreadable {} }
      vectors.push(vector)
    }

    if not reader.is_at_end() { fail Unreadable {} }
    PackedTable.of(names, vectors, parts.guarantee)
  } catch Unreadable(_) {
    fail DecodeError.damaged
  }
}

fn fingerprint(packed: PackedTable) -> [u8; 32] {
  var bytes = List<u8>()
  for row, name in packed.names() {
    loadings = packed.vectors[row].loadings
    bytes.put_le64(u64(name.size))
    bytes.extend(name)
    bytes.put_le64(u64(loadings.size))
    for loading in loadings { bytes.put_le32(u32.wrap(loading)) }
  }

  sha256.sha256(bytes)
}

// A running mean of codes' or moves' sizes, in sixteenths.
type Mean = Int where 0 <= it <= 16 * 2 * unit

// All that the writer and the reader learn from the series so far. They have to learn it alike.
type Model {
  sizes: NumberOdds = NumberOdds.new(),
  is_new: Odds = Odds.new(),
  row_jumps: NumberOdds = NumberOdds.new(),
  next_old_row: Number = 0,
  is_empty: Odds = Odds.new(),
  level_jumps: NumberOdds = NumberOdds.new(),
  level: Level = coarsest_level,

  // A code's odds are chosen by how large it's expected to be. That's judged from the last few
  // codes, and from how far other series moved along its factor.
  codes: [NumberOdds; 33] = [NumberOdds.new(); 33],
  recent_codes: Mean = 0,
  factor_moves: List<Mean> = [],
}

fn Model.write_name(edit self, edit writer: Writer, name: Str, yesterday: PackedTable) {
  old_row = yesterday.row_of(name)
  writer.bit(edit @is_new, old_row is none)
  if old_row is some(row) {
    writer.signed(edit @row_jumps, row - @next_old_row)
    @next_old_row = row + 1
  } else {
    writer.number(edit @sizes, name.size)
    for byte in name.bytes { writer.byte(byte) }
  }
}

// Returns a series' name, and the vector that it starts from.
fn Model.read_name(edit self, edit reader: Reader, yesterday: PackedTable) -> (Text, Vector) {
  if reader.bit(edit @is_new) {
    var bytes = List<u8>()
    for _ in 0..reader.number(edit @sizes) { bytes.push(reader.byte()) }
    name = bytes.into_text() else fail Unreadable {}
    return (name, Vector.zero())
  }

  row = @next_old_row + reader.signed(edit @row_jumps)
  if row < 0 or row >= yesterday.size() { fail Unreadable {} }
  @next_old_row = row + 1
  (yesterday.names()[row], yesterday.vectors[row])
}

fn Model.write_change(edit self, edit writer: Writer, change: Change, factors: Size) {
  is_empty = change.codes.all(code => code == 0)
  writer.bit(edit @is_empty, is_empty)
  if is_empty { return }

  writer.signed(edit @level_jumps, change.level - @level)
  @level = change.level
  for factor in 0..factors {
    class = @code_class(factor)
    writer.signed(edit @codes[class], change.code(factor))
    @learn_code(factor, change.code(factor))
  }
}

fn Model.read_change(edit self, edit reader: Reader, factors: Size) -> Change {
  if reader.bit(edit @is_empty) { return Change.empty() }

  @level = Level.of(@level + reader.signed(edit @level_jumps)) else fail Unreadable {}
  var codes = List<Code>()
  for factor in 0..factors {
    class = @code_class(factor)
    code = Code.of(reader.signed(edit @codes[class])) else fail Unreadable {}
    @learn_code(factor, code)
    codes.push(code)
  }

  Change { level: @level, codes }
}

fn Model.code_class(self, factor: Size) -> Int {
  claim 0 <= result <= 32

  from_factor = if @factor_moves.get(factor) is some(mean) { mean >> @level } else { @recent_codes }
  u64((from_factor + @recent_codes) / 2).bit_width()
}

fn Model.learn_code(edit self, factor: Size, code: Code) {
  @recent_codes = (3 * @recent_codes + 16 * code.abs()) / 4

  // A longer move would leave any vector too long, so it only comes from bytes that will be
  // refused.
  move = 16 * min(code.abs() * (1 << @level), 2 * unit)
  if factor < @factor_moves.size {
    @factor_moves[factor] = (7 * @factor_moves[factor] + move) / 8
  } else {
    @factor_moves.push(move)
  }
}
