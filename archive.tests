import ./tests/requests { usual_guarantee }

const quarter = 24  // The level at which a step is 0.25.

fn quarters(codes: [Code]) -> Change { Change { level: quarter, codes } }

fn monday_bytes() -> List<u8> {
  changes = [quarters([4]), quarters([2, 2]), quarters([0, -3])]
  write(["brent", "bunker", "yen ¥"], changes, PackedTable.empty())
}

fn monday() -> PackedTable { read(monday_bytes(), PackedTable.empty()) }

// Drops bunker, adds euro, moves yen's vector and keeps brent's.
fn tuesday_bytes() -> List<u8> {
  write(["yen ¥", "euro", "brent"], [quarters([1, 1]), quarters([-2]), Change.empty()], monday())
}

fn with_checksum(bytes: [u8]) -> List<u8> { concat([bytes, crc.crc32(0, bytes).le_bytes()]) }

test "a table that stands alone" {
  expect not needs_yesterday(monday_bytes())
  expect monday().names() == ["brent", "bunker", "yen ¥"]
  expect monday().rows() == [[1.0, 0.5, 0.0], [0.5, 1.0, -0.375], [0.0, -0.375, 1.0]]
  expect read(monday_bytes(), monday()).rows() == monday().rows()
}

test "a series starts from yesterday's vector of the same name" {
  expect needs_yesterday(tuesday_bytes())
  tuesday = read(tuesday_bytes(), monday())
  expect tuesday.names() == ["yen ¥", "euro", "brent"]
  expect tuesday.rows() == [[1.0, -0.125, 0.25], [-0.125, 1.0, -0.5], [0.25, -0.5, 1.0]]
}

test "any other table for yesterday is refused" {
  changes = [quarters([4]), quarters([2, 2]), quarters([0, -3])]
  empty = PackedTable.empty()
  swapped = read(write(["bunker", "brent", "yen ¥"], changes, empty), empty)
  nudge = Change { level: 0, codes: [1] }
  nudged =
    read(write(monday().names(), [Change.empty(), nudge, Change.empty()], monday()), monday())
  for other in [empty, swapped, nudged] {
    expect read(tuesday_bytes(), other) fails :wrong_yesterday
  }
}

test "all of yesterday's fingerprint has to match" {
  var bytes = tuesday_bytes()
  bytes[4 + each(0..fingerprint_size)] ^= 1
  expect read(with_checksum(bytes[..bytes.size - 4]), monday()) fails :wrong_yesterday
}

test "reading gives the vectors that the changes make" (rows: List<(Text, Level, List<i16>)>) {
  var names = Names.empty(), changes = List<Change>(), vectors = List<Vector>()
  for (name, level, codes) in rows {
    change = Change { level, codes: codes.map(code => Code(code)) }
    vector = change.applied_to(Vector.zero()) else continue
    if not names.add(name) { continue }
    changes.push(change)
    vectors.push(vector)
  }

  restored = read(write(names.list, changes, PackedTable.empty()), PackedTable.empty())
  expect restored.names() == names.list
  for row, vector in vectors { expect restored.vectors[row].loadings == vector.loadings }
}

test "a flipped bit, a missing end or an extra byte is refused" {
  bytes = each(tuesday_bytes(), with_guarantee(tuesday_bytes(), usual_guarantee))
  yesterday = monday()
  for bit in 0..8 * bytes.size {
    var flipped = copy bytes
    flipped[bit / 8] ^= u8(1) << (bit % 8)
    expect read(flipped, yesterday) fails _
  }

  for size in 2..bytes.size { expect read(bytes[..size], yesterday) fails :damaged }
  expect read(bytes + [0], yesterday) fails :damaged
  expect read("name,brent", yesterday) fails :not_a_table
  expect read(with_checksum(['C', 'T', 3, 0]), yesterday) fails :unknown_version(3)
}

test "bytes with a good checksum still can't hold a long vector or a repeated name" {
  empty = PackedTable.empty()
  expect read(write(["a"], [quarters([3, 3])], empty), empty) fails :damaged
  expect read(write(["brent"], [quarters([1])], monday()), monday()) fails :damaged
  expect read(write(["a", "a"], [quarters([1]), quarters([2])], empty), empty) fails :damaged
}

// What's wrong with a day of one series, whose header and checksum are good.
type Flaw = nothing | bad_name | row_before | row_after | high_level | large_code | trailing_bit

fn flawed_bytes(flaw: Flaw) -> List<u8> {
  var writer = Writer.new(), model = Model {}
  writer.number(edit model.sizes, 1)
  writer.number(edit model.sizes, 1)
  writer.bit(edit model.is_new, flaw == :bad_name)
  match flaw {
    :bad_name => {
      writer.number(edit model.sizes, 1)
      writer.byte(0xff)
    }
    :row_before => writer.signed(edit model.row_jumps, -1)
    :row_after => writer.signed(edit model.row_jumps, monday().size())
    else => writer.signed(edit model.row_jumps, 0)
  }

  writer.bit(edit model.is_empty, false)
  writer.signed(edit model.level_jumps, if flaw == :high_level { 1 } else { 0 })
  writer.signed(edit model.codes[0], if flaw == :large_code { 2 * unit + 1 } else { 0 })
  if flaw == :trailing_bit { writer.bit(edit model.is_new, true) }
  with_checksum(concat([tuesday_bytes()[..4 + fingerprint_size], writer.finish()]))
}

test "a good checksum doesn't excuse a body that no writer makes" {
  flaw = each(Flaw.all)
  if flaw == :nothing {
    expect read(flawed_bytes(flaw), monday()).names() == ["brent"]
  } else {
    expect read(flawed_bytes(flaw), monday()) fails :damaged
  }
}

test "nor a header that no writer makes" {
  tuesday = tuesday_bytes()
  start = tuesday[..4 + fingerprint_size]
  no_fingerprint = tuesday[..4]
  unknown_flag = concat([['C', 'T', 1, 2], tuesday[4..tuesday.size - 4]])
  impossible_range = concat([start, [0xff; 8]])
  for bytes in [copy start, copy no_fingerprint, unknown_flag, impossible_range] {
    expect read(with_checksum(bytes), monday()) fails :damaged
  }
}

test "a huge count with nothing behind it is refused" {
  (count, factors) = each((1 << 50, 0), (1, 1 << 50))
  var writer = Writer.new(), model = Model {}
  writer.number(edit model.sizes, count)
  writer.number(edit model.sizes, factors)
  model.write_name(edit writer, "a", PackedTable.empty())
  model.write_change(edit writer, quarters([1]), 1)
  bytes = with_checksum(concat([['C', 'T', 1, 0], writer.finish()]))
  expect read(bytes, PackedTable.empty()) fails :damaged
}

test "a guarantee comes back bit for bit, beside the same table, unless it's no guarantee at all" (
  share: F64,
  floor: F64,
) {
  guarantee = Guarantee { share: each(share, 0.05), floor: each(floor, 0.001) }
  plain = each(monday_bytes(), tuesday_bytes())
  bytes = with_guarantee(plain, guarantee)
  if not (0.0 < guarantee.share < 1.0 and 0.0 <= guarantee.floor < F64.infinity()) {
    expect read(bytes, monday()) fails :damaged
    return
  }

  restored = read(bytes, monday())
  found = restored.guarantee() else panic("it was stored")
  expect found.share.bits() == guarantee.share.bits()
    and found.floor.bits() == guarantee.floor.bits()
  expect restored.rows() == read(plain, monday()).rows()
  expect needs_yesterday(bytes) == needs_yesterday(plain)
}

test "a day doesn't inherit yesterday's guarantee" {
  guaranteed = read(with_guarantee(monday_bytes(), usual_guarantee), PackedTable.empty())
  expect read(tuesday_bytes(), guaranteed).guarantee() is none
}

test "a good checksum doesn't excuse a guarantee that's cut short" {
  bytes = with_guarantee(tuesday_bytes(), usual_guarantee)
  expect read(with_checksum(bytes[..each(4..28)]), monday()) fails :damaged
}
