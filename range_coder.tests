import random

type Item = bit(Bool) | byte(u8) | number(Number) | signed(i32)

fn written(items: [Item]) -> List<u8> {
  var writer = Writer.new(), odds = Odds.new(), numbers = NumberOdds.new()
  for item in items {
    match item {
      :bit(bit) => writer.bit(edit odds, bit)
      :byte(byte) => writer.byte(byte)
      :number(number) => writer.number(edit numbers, number)
      :signed(number) => writer.signed(edit numbers, number)
    }
  }

  writer.finish()
}

fn reads_as(bytes: [u8], items: [Item]) -> Bool {
  var reader = Reader.new(bytes), odds = Odds.new(), numbers = NumberOdds.new()
  for item in items {
    is_same = match item {
      :bit(bit) => reader.bit(edit odds) == bit
      :byte(byte) => reader.byte() == byte
      :number(number) => reader.number(edit numbers) == number
      :signed(number) => reader.signed(edit numbers) == number
    }

    if not is_same { return false }
  }

  reader.is_at_end()
}

test "reading undoes writing" (items: List<Item>) { expect reads_as(written(items), items) }

test "numbers of every width" {
  items = List.filled_by(2 * max_width, i => Item.number((1 << ((i + 1) / 2)) - i % 2))
  expect reads_as(written(items), items)
}

// Runs of 0xff in the output make a carry travel through several bytes.
test "a long stream with carries" {
  var rng = random.new(1)
  items =
    List.filled_by(20_000, _ => Item.byte(if rng.chance(0.7) { 0xff } else { u8(rng.below(256)) }))
  expect reads_as(written(items), items)
}

test "a predictable number takes a small part of a bit" {
  expect written(List.filled(8_000, Item.number(0))).size < 20
}

test "bytes that are cut short are refused" {
  items = List.filled_by(40, i => Item.number(i * i))
  bytes = written(items)
  for size in 0..bytes.size { expect reads_as(bytes[..size], items) fails Unreadable {} }
}

test "a reader notices an extra byte, or a last one that's off" {
  items = List.filled_by(40, i => Item.number(i * i))
  var bytes = written(items)
  expect not reads_as(bytes + [0], items)
  bytes[bytes.size - 1] += 1
  expect not reads_as(bytes, items)
}
