// An adaptive binary range coder, of the kind that LZMA uses. Most of a day's codes are 0 or close
// to it, and this stores those in well under a bit each.

must not panic

const odds_bits = 12
const certain = 1 << odds_bits
const slowest_rate = 5

// A byte moves in or out whenever the range falls below min_range.
const min_range = 1 << 24
const max_range = (1 << 32) - 1

const max_width = 56

pub type Number = Int where 0 <= it < 1 << max_width

// What's been learned about one kind of bit. It adapts quickly at first, for small tables' sake.
pub type Odds { of_zero: Int = certain / 2, rate: Int = 2 }
  where 0 < of_zero < certain, 2 <= rate <= 2 * slowest_rate

pub fn Odds.new() -> Odds { Odds {} }

fn Odds.learn(edit self, bit: Bool) {
  shift = @rate / 2
  self = Odds {
    of_zero: if bit {
      @of_zero - (@of_zero >> shift)
    } else {
      @of_zero + ((certain - @of_zero) >> shift)
    },
    rate: min(@rate + 1, 2 * slowest_rate),
  }
}

// What's been learned about one kind of number. A number is written as its width in bits, in unary,
// and then its bits below the top one, at even odds.
pub type NumberOdds { is_wider: [Odds; max_width] }

pub fn NumberOdds.new() -> NumberOdds { NumberOdds { is_wider: [Odds {}; max_width] } }

pub type Writer { bytes: List<u8> = [], low: u32 = 0, range: Int = max_range }
  where min_range <= range <= max_range

pub fn Writer.new() -> Writer { Writer {} }

pub fn Writer.bit(edit self, edit odds: Odds, bit: Bool) {
  @split(odds.of_zero, bit)
  odds.learn(bit)
}

pub fn Writer.byte(edit self, byte: u8) { @plain_bits(byte, 8) }

// Writes the low bits of a value at even odds, the highest first.
fn Writer.plain_bits(edit self, value: Number, count: Int) {
  require 0 <= count <= max_width

  for place in reverse 0..count { @split(certain / 2, (value >> place) & 1 == 1) }
}

pub fn Writer.number(edit self, edit odds: NumberOdds, number: Number) {
  width = u64(number).bit_width()
  for place in 0..min(width + 1, max_width) { @bit(edit odds.is_wider[place], place < width) }
  if width > 1 { @plain_bits(number, width - 1) }
}

pub fn Writer.signed(edit self, edit odds: NumberOdds, number: Int) {
  require -(1 << max_width) < number < 1 << max_width

  @number(edit odds, number.abs())
  if number != 0 { @split(certain / 2, number < 0) }
}

pub fn Writer.finish(take self) -> List<u8> {
  var bytes = take @bytes
  bytes.put_be32(@low)
  bytes
}

fn Writer.split(edit self, odds_of_zero: Int, bit: Bool) {
  require 0 < odds_of_zero < certain

  bound = (@range >> odds_bits) * odds_of_zero
  var range = if bit { @range - bound } else { bound }
  if bit {
    low = Int(@low) + bound
    if low > max_range { carry(edit @bytes) }
    @low = u32.wrap(low)
  }

  while range < min_range {
    @bytes.push(u8(@low >> 24))
    @low = @low <<% 8
    range <<= 8
  }

  @range = range
}

// Adds 1 to the big-endian number that has been written so far.
fn carry(edit bytes: [u8]) {
  for at in reverse 0..bytes.size {
    bytes[at] = bytes[at] +% 1
    if bytes[at] != 0 { return }
  }
}

// The bytes ran out, or no Writer could have begun with them.
pub data Unreadable {}

pub type Reader { rest: [u8], offset: Int, range: Int }
  where 0 <= offset < range, min_range <= range <= max_range

pub fn Reader.new(bytes: [u8]) -> Reader fails Unreadable {
  offset = bytes.be32(0) else fail Unreadable {}
  if offset == max_range { fail Unreadable {} }
  Reader { rest: bytes[4..], offset, range: max_range }
}

// Whether this is just where the Writer finished.
pub fn Reader.is_at_end(self) -> Bool { @rest.is_empty() and @offset == 0 }

pub fn Reader.bit(edit self, edit odds: Odds) -> Bool fails Unreadable {
  bit = @split(odds.of_zero)
  odds.learn(bit)
  bit
}

pub fn Reader.byte(edit self) -> u8 fails Unreadable {
  var byte: u8 = 0
  for _ in 0..8 { byte = (byte <<% 1) | u8(Int(@split(certain / 2))) }
  byte
}

pub fn Reader.number(edit self, edit odds: NumberOdds) -> Number fails Unreadable {
  var width = 0
  while width < max_width and @bit(edit odds.is_wider[width]) { width += 1 }
  if width == 0 { return 0 }

  var number = 1
  for place in 1..width {
    invariant 0 < number < 1 << place

    number = 2 * number + Int(@split(certain / 2))
  }

  number
}

pub fn Reader.signed(edit self, edit odds: NumberOdds) -> Int fails Unreadable {
  claim if succeeds { -(1 << max_width) < result < 1 << max_width }

  size = @number(edit odds)
  if size != 0 and @split(certain / 2) { -size } else { size }
}

inline fn Reader.split(edit self, odds_of_zero: Int) -> Bool fails Unreadable {
  require 0 < odds_of_zero < certain

  bound = (@range >> odds_bits) * odds_of_zero
  bit = @offset >= bound
  var rest = @rest
  var (offset, range) = if bit { (@offset - bound, @range - bound) } else { (@offset, bound) }
  while range < min_range {
    byte = rest.first() else fail Unreadable {}
    rest = rest[1..]
    offset = (offset << 8) + byte
    range <<= 8
  }

  self = Reader { rest, offset, range }
  bit
}
