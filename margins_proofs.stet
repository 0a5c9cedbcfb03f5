// Why margins that aren't negative are enough, and why the range then holds the original risk.
//
// This is the algebra, in exact arithmetic, and isn't about the floats. Risks are whole numbers of
// any unit, a share is `part / whole`, and `leeway` is the floor times the exposure's size.

part of margins

pub proof fn margins_are_enough(
  variance: Int,
  before: Int,
  after: Int,
  leeway: Int,
  part: Int,
  whole: Int,
) {
  require 0 <= before, 0 <= after, 0 <= leeway, 0 <= part < whole
  require variance == before * before or (variance < 0 and before == 0)

  claim if (whole + 2 * part) * variance - whole * after * after + whole * leeway * leeway >= 0 {
    after - before <= leeway or whole * (after - before) <= part * before
  }

  claim if (whole + part) * after * after + (whole - part) * (leeway * leeway - variance) >= 0 {
    before - after <= leeway or whole * (before - after) <= part * before
  }
}

pub proof fn range_holds_the_original(before: Int, after: Int, leeway: Int, part: Int, whole: Int) {
  require 0 <= before, 0 <= after, 0 <= leeway, 0 <= part < whole
  require (after - before).abs() <= leeway or whole * (after - before).abs() <= part * before

  claim after * whole <= before * (whole + part) or after - leeway <= before
  claim before * (whole - part) <= after * whole or before <= after + leeway
}
