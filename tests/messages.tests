// What a refusal says, word for word.

import corrpack { Exposure, Table, decode, encode, needs_yesterday, verify }
import ./requests { everyday, exactly, guaranteed, spread }

fn pair(names: [Text], correlation: F64) -> Table {
  Table.new(names, [[1.0, correlation], [correlation, 1.0]])
}

fn message_of<E: Shown>(call: fn() fails E) -> Text {
  call() catch refusal { return "{refusal}" }
  "it succeeded"
}

test "a sample's series has to be spelled as the table spells it" {
  sample = Exposure { name: "oil", amounts: [("BRENT", 1e6)] }
  expect message_of(() => {
    _ = encode(pair(["Brent", "brent"], 0.25), [sample], exactly)
  }) == "the table has no series named BRENT"
}

test "needs_yesterday refuses bad bytes just as decode does" {
  good = encode(pair(["Brent", "brent"], 0.25), [], exactly).bytes
  var later = copy good
  later[2] = 3
  (bytes, message) = each(
    (each("".bytes, "C".bytes), "the bytes aren't a packed correlation table"),
    (each("CT".bytes, good[..good.size - 1]), "the table's bytes are damaged or incomplete"),
    (later[..], "the table is in version 3 of the format, which is unknown"),
  )

  expect message_of(() => { _ = decode(bytes) }) == message
  expect message_of(() => { _ = needs_yesterday(bytes) }) == message
}

test "a sample is refused if its risk, or its total for one series, is too large for a float" {
  (second, message) =
    each(("b", "the risk is too large for a float"), ("a", "the amount of a isn't a finite number"))
  sample = Exposure { name: "huge", amounts: [("a", 1e308), (second, 1e308)] }
  expect message_of(() => { _ = encode(pair(["a", "b"], 1.0), [sample], everyday) }) == message
}

test "verify names a sample first, then a correlation, and then the guarantee" {
  restored = encode(pair(["a", "b"], 0.25), [], exactly).restored
  source = pair(["a", "b"], 0.75)
  var tolerance = guaranteed
  expect message_of(() => verify(restored, source, [spread("a", "b")], tolerance))
    == "the risk of exposure spread isn't within the tolerance"
  expect message_of(() => verify(restored, source, [], tolerance))
    == "the correlation of a with b isn't within the tolerance"

  tolerance.correlation = 2.0
  expect message_of(() => verify(restored, source, [], tolerance))
    == "the risk of every exposure can't be shown to be within the guarantee"

  tolerance.guarantee = none
  expect verify(restored, source, [], tolerance) succeeds
}
