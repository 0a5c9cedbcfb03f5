// An archive has to stay readable. These bytes were written in version 1 of the format, and every
// later version of the package has to read them as the very same tables.
//
// Never write them again or change a digest. If a test here fails, an edit has changed the format:
// undo it, or give the new format a new version number and keep reading this one.

import codec
import corrpack { PackedTable, decode, needs_yesterday }
import sha256
import ./reader

const files = embed "version_1/"

data Day { file: Text, stands_alone: Bool, digest: Text }

// Covers every name and every bit of every entry.
fn digest(restored: PackedTable) -> Text {
  var bytes = List<u8>()
  for row, entries in restored.rows() {
    bytes.extend("{restored.names()[row]}\n")
    for entry in entries { bytes.put_le64(entry.bits()) }
  }

  codec.hex(sha256.sha256(bytes)[..8])
}

fn expect_chain(days: [Day]) {
  var restored = PackedTable.empty()
  for day in days {
    (_, bytes) = files.first_where(((name, _)) => name == day.file) else panic("no such file")
    expect needs_yesterday(bytes) != day.stands_alone
    restored = decode(bytes, restored)
    expect digest(restored) == day.digest
    expect restored.guarantee() is none
    reader.expect_promises(restored, 2)
  }
}

test "a small table in version 1 can still be read" {
  hex = "43540100d6e5eba26f62ea2bf91d16219c244c7123c9269276acee0000a931cb2d"
  restored = decode(codec.from_hex(hex) else panic("it's hex"))
  expect restored.names() == ["brent", "bunker", "euro"]
  expect restored.rows() == [[1.0, 0.9375, 0.25], [0.9375, 1.0, 0.234375], [0.25, 0.234375, 1.0]]
}

// `encode` wrote these for 41 series. On the third day, some are added, dropped and reordered.
test "a market's days in version 1 can still be read" {
  expect_chain([
    Day { file: "market-1.bin", stands_alone: true, digest: "1483745fe861e029" },
    Day { file: "market-2.bin", stands_alone: false, digest: "0a4d179c9e0606d3" },
    Day { file: "market-3.bin", stands_alone: false, digest: "0767892889f0eddb" },
    Day { file: "market-4.bin", stands_alone: true, digest: "e604b36904c6bbd0" },
  ])
}

// `archive.write` wrote these from changes that a market seldom gives.
test "the extremes of version 1 can still be read" {
  expect_chain([
    // Every level, names that are empty, long or not ASCII, and a long run of empty changes.
    Day { file: "extremes-1.bin", stands_alone: true, digest: "975785a261940999" },

    // Rows in reverse, vectors that gain factors, and the largest code.
    Day { file: "extremes-2.bin", stands_alone: false, digest: "d4a4ba3a2a0a97ff" },

    // Forty vectors of length 1, which all turn around, and then all stay put.
    Day { file: "extremes-3.bin", stands_alone: true, digest: "ae252b18ce5cc0a3" },
    Day { file: "extremes-4.bin", stands_alone: false, digest: "bebd6bf8dacb1701" },
    Day { file: "extremes-5.bin", stands_alone: false, digest: "bebd6bf8dacb1701" },

    // No series at all.
    Day { file: "extremes-6.bin", stands_alone: true, digest: "e3b0c44298fc1c14" },

    // Small codes at the finest levels, where it shows how the model rounds its means.
    Day { file: "extremes-7.bin", stands_alone: true, digest: "68972064f2231c81" },
  ])
}
