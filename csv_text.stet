// Writes a restored table as comma-separated text, for a spreadsheet.

import ./decimals { DecimalTable, Places, Steps, steps_in_one }
import ./mending
import ./packed { PackedTable, unit_squared }
import ./problem { Problem }

// The footnote is the most by which an entry in the text differs from its restored correlation.
pub data CsvTable { text: Text, footnote: F64 }

pub fn CsvTable.of(restored: PackedTable, decimal_count: Int) -> CsvTable fails Problem {
  claim succeeds == (1 <= decimal_count <= 9)

  // The text and the footnote are both about the one table that passed the check.
  claim if succeeds {
    shown = mending.valid_near(restored, Places(decimal_count))
    result.text == lines(restored.names(), shown, Places(decimal_count))
      and identical(result.footnote, F64(shown.scaled_distance_from(restored)) / F64(unit_squared))
  }

  places = Places.of(decimal_count) else fail :bad_decimals
  rounded = mending.valid_near(restored, places)
  CsvTable {
    text: lines(restored.names(), rounded, places),
    footnote: rounded.distance_from(restored),
  }
}

// A table with fewer places than these is written with zeros for the rest.
fn lines(names: [Text], rounded: DecimalTable, places: Places) -> Text {
  require names.size == rounded.size(), rounded.places <= places

  zeros = "0".repeat(places - rounded.places)
  var text = "series"
  for name in names { text.add(",{field(name)}") }
  text.add("\n")
  for row, name in names {
    text.add(field(name))
    for column in 0..names.size {
      text.add(",{number(rounded.entry(row, column), rounded.places)}{zeros}")
    }

    text.add("\n")
  }

  text
}

// The csv package would also quote a name that starts with a byte-order mark.
fn field(name: Str) -> Text {
  needs_quotes = name.bytes.any(byte => byte is ',' | '"' | '\r' | '\n')
  if needs_quotes { "\"{name.replace("\"", "\"\"")}\"" } else { name }
}

fn number(steps: Steps, places: Places) -> Text {
  sign = if steps < 0 { "-" } else { "" }
  one = steps_in_one(places)
  "{sign}{steps.abs() / one}.{(steps.abs() % one).zero_pad(places)}"
}
