// These bytes were written in version 2 of the format, which adds a guarantee to the header. As
// with version 1, never write them again: every later version of the package has to read them
// alike.

import codec
import corrpack { Guarantee, decode }

fn from_hex(hex: Str) -> List<u8> { codec.from_hex(hex) else panic("it's hex") }

test "two days in version 2 can still be read" {
  monday = decode(
    from_hex(
      "435402009a9999999999a93ffca9f1d24d62503fddad2a997fb562118b30e00ac0abcb140380e8c3"
        + "97d8bb7bcd2cce368ce87b7142f5bb633351e87778000020ce692c"
    )
  )
  expect monday.guarantee() == Guarantee { share: 0.05, floor: 0.001 }
  expect monday.names() == ["rotterdam", "singapore", "brent"]
  expect monday.rows() == [
    [1.0, 0.98974609375, 0.8984375],
    [0.98974609375, 1.0, 0.8980445861816406],
    [0.8984375, 0.8980445861816406, 1.0],
  ]

  hex = "435402017b14ae47e17a843f00000000000000007bea1ada51cfcce3dada7d31833dac8068133f36"
  tuesday = decode(from_hex(hex), monday)
  expect tuesday.guarantee() == Guarantee { share: 0.01, floor: 0.0 }
  expect tuesday.rows() == [
    [1.0, 0.989990234375, 0.8994140625],
    [0.989990234375, 1.0, 0.8993685245513916],
    [0.8994140625, 0.8993685245513916, 1.0],
  ]
}
