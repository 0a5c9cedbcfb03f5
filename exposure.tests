test "the scale is the largest power of two that fits, from the smallest float to the largest" {
  for exponent in -1074..=1023 {
    power = 1.0.ldexp(exponent)
    expect scale_for(power) == power
    if exponent > -1074 { expect scale_for(1.5 * power) == power }
  }

  expect scale_for(F64.max_value()) == 1.0.ldexp(1023)
}
