fn runs_out_after(misses: [F64]) -> Bool {
  var patience = Patience.new(2)
  for miss in misses { patience.record(miss) }
  patience.has_run_out()
}

test "the wait starts again only when the misses fall below half" {
  expect not runs_out_after([8.0, 5.0])
  expect runs_out_after([8.0, 5.0, 4.0])
  expect not runs_out_after([8.0, 5.0, 3.9, 3.0])
  expect runs_out_after([8.0, 5.0, 3.9, 3.0, 2.0])
}

test "misses that aren't finite are no progress" {
  expect runs_out_after([each(F64.nan(), F64.infinity()); 2])
}
