test "a table of three series, worked by hand" {
  wanted = Unrounded.new(3, 1, (i, j) => [2.25, -3.5, 9.0][i + j - 1])
  expect wanted.rows() == [[10.0, 2.25, -3.5], [2.25, 10.0, 9.0], [-3.5, 9.0, 10.0]]
  expect wanted.rounded().below == [[], [2], [-4, 9]]
  expect wanted.steps_to(wanted.rounded()) == 0.5
}
