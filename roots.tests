// It's the root of [[4, 2, 2], [2, 2, 2], [2, 2, 6]].
const root_of_three: Matrix = [[2.0], [1.0, 1.0], [1.0, 1.0, 2.0]]

test "a series is added to a root only if it has variance of its own" {
  var root = Matrix()
  expect add_row(edit root, [], 4.0) and add_row(edit root, [2.0], 2.0)
  expect not add_row(edit root, [2.0, 2.0], each(2.0, 1.0, F64.nan()))
  expect add_row(edit root, [2.0, 2.0], 6.0)
  expect root == root_of_three
}

test "an inverse and its diagonal, worked by hand" {
  expect inverse(root_of_three) == [[0.5], [-0.5, 1.25], [0.0, -0.25, 0.25]]

  var totals = [1.0; 3]
  add_inverse_diagonal(edit totals, root_of_three)
  expect totals == [1.5, 2.25, 1.25]
}
