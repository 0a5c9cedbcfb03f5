test "sums and products, worked by hand" {
  a: Matrix = [[1.0, 2.0], [3.0, 4.0]]
  b: Matrix = [[0.5, 0.0], [-1.0, 2.0]]
  expect plus(a, b) == [[1.5, 2.0], [2.0, 6.0]]
  expect plus(a, b, 2.0) == [[2.0, 2.0], [1.0, 8.0]]
  expect minus(a, b) == [[0.5, 2.0], [4.0, 2.0]]
  expect minus(a, a) == zeros(2)
  expect dot(a, b) == 5.5
  expect products(a) == [[5.0, 11.0], [11.0, 25.0]]
}
