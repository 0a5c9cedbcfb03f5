// Rosenbrock's curved valley, whose floor is at (1, 1).
fn valley(point: Matrix, floor: F64) -> Ground {
  (x, y) = (point[0][0], point[0][1])
  height = floor + (1.0 - x).powi(2) + 100.0 * (y - x * x).powi(2)
  slope: Matrix = [[2.0 * (x - 1.0) - 400.0 * x * (y - x * x), 200.0 * (y - x * x)]]
  Ground { height, slope, is_good_enough: height < 1e-12 }
}

test "it follows a narrow, curved valley to its floor" {
  found = descend([[each(-1.2, 3.0), 1.0]], 100, point => valley(point, 0.0))
    else panic("there's a way down")
  expect found[0][0].is_near(1.0, 1e-5) and found[0][1].is_near(1.0, 1e-5)
}

test "it gives up when the floor is too high, or the ground isn't a number" {
  floor = each(1.0, F64.nan())
  expect descend([[-1.2, 1.0]], each(1, 10, 1 << 50), point => valley(point, floor)) is none
}
