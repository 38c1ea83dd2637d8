expect split(600, [100, 300, 800]) == [50, 150, 400]
expect split(100, [100, 100, 100]) == [33, 34, 33]
expect split(1, [1, 1, 0]) == [1, 0, 0]
expect split(0, [0, 0]) == [0, 0]
expect split(0, []).is_empty()

test "large sums don't overflow" {
  billion = 100_000_000_000
  expect split(100 * billion, [100 * billion, 300 * billion]) == [25 * billion, 75 * billion]
}
