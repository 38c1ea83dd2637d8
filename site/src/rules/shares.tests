expect split(600, [100, 300, 800]) == [50, 150, 400]
expect split(100, [100, 100, 100]) == [33, 34, 33]
expect split(1, [1, 1, 0]) == [1, 0, 0]
expect split(0, [0, 0]) == [0, 0]
expect split(0, []).is_empty()

test "large sums don't overflow" {
  billion = 100_000_000_000
  expect split(100 * billion, [100 * billion, 300 * billion]) == [25 * billion, 75 * billion]
}

test "monthly lines share by whole cents a month, unless one hasn't the room" {
  monthly = Flow { from: "Pay", to: "Home", cents: 1200, period: :month }
  expect share_out(120, [200, 1200], [monthly, monthly]) == [12, 108]
  expect share_out(1200, [8, 1200], [monthly, monthly]) == [8, 1192]
}
