test "a path beside a course keeps its distance at right angles, even on a slope" {
  course = Course([Point { x: 0.0, y: 0.0 }, Point { x: 200.0, y: 100.0 }], 0.0)
  path = course.path(10.0)
  points = path.split('L').list()

  // Halfway, at (100, 50), the slope is 3 in 4.
  expect [points[0], points[10], points[20]] == ["M0.0 10.00", "94.0 58.00", "200.0 110.00"]
}

test "a point's offset is measured at right angles, and there's none past the ends" {
  course = Course([Point { x: 0.0, y: 0.0 }, Point { x: 200.0, y: 100.0 }], 0.0)
  offsets = [(94.0, 58.0), (106.0, 42.0), (-1.0, 0.0), (201.0, 100.0)].map(
    ((x, y)) => course.offset_of(Point { x, y })?.round()
  )
  expect offsets == [10.0, -10.0, none, none]
}
