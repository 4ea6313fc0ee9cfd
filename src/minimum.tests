test "the bottom of a bowl is found to within rounding" {
  bottom = each(-2.999, -1.0, 0.0, 0.123456789, 4.999)
  found = find(-3.0, 5.0, x => (x - bottom) * (x - bottom) + 1.0)
  expect (found - bottom).abs() < 1e-12
}

test "the deeper of two dips is found" {
  tilt = each(-0.1, 0.1)
  found = find(-2.0, 2.0, x => (x * x - 1.0) * (x * x - 1.0) + x * tilt)
  expect (found + tilt.sign()).abs() < 0.02
}

test "a steep valley between two probes is preferred to a wide one that's not as deep" {
  // The probes are at whole numbers, where the steep valley's sides are at 0.25.
  found = find(0.0, 256.0, x => {
    (steep, wide) = ((x - 200.5) * (x - 200.5), (x - 50.0) * (x - 50.0) + 0.1)
    if steep.v < wide.v { steep } else { wide }
  })

  expect found.is_near(200.5, 1e-9)
}

test "a cost that's still falling at an end gives exactly that end" {
  expect find(0.1, 0.7, x => x) == 0.1
  expect find(0.1, 0.7, x => -x) == 0.7
}
