test "the bottom of a bowl is found to within rounding" {
  bottom = each(-2.999, -1.0, 0.0, 0.123456789, 4.999)
  found = find(-3.0, 5.0, x => (x - bottom) * (x - bottom) + 1.0)
  expect (found - bottom).abs() < 1e-12
}

test "the deeper of two dips is found" {
  tilt = each(-0.1, 0.1)
  found = find(-2.0, 2.0, x => (x * x - 1.0) * (x * x - 1.0) + x * tilt)
  expect (found + tilt.sign()).abs() < 0.02
}

test "a steep valley between two probes is preferred to a wide one that's not as deep" {
  // The probes are at whole numbers, where the steep valley's sides are at 0.25.
  found = find(0.0, 256.0, x => {
    (steep, wide) = ((x - 200.5) * (x - 200.5), (x - 50.0) * (x - 50.0) + 0.1)
    if steep.v < wide.v { steep } else { wide }
  })

  expect found.is_near(200.5, 1e-9)
}

test "a cost that's still falling at an end gives exactly that end" {
  expect find(0.1, 0.7, x => x) == 0.1
  expect find(0.1, 0.7, x => -x) == 0.7
}

// A level cost of 1, with a notch down to `bottom` at 0.3 whose sides have this slope.
fn notch(x: Sloped, bottom: F64, slope: F64) -> Sloped {
  constant(min(1.0, bottom + (x.v - 0.3).abs() * slope))
}

fn may_reach(left: Probe, right: Probe, level: F64, slope: F64) -> Bool {
  (left.cost + right.cost - (right.at - left.at) * slope) / 2.0 < level
}

test "a search that misses a dip for want of probes says so" {
  for (slope, is_found) in [(1e2, true), (1e9, false)] {
    least = improve(
      0.9,
      [0.0, 1.0],
      x => notch(x, 0.0, slope),
      (left, right, level) => may_reach(left, right, level, slope),
    )

    expect least.is_certain == is_found and least.at.is_near(0.3, 1e-6) == is_found
  }
}

test "a low cost is found or ruled out, unless the probes run out" {
  for (bottom, slope, expected) in [
    (0.49, 1e2, Finding.found),
    (0.4999, 1e2, :found),
    (0.52, 1e2, :ruled_out),
    (0.49, 1e9, :cut_short),
  ] {
    finding = look_under(
      0.5,
      0.51,
      [(-1.0, -0.5), (0.0, 1.0)],
      1_000,
      x => notch(x, bottom, slope),
      (left, right, level) => may_reach(left, right, level, slope),
    )

    expect finding == expected
  }
}
