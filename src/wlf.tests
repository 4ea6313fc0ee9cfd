import random

fn exact(c1: F64, c2: F64, offsets: [F64]) -> List<Observed> {
  offsets.map(offset => Observed { offset, log_shift: -c1 * offset / (c2 + offset) })
}

test "exact shifts give back their constants, wherever the reference is" {
  (c1, c2) = each((17.44, 51.6), (8.86, 101.6), (2.0, 450.0))
  offsets: List<F64> = each([10.0, 20.0], [-40.0, -5.0], [-30.0, -10.0, 15.0, 60.0, 100.0])
  found = fit(exact(c1, c2, offsets))
  expect found.c1.is_near(c1, 1e-6) and found.c2.is_near(c2, 1e-6) and found.residual < 1e-9
}

test "two constants need two shifts besides the reference's" {
  expect fit([]) fails :too_few_temperatures
  expect fit(exact(8.86, 101.6, [10.0])) fails :too_few_temperatures
}

test "shifts that the equation can't follow get no constants" {
  offsets = [-20.0, -10.0, 10.0, 20.0]
  straight = offsets[..].map(offset => Observed { offset, log_shift: -0.1 * offset })
  expect fit(straight) fails :not_wlf_shaped
  expect fit(exact(-8.0, -100.0, offsets)) fails :not_wlf_shaped  // It bends the wrong way.
  expect fit(exact(-8.0, 100.0, offsets)) fails :not_wlf_shaped   // Heat makes it slower.
  expect fit(exact(0.0, 100.0, offsets)) fails :not_wlf_shaped
}

fn root_mean_square(observed: [Observed], c1: F64, c2: F64) -> F64 {
  squares = observed.map(each => (each.log_shift + c1 * each.offset / (c2 + each.offset)).powi(2))
  (squares.sum() / F64(observed.size)).sqrt()
}

test "no nearby constants fit noisy shifts better, and nor do the true ones" (seed: u32) {
  var rng = random.new(seed)
  var observed = exact(8.86, 101.6, [-30.0, -20.0, -10.0, 10.0, 25.0, 50.0])
  for edit each in observed { each.log_shift += (rng.float() - 0.5) * 0.1 }

  found = fit(observed)
  expect found.residual.is_near(root_mean_square(observed, found.c1, found.c2), 1e-12)
  expect found.residual <= root_mean_square(observed, 8.86, 101.6)
  for (by_c1, by_c2) in [(0.001, 0.0), (0.0, 0.01), (0.001, 0.01)] {
    expect root_mean_square(observed, found.c1 + by_c1, found.c2 + by_c2) > found.residual
    expect root_mean_square(observed, found.c1 - by_c1, found.c2 - by_c2) > found.residual
  }
}

test "a residual is the observed shift less the equation's" {
  constants = Wlf { c1: 10.0, c2: 100.0, residual: 0.0 }
  expect constants.residual_of(Observed { offset: 25.0, log_shift: -1.5 }) == 0.5
}

type Millidegrees = Int where -10_300_000 <= it <= 10_300_000 and it != 0

test "constants are finite, and their pole is colder than every sweep" (
  shifts: [(Millidegrees, i16)],
) {
  observed = shifts.map(((at, shift)) => Observed { offset: F64(at) / 1e3, log_shift: F64(shift) })
  found = fit(observed) catch _ { return }
  expect found.c1.is_finite() and found.residual.is_finite() and 0.0 < found.c2 < 2e6
  expect observed.all(each => found.c2 + each.offset > 0.0)
}
