// Fits the Williams-Landel-Ferry equation to a master curve's shifts, by least squares:
//
//     log_shift = -c1 * offset / (c2 + offset)
//
// where `offset` is a sweep's temperature less the reference.
import ./minimum { Sloped, constant }

pub data Observed { offset: F64, log_shift: F64 }

// `residual` is the root mean square of `residual_of`, over all sweeps but the reference, which
// the equation always meets.
pub data Wlf { c1: F64, c2: F64, residual: F64 }

pub type NoFit = too_few_temperatures | not_wlf_shaped

// The equation has a pole at c2 degrees below the reference, which has to be colder than every
// sweep. It's looked for between these distances below the coldest, as logarithms of degrees.
const nearest_pole = (1e-3).ln()
const furthest_pole = (1e6).ln()

// How far an observed shift is above the equation's.
pub spec fn miss(c1: F64, c2: F64, observed: Observed) -> F64 {
  observed.log_shift - c1 * (-observed.offset / (c2 + observed.offset))
}

spec fn sum_of_squared_misses(c1: F64, c2: F64, observed: [Observed]) -> F64 {
  last = observed.last() else return 0.0
  sum_of_squared_misses(c1, c2, observed[..observed.size - 1])
    + miss(c1, c2, last) * miss(c1, c2, last)
}

// `others` are all of the sweeps but the reference. Fails with a NoFit.
pub fn fit(others: [Observed]) -> Wlf {
  claim (fails NoFit.too_few_temperatures) == (others.size < 2)
  claim if succeeds { result.c1 > 0.0 }
  claim if succeeds {
    mean_square = sum_of_squared_misses(result.c1, result.c2, others) / F64(others.size)
    identical(result.residual, mean_square.sqrt())
  }

  if others.size < 2 { fail NoFit.too_few_temperatures }
  var coldest = 0.0
  for each in others { coldest = min(coldest, each.offset) }

  // The best c1 follows from c2, so there's only one number to search for.
  pole = minimum.find(nearest_pole, furthest_pole, at => fit_c1(others, at.exp() - coldest).1)
  c2 = pole.exp() - coldest
  c1 = fit_c1(others, constant(c2)).0.v

  // Shifts that lie straight or bend the wrong way fit better as the constants grow without end.
  if not (nearest_pole < pole < furthest_pole and c1 > 0.0) { fail NoFit.not_wlf_shaped }

  constants = Wlf { c1, c2, residual: 0.0 }
  var squares = 0.0
  for done, each in others {
    invariant identical(squares, sum_of_squared_misses(c1, c2, others[..done]))

    residual = constants.residual_of(each)
    squares += residual * residual
  }

  Wlf { c1, c2, residual: (squares / F64(others.size)).sqrt() }
}

// The observed shift less the equation's.
pub fn Wlf.residual_of(self, observed: Observed) -> F64 {
  claim identical(result, miss(@c1, @c2, observed))

  observed.log_shift - @c1 * shape(observed.offset, constant(@c2)).v
}

// Returns the best c1 for this c2, and the mean squared residual that they leave.
fn fit_c1(others: [Observed], c2: Sloped) -> (Sloped, Sloped) {
  var along = constant(0.0), length = constant(0.0), squares = constant(0.0)
  for each in others {
    unit = shape(each.offset, c2)
    along += unit * each.log_shift
    length += unit * unit
  }

  c1 = along / length
  for each in others {
    residual = c1 * shape(each.offset, c2) - each.log_shift
    squares += residual * residual
  }

  (c1, squares / F64(others.size))
}

// The shift that the equation gives if c1 is 1.
fn shape(offset: F64, c2: Sloped) -> Sloped { constant(-offset) / (c2 + offset) }
