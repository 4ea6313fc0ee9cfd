// A frequency sweep: one material's stiffness across frequencies, at one temperature.
import server/store

pub const min_points = 5

// A distance or a position on a log10 axis. It's exact, so that shifts add up without rounding and
// the rule about shared points has one answer.
pub type Decades = Decimal(9)

// This holds the log10 of any positive F64.
pub type Logarithm = Decades where -400 <= it <= 400

pub type Degrees = Decimal(3)
pub type Celsius = Degrees where -273.15 < it <= 10_000

// If there's a loss modulus, `log_modulus` is the storage modulus.
pub data Point { log_frequency: Logarithm, log_modulus: Logarithm, log_loss: Logarithm? = none }

// Returns none unless both numbers are positive and finite.
pub fn Point.measured(frequency: F64, modulus: F64) -> Point? {
  Point { log_frequency: try logarithm(frequency), log_modulus: try logarithm(modulus) }
}

// Returns none unless `loss` is positive and finite.
pub fn Point.with_loss(self, loss: F64) -> Point? {
  Point { ..self, log_loss: try logarithm(loss) }
}

// A sweep that has only one modulus has it as `storage`.
pub type Modulus = storage | loss

pub fn Point.log_of(self, modulus: Modulus) -> Logarithm {
  match modulus {
    :storage => @log_modulus
    :loss => @log_loss else panic("loss is only asked of a sweep that has it")
  }
}

// Returns none unless `value` is positive and finite.
pub fn logarithm(value: F64) -> Logarithm? {
  Logarithm.of(try Decades.from_float(value.log10(), :half_even))
}

pub fn log_kelvin(temperature: Celsius) -> Logarithm {
  logarithm(F64(temperature + 273.15)) else panic("a temperature is above absolute zero")
}

pub type Sweep { pub readonly temperature: Celsius, pub readonly points: List<Point> }
  claim @points.size >= 5
  claim every i in 1..@points.size { @points[i - 1].log_frequency < @points[i].log_frequency }
  claim every point in @points { (point.log_loss is none) == (@points[0].log_loss is none) }

pub Sweep is store.Row

pub type BadPoints = too_few | repeated_frequency

// The points may come in any order, since many instruments sweep downward.
pub fn Sweep.new(temperature: Celsius, points: [Point]) -> Sweep {
  require every point in points { (point.log_loss is none) == (points[0].log_loss is none) }
  claim (fails BadPoints.too_few) == (points.size < 5)
  claim succeeds == (points.size >= 5 and points.all_distinct(point => point.log_frequency))
  claim if succeeds {
    result.temperature == temperature and is_permutation(result.points, points)
  }

  if points.size < min_points { fail BadPoints.too_few }
  sorted = points.sorted_by(point => point.log_frequency)
  for i in 1..sorted.size {
    if sorted[i - 1].log_frequency == sorted[i].log_frequency { fail BadPoints.repeated_frequency }
  }

  Sweep { temperature, points: sorted }
}

// Keeps the points from `low` to `high`, including both. Returns none if they're too few for a
// sweep.
pub fn Sweep.between(self, low: Logarithm?, high: Logarithm?) -> Sweep? {
  points = @points.filter(point => {
    not (low is some(least) and point.log_frequency < least)
      and not (high is some(most) and point.log_frequency > most)
  })

  if points.size < min_points { return none }
  Sweep { temperature: @temperature, points }
}

pub fn Sweep.has_loss(self) -> Bool { @points[0].log_loss is not none }

pub fn Sweep.lowest_frequency(self) -> Logarithm { @points[0].log_frequency }

pub fn Sweep.highest_frequency(self) -> Logarithm { @points[@points.size - 1].log_frequency }
