// A made-up polymer whose true shifts are known, for the other tests to measure.
import ./sweep { Celsius, Point, Sweep }

// Its WLF constants at 25 °C.
pub const c1 = 8.86
pub const c2 = 101.6

pub fn true_shift(temperature: F64) -> F64 {
  -c1 * (temperature - 25.0) / (c2 + temperature - 25.0)
}

// It rises from a rubbery 1 MPa to a glassy 1 GPa.
pub fn log_modulus(reduced_log_frequency: F64) -> F64 {
  7.5 + 1.5 * (reduced_log_frequency / 4.0).tanh()
}

// Makes a sweep from points that a test knows to be good.
pub fn sweep_from(temperature: Celsius, points: [Point]) -> Sweep {
  Sweep(temperature, points) catch e { panic("a test's sweep is bad: {e}") }
}

// Makes a sweep from (log frequency, log modulus) pairs.
pub fn sweep_of(temperature: Celsius, logs: [(F64, F64)]) -> Sweep {
  points = logs.map(((x, y)) => Point.measured((10.0).pow(x), (10.0).pow(y)) else panic("in range"))
  sweep_from(temperature, points)
}

// Makes a sweep with two moduli, from two that have one each at the same frequencies.
pub fn with_loss(storage: Sweep, loss: Sweep) -> Sweep {
  points = List.filled_by(storage.points.size, i => Point {
    ..storage.points[i],
    log_loss: loss.points[i].log_modulus,
  })

  sweep_from(storage.temperature, points)
}

// What an instrument reads from 0.1 to 100 Hz, at five points a decade.
pub fn readings(temperature: Celsius) -> List<(F64, F64)> {
  List.filled_by(16, i => {
    x = F64(i) / 5.0 - 1.0
    (x, log_modulus(x + true_shift(F64(temperature))))
  })
}

pub fn measure(temperature: Celsius) -> Sweep { sweep_of(temperature, readings(temperature)) }

// The file that the instrument exports for that sweep.
pub fn file_at(temperature: Celsius) -> Text {
  rows = readings(temperature).map(((x, y)) => "{(10.0).pow(x)},{(10.0).pow(y)}\n")
  "frequency,modulus\n" + rows.join("")
}
