import ./polymer { sweep_from }
import ./sweep { Point }

const frequencies: List<F64> = [0.1, 0.2, 0.5, 1.0, 2.0, 5.0, 10.0, 16.0, 50.0, 100.0]

fn measured_at(at: [F64]) -> Sweep {
  points = at.map(frequency => Point.measured(frequency, frequency.sqrt()) else panic("in range"))
  sweep_from(25, points)
}

fn cropped(window: Window) -> Sweep? { window.crop(measured_at(frequencies)) }

test "a window keeps the readings at its bounds and between them, if there are five" {
  (first, last) = (each(0..10), each(0..10))
  window = Window { min_frequency: frequencies[first], max_frequency: frequencies[last] }
  expect cropped(window)
    == if last - first >= 4 { some(measured_at(frequencies[first..=last])) } else { none }
}

test "a bound that's left out sets no limit" {
  expect cropped(Window { min_frequency: 0.3 }) == measured_at(frequencies[2..])
  expect cropped(Window { max_frequency: 15.0 }) == measured_at(frequencies[..7])

  widest = measured_at([5e-324, 1e-9, 1.0, 1e9, F64.max_value()])
  expect Window {}.crop(widest) == widest
  expect Window { min_frequency: 5e-324, max_frequency: F64.max_value() }.crop(widest) == widest
}

// A part in ten billion is 0.04 in the ninth place of a logarithm, and two in a billion are 0.87.
test "a bound is compared by its logarithm, rounded to nine places" {
  expect cropped(Window { min_frequency: 1.0000000001, max_frequency: 99.99999999 })
    == measured_at(frequencies[3..])
  expect cropped(Window { min_frequency: 1.000000002, max_frequency: 99.9999998 })
    == measured_at(frequencies[4..9])
}
