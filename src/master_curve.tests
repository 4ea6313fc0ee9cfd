import random
import ./polymer { measure, sweep_of, true_shift, with_loss }

const temperatures: List<Celsius> = [-5, 5, 15, 25, 40, 60, 80]

// A straight line that's at log modulus `from` at 1 Hz.
fn ramp(temperature: Celsius, from: F64) -> Sweep {
  sweep_of(temperature, List.filled_by(5, i => (F64(i), from + F64(i))))
}

test "pairwise shifts are chained to the reference from both sides" {
  curve = build([ramp(0, 9.0), ramp(10, 7.0), ramp(20, 5.5), ramp(30, 4.5), ramp(40, 4.25)], 20)
  shifts: List<Decades> = [3.5, 1.5, 0, -1, -1.25]
  expect curve.placed.map(each => each.log_shift) == shifts

  links = curve.placed.filter_map(each => each.link)
  expect links.map(link => (F64(link.neighbor), F64(link.log_shift)))
    == [(10.0, 2.0), (20.0, 1.5), (20.0, -1.0), (30.0, -0.25)]
}

// A line that rises a decade with each decade, and zigzags by `wobble` about that.
fn zigzag(temperature: Celsius, wobble: F64) -> Sweep {
  sweep_of(temperature, List.filled_by(9, i => (F64(i), F64(i) + wobble * (-1.0).powi(i))))
}

test "each shift has the residual of its own pair, wherever the reference is" {
  sweeps = [zigzag(0, 0.0), zigzag(10, 0.01), zigzag(20, 0.03), zigzag(30, 0.06), zigzag(40, 0.1)]
  curve = build(sweeps, each(0, 10, 20, 30, 40))
  residuals = curve.placed.filter_map(each => each.link?.residual)

  // A pair's gap zigzags by the difference of their wobbles.
  expect residuals.size == 4
  for i, gap in [0.01, 0.02, 0.03, 0.04] { expect (residuals[i] - gap / (3.0).sqrt()).abs() < 1e-4 }
}

test "a polymer's shifts, constants and curve are recovered" {
  curve = build(temperatures.map(measure), 25)
  for each in curve.placed {
    expect (F64(each.log_shift) - polymer.true_shift(F64(each.sweep.temperature))).abs() < 0.001
    expect curve.wlf_residual(each) is some(residual) and residual.abs() < 0.001
  }

  expect curve.wlf is :fitted(found)
    and (found.c1 - polymer.c1).abs() < 0.01
    and (found.c2 - polymer.c2).abs() < 0.1

  points = curve.points()
  expect points.size == 7 * 16 and points.map(point => point.log_frequency).is_sorted()
  for point in points {
    expect (F64(point.log_modulus) - polymer.log_modulus(F64(point.log_frequency))).abs() < 0.001
  }
}

test "the WLF residuals are those of the curve's own shifts and constants" {
  // These shifts are a WLF curve's, each off by up to a tenth of a decade.
  sweeps = [ramp(0, 9.0), ramp(10, 7.1), ramp(20, 5.8), ramp(30, 4.5), ramp(40, 3.7)]
  reference: Celsius = each(0, 20, 40)
  curve = build(sweeps, reference)
  :fitted(found) = curve.wlf else panic("these shifts bend the right way")

  var squares = 0.0
  for placed in curve.placed {
    offset = F64(placed.sweep.temperature) - F64(reference)
    miss = F64(placed.log_shift) + found.c1 * offset / (found.c2 + offset)
    expect curve.wlf_residual(placed) is some(residual) and residual.is_near(miss, 1e-12)
    squares += miss * miss
  }

  expect found.residual > 0.01 and found.residual.is_near((squares / 4.0).sqrt(), 1e-12)
}

test "another reference moves the whole curve by one amount" {
  at = each(0..7)
  sweeps = temperatures.map(measure)
  (usual, other) = (build(sweeps, 25), build(sweeps, temperatures[at]))
  for i, each in other.placed {
    expect each.log_shift == usual.placed[i].log_shift - usual.placed[at].log_shift
  }

  // The equation's pole is a fact about the material.
  expect other.wlf is :fitted(found) and (F64(temperatures[at]) - found.c2 + 76.6).abs() < 0.1
}

test "every gap is named by its two temperatures" {
  sweeps = [ramp(0, 20.0), ramp(10, 9.0), ramp(20, 8.0), ramp(30, 5.0)]
  expect build(sweeps, each(0, 10, 20, 30)) fails Refusal.gaps([
    Gap { colder: 0, warmer: 10, reason: :no_common_modulus, is_cropped: false },
    Gap { colder: 20, warmer: 30, reason: :too_few_shared_points, is_cropped: false },
  ])
}

test "the reference has to be one of the temperatures" {
  expect build([], 25) fails :unknown_reference
  expect build([measure(20), measure(30)], 25) fails :unknown_reference
}

test "one or two sweeps make a curve with no WLF constants" {
  count = each(1, 2)
  curve = build(temperatures[..count].map(measure), -5)
  expect curve.points().size == 16 * count and curve.wlf == :unfitted(:too_few_temperatures)
  expect curve.wlf_residual(curve.placed[0]) is none
}

// A rubber on its plateau, whose loss rises with frequency. Both moduli grow with absolute
// temperature, and each reading is off by up to `noise` of itself.
fn rubber(temperature: Celsius, noise: F64, edit rng: random.Rng) -> Sweep {
  var storage = List<(F64, F64)>(), loss = List<(F64, F64)>()
  lift = ((F64(temperature) + 273.15) / 298.15).log10()
  for i in 0..16 {
    x = F64(i) / 5.0 - 1.0
    reduced = x + true_shift(F64(temperature))
    storage.push((x, 6.0 + reduced * 0.002 + lift + stray(noise, edit rng)))
    loss.push((x, 4.5 + reduced * 0.3 + lift + stray(noise, edit rng)))
  }

  with_loss(sweep_of(temperature, storage), sweep_of(temperature, loss))
}

fn stray(noise: F64, edit rng: random.Rng) -> F64 {
  (1.0 + (rng.float() * 2.0 - 1.0) * noise).log10()
}

fn worst_error(curve: MasterCurve) -> F64 {
  errors =
    curve.placed.map(each => (F64(each.log_shift) - true_shift(F64(each.sweep.temperature))).abs())
  errors.max_by(error => error) else panic("a curve has sweeps")
}

const corrected = Method { correct_for_temperature: true }

test "a rubber's true shifts take both moduli and the correction" {
  var rng = random.new(each(0..20))
  exact = temperatures.map(temperature => rubber(temperature, 0.0, edit rng))
  expect worst_error(build(exact, 25)) > 0.2
  expect worst_error(build(exact, 25, corrected)) < 1e-6

  noisy = temperatures.map(temperature => rubber(temperature, 0.02, edit rng))
  expect worst_error(build(noisy, 25, corrected)) < 0.14
}

// What's found for each pair, coldest first.
type Findings = joined(List<(Decades, F64, F64?, F64?)>, List<DoubtfulPair>?) | refused(Refusal)

fn findings(sweeps: [Sweep], reference: Celsius, how: Method) -> Findings {
  curve = build(sweeps, reference, how) catch reason { return :refused(reason) }
  links = curve.placed.filter_map(each => each.link)
  pairs = links.map(
    link => (link.log_shift.abs(), link.residual, link.storage_residual, link.loss_residual)
  )
  :joined(pairs, curve.doubtful_pairs)
}

test "no reference changes a pair, a measured ratio or its own sweep" (how: Method, seed: u32) {
  set_time_limit(120s)
  var rng = random.new(seed)
  noise = rng.float() * 0.1
  sweeps = List.filled_by(4, i => {
    rubber(Celsius(sweep.Degrees.units(i * 10_000 + rng.below(9_000))), noise, edit rng)
  })

  for reference in sweeps {
    expect findings(sweeps, reference.temperature, how)
      == findings(sweeps, sweeps[0].temperature, how)

    points = build(sweeps, reference.temperature, how).points() catch _ { continue }
    for measured in sweeps {
      shown = points.filter(point => point.temperature == measured.temperature)
      expect shown.map(point => point.log_loss.map(loss => loss - point.log_modulus))
        == measured.points.map(point => point.log_loss.map(loss => loss - point.log_modulus))
      if measured.temperature != reference.temperature { continue }
      for i, point in measured.points {
        expect shown[i].log_frequency == point.log_frequency
          and shown[i].log_modulus == point.log_modulus
      }
    }
  }
}

// Rounded by itself, the logarithm of two temperatures' ratio would be a billionth out for some
// references, which is enough to part these plateaus.
test "plateaus that just meet once they're corrected meet at every reference" {
  third = Celsius(each(130..160))
  measured_at: List<Celsius> = [26.85, 126.85, third]
  sweeps = measured_at.map(temperature => {
    sweep_of(temperature, List.filled_by(5, i => (F64(i), (F64(temperature) + 273.15).log10())))
  })

  for reference in sweeps {
    expect build(sweeps, reference.temperature, corrected) fails Refusal.gaps([
      Gap { colder: 26.85, warmer: 126.85, reason: :flat, is_cropped: false },
      Gap { colder: 126.85, warmer: third, reason: :flat, is_cropped: false },
    ])
  }
}

// The clamp resonates, which adds up to half a decade to the readings above 16 Hz.
fn with_resonance(temperature: Celsius) -> Sweep {
  logs = polymer.readings(temperature).map(((x, y)) => (x, y + max(0.0, x - 1.25).powi(2)))
  sweep_of(temperature, logs)
}

test "a window that leaves out a resonance recovers the true shifts" {
  sweeps = temperatures[2..].map(with_resonance)
  expect worst_error(build(sweeps, 25)) > 0.5

  curve = build(sweeps, 25, window: Window { max_frequency: 16.0 })
  expect worst_error(curve) < 0.001 and curve.points().size == 5 * 12
  expect curve.placed.all(each => each.points_left_out == 4)
}

test "a window that leaves under five readings is refused, with each such temperature" {
  sweeps = [ramp(0, 20.0), zigzag(10, 0.0), ramp(20, 0.0)]
  window = Window { min_frequency: each(10.0, 100.0, 1e4) }
  expect build(sweeps, each(0, 10, 20), window: window) fails Refusal.too_few_points([0, 20])
  expect build(sweeps, 5, window: window) fails :unknown_reference
  expect build(sweeps, 0, Method { fit: :both }, window) fails :no_loss_modulus
}

type Trimmed = Int where 0 <= it <= 5

// The rubber is read at five points a decade, from 0.1 Hz.
fn frequency_of(reading: Int) -> F64 { (10.0).pow(F64(reading) / 5.0 - 1.0) }

fn spoiled_outside(measured: Sweep, first: Int, last: Int, edit rng: random.Rng) -> Sweep {
  var points = copy measured.points
  for i, edit point in points {
    if first <= i <= last { continue }
    point.log_modulus = sweep.Logarithm(rng.below(20))
    point.log_loss = sweep.Logarithm(rng.below(20))
  }

  Sweep(measured.temperature, points)
}

test "a window gives just what editing the files would, whatever is outside it" (
  how: Method,
  below: Trimmed,
  above: Trimmed,
  seed: u32,
) {
  set_time_limit(120s)
  var rng = random.new(seed)
  (first, last) = (below, 15 - above)
  sweeps = temperatures[3..].map(temperature => rubber(temperature, 0.02, edit rng))
  edited = sweeps.map(each => Sweep(each.temperature, each.points[first..=last]))
  spoiled = sweeps.map(each => spoiled_outside(each, first, last, edit rng))
  window = Window { min_frequency: frequency_of(first), max_frequency: frequency_of(last) }
  reference = sweeps[rng.below(sweeps.size)].temperature

  expected = build(edited, reference, how) catch reason {
    :gaps(gaps) = reason else panic("these sweeps can only be refused for their gaps")
    expect build(spoiled, reference, how, window) fails Refusal.gaps(found)
      and found == gaps.map(gap => Gap { ..gap, is_cropped: below + above > 0 })
    return
  }

  curve = build(spoiled, reference, how, window)
  expect curve.placed
    == expected.placed.map(each => Placed { ..each, points_left_out: below + above })
  expect curve.points() == expected.points()
  expect curve.wlf == expected.wlf and curve.doubtful_pairs == expected.doubtful_pairs
}
