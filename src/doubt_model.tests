// Compares a curve's residuals and `doubtful_pairs` with a slow model, which tries shifts one by
// one.
import json
import random
import server/attachments
import ./curve_view
import ./master_curve
import ./method { FittedModuli, Method }
import ./polymer
import ./state { Source, StoredCurve }
import ./sweep { Celsius, Decades, Point, Sweep }
import ./window { Frequency, Window }

fn frequencies(measured: Sweep, shift: Decades) -> List<Decades> {
  measured.points.map(point => point.log_frequency + shift)
}

fn interpolate(measured: Sweep, x: Decades) -> F64 {
  at = measured.points[1..].find_where(point => point.log_frequency >= x) else panic("x is inside")
  (left, right) = (measured.points[at], measured.points[at + 1])
  share = F64(x - left.log_frequency) / F64(right.log_frequency - left.log_frequency)
  F64(left.log_modulus) * (1.0 - share) + F64(right.log_modulus) * share
}

// Returns none unless they share three points of each, once `b` is moved by `shift`.
fn residual_at(a: Sweep, b: Sweep, shift: Decades) -> F64? {
  (xs, ys) = (frequencies(a, 0), frequencies(b, shift))
  (low, high) = (max(xs[0], ys[0]), min(xs[xs.size - 1], ys[ys.size - 1]))
  if xs.count(x => low <= x <= high) < 3 or ys.count(x => low <= x <= high) < 3 { return none }

  // Simpson's rule is exact for the square of a straight line.
  knots = (xs + ys).filter(x => low <= x <= high).sorted()
  gaps = knots.map(x => interpolate(a, x) - interpolate(b, x - shift))
  var total = 0.0
  for i in 1..knots.size {
    squares = gaps[i - 1].powi(2) + (gaps[i - 1] + gaps[i]).powi(2) + gaps[i].powi(2)
    total += F64(knots[i] - knots[i - 1]) * squares / 6.0
  }

  (total / F64(high - low)).sqrt()
}

// The readings that aren't below the minimum or above the maximum.
fn remaining(measured: Sweep, window: Window) -> List<Point> {
  measured.points.filter(point => {
    billionths = F64(point.log_frequency.units)
    is_below = window.min_frequency is some(low) and billionths < (low.log10() * 1e9).round()
    is_above = window.max_frequency is some(high) and billionths > (high.log10() * 1e9).round()
    not is_below and not is_above
  })
}

// A sweep as the model compares it: each modulus by itself, corrected to the reference.
data Layers { storage: Sweep, loss: Sweep? }

fn layers_of(measured: Sweep, window: Window, reference: Celsius, is_corrected: Bool) -> Layers {
  ratio = (F64(reference) + 273.15) / (F64(measured.temperature) + 273.15)
  lift = if is_corrected { ratio.log10() } else { 0.0 }
  points = remaining(measured, window)
  storage = points.map(point => (F64(point.log_frequency), F64(point.log_modulus) + lift))
  loss = points.filter_map(point => (F64(point.log_frequency), F64(try point.log_loss) + lift))
  Layers {
    storage: polymer.sweep_of(reference, storage),
    loss: if loss.is_empty() { none } else { polymer.sweep_of(reference, loss) },
  }
}

data Pair { colder: Layers, warmer: Layers, how: Method }

fn Pair.storage_residual(self, shift: Decades) -> F64? {
  residual_at(@colder.storage, @warmer.storage, shift)
}

fn Pair.loss_residual(self, shift: Decades) -> F64? {
  residual_at(try @colder.loss, try @warmer.loss, shift)
}

fn Pair.residual(self, shift: Decades) -> F64? {
  match @how.fit {
    none | some(:storage) => @storage_residual(shift)
    some(:loss) => @loss_residual(shift)
    some(:both) => {
      (storage, loss) = (try @storage_residual(shift), try @loss_residual(shift))
      ((storage * storage + loss * loss) / 2.0).sqrt()
    }
  }
}

// The reasons for a pair that has no rival. `are_same` is about the readings as they were measured.
fn Pair.other_reasons(self, are_same: Bool, shift: Decades) -> List<Text> {
  if are_same { return ["same_readings"] }
  if not (shift < 0) { return ["wrong_direction"] }
  carried = match @how.fit {
    some(:storage) => (@colder.loss, @warmer.loss)
    some(:loss) => (some(@colder.storage), some(@warmer.storage))
    else => return []
  }

  (some(a), some(b)) = carried else panic("a fit is only given for two moduli")
  if reaches(a, b) and reaches(b, a) { [] } else { ["other_modulus_apart"] }
}

// Whether some reading of `a` is as high as some reading of `b`.
fn reaches(a: Sweep, b: Sweep) -> Bool {
  a.points.any(high => b.points.any(low => high.log_modulus >= low.log_modulus))
}

// The least residual that's `distance` or more from `chosen`. It tries every 200th of a decade,
// which includes each shift where two points meet, and then looks closely around the best.
fn least_residual(pair: Pair, chosen: Decades, distance: Decades) -> F64 {
  var best = chosen, least = F64.infinity()
  var shifts = List.filled_by(2_401, i => Decades.units((i - 1_200) * 5_000_000))
  shifts.extend([chosen - distance, chosen + distance])
  for step in [100_000, 2_000, 0] {
    for shift in shifts {
      if (shift - chosen).abs() < distance { continue }
      residual = pair.residual(shift) else continue
      if residual < least { (best, least) = (shift, residual) }
    }

    shifts = List.filled_by(101, i => best + Decades.units((i - 50) * step))
  }

  least
}

type Shape = plateau | rise | knee | hump | wave
type PointCount = Int where 5 <= it <= 12

// Its frequencies are whole hundredths of a decade, and may have a wide hole among them.
fn drawn_sweep(
  temperature: Celsius,
  shape: Shape,
  count: PointCount,
  scatter: F64,
  offset: F64,
  edit rng: random.Rng,
) -> Sweep {
  (from, stride, hole_at) = (rng.float() * 1.5 - 2.0, 5 + rng.below(20), rng.below(count * 2))
  var points = List<Point>(), hundredths = 0
  for i in 0..count {
    x = F64(hundredths) / 100.0 + from + offset
    y = match shape {
      :plateau => x * 0.01
      :rise => x
      :knee => min(x, x * 0.02)
      :hump => 1.0 / (1.0 + x * x)
      :wave => (x * 8.0).sin()
    }

    (frequency, modulus) =
      ((10.0).pow(F64(hundredths) / 100.0), (10.0).pow(y + rng.float() * scatter))
    points.push(Point.measured(frequency, modulus) else panic("in range"))
    hundredths += stride + rng.below(10) + if i == hole_at { 150 } else { 0 }
  }

  polymer.sweep_from(temperature, points)
}

// The reasons that a technician is sent.
fn reasons_given(curve: master_curve.MasterCurve) -> List<Text> {
  sources = curve.placed.map(_ => Source { upload_id: "", file: attachments.fake_file("") })
  view = curve_view.of("", StoredCurve { built_at: Moment.epoch(), curve, sources })
  reply = json.parse(json.encode(view))
  reply.at("doubtful_pairs").items().map(pair => pair.at("reason").text())
}

// The loss has a shape of its own, and a shift of its own too. It's drawn on the same frequencies.
fn drawn_moduli(
  temperature: Celsius,
  shapes: (Shape, Shape?),
  count: PointCount,
  scatter: F64,
  edit rng: random.Rng,
) -> Sweep {
  var again = copy rng
  storage = drawn_sweep(temperature, shapes.0, count, scatter, 0.0, edit rng)
  shape = shapes.1 else return storage
  offset = rng.float() * 0.2
  polymer.with_loss(
    storage,
    drawn_sweep(temperature, shape, count, scatter * 2.0, offset, edit again),
  )
}

fn expect_near(given: F64?, modeled: F64?) {
  expect given is some(a) and modeled is some(b) and (a - b).abs() < 1e-8
}

fn expect_as_modeled(
  shapes: (Shape, Shape?),
  counts: (PointCount, PointCount),
  how: Method,
  seed: u32,
  window: Window = Window {},
) {
  var rng = random.new(seed)
  scatter = (10.0).pow(rng.float() * 2.0 - 2.5)
  colder = drawn_moduli(20, shapes, counts.0, scatter, edit rng)
  var warmer = drawn_moduli(30, shapes, counts.1, scatter, edit rng)
  if rng.below(10) == 0 { warmer = Sweep(30, colder.points) }
  reference = if rng.below(2) == 0 { colder.temperature } else { warmer.temperature }
  too_short = [colder, warmer][..]
    .filter(each => remaining(each, window).size < 5)
    .map(each => each.temperature)
  curve = master_curve.build([colder, warmer], reference, how, window) catch reason {
    expect if too_short.is_empty() {
      reason is :gaps(_)
    } else {
      reason == :too_few_points(too_short)
    }

    return
  }

  expect too_short.is_empty()
  pair = Pair {
    colder: layers_of(colder, window, reference, how.correct_for_temperature),
    warmer: layers_of(warmer, window, reference, how.correct_for_temperature),
    how,
  }

  chosen = curve.placed[1].log_shift - curve.placed[0].log_shift
  link = curve.placed[1].link else curve.placed[0].link else panic("one isn't the reference")
  residual = pair.residual(chosen) else panic("they share three points")
  expect_near(link.residual, residual)
  if how.fit is none {
    expect link.storage_residual is none and link.loss_residual is none
  } else {
    expect_near(link.storage_residual, pair.storage_residual(chosen))
    expect_near(link.loss_residual, pair.loss_residual(chosen))
  }

  (rival, limit) = (least_residual(pair, chosen, 0.5), residual * 3.0 + 0.000001)
  if reasons_given(curve) == ["ambiguous"] {
    expect rival <= limit * 1.01
  } else {
    expect rival > limit
    expect least_residual(pair, chosen, 0) >= residual * 0.99999 - 1e-6
    are_same = remaining(colder, window) == remaining(warmer, window)
    expect reasons_given(curve) == pair.other_reasons(are_same, chosen)
  }
}

test "a pair is ambiguous just if it has a rival, and otherwise no shift fits it better" (
  shape: Shape,
  counts: (PointCount, PointCount),
  correct_for_temperature: Bool,
  seed: u32,
) {
  set_time_limit(120s)
  expect_as_modeled((shape, none), counts, Method { correct_for_temperature }, seed)
}

test "so is a pair with two moduli, whichever are fitted" (
  shapes: (Shape, Shape),
  counts: (PointCount, PointCount),
  fit: FittedModuli,
  correct_for_temperature: Bool,
  seed: u32,
) {
  set_time_limit(120s)
  expect_as_modeled((shapes.0, shapes.1), counts, Method { fit, correct_for_temperature }, seed)
}

// In hundredths of a decade, as the drawn frequencies are, so that a bound often meets a reading.
type Lowest = Int where 0 <= it <= 40
type Highest = Int where 80 <= it <= 250

fn bound_at(hundredths: Int) -> Frequency { (10.0).pow(F64(hundredths) / 100.0) }

test "so is a pair inside a window, by the readings that remain" (
  shapes: (Shape, Shape),
  how: Method,
  low: Lowest?,
  high: Highest?,
  seed: u32,
) {
  set_time_limit(120s)
  window = Window {
    min_frequency: low.map(at => bound_at(at)),
    max_frequency: high.map(at => bound_at(at)),
  }

  loss_shape = if how.fit is none { none } else { some(shapes.1) }
  expect_as_modeled((shapes.0, loss_shape), (12, 10), how, seed, window)
}
