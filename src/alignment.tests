import random
import ./doubt
import ./polymer { measure, sweep_from, sweep_of, true_shift, with_loss }

// A sweep with these log moduli, a decade apart from 1 Hz.
fn stepped(moduli: [F64]) -> Sweep {
  sweep_of(25, List.filled_by(moduli.size, i => (F64(i), moduli[i])))
}

fn ramp(from: F64) -> Sweep { stepped(List.filled_by(5, i => from + F64(i))) }

test "a shifted copy is slid back exactly" {
  shift: PairShift = each(-2, -1.25, 0, 0.000000001, 0.3, 2)
  found = align(ramp(0.0), ramp(F64(shift)))
  expect found.log_shift == shift and found.residual < 1e-12
}

test "a pair that agrees just past three shared points isn't pulled back to fit" {
  shift = each(2.000001, 2.5, 3.0, 3.5, 4.0) * each(-1.0, 1.0)
  expect align(ramp(0.0), ramp(shift)) fails :too_few_shared_points
}

test "three points of each sweep are needed, and not just of the denser one" {
  dense = sweep_of(25, List.filled_by(20, i => (F64(i) / 10.0, 0.55 + F64(i) / 10.0)))
  expect align(ramp(0.0), dense) fails :too_few_shared_points
  expect align(dense, ramp(0.0)) fails :too_few_shared_points
}

test "curves with no modulus in common are refused, though their frequencies are the same" {
  expect align(ramp(0.0), ramp(each(-4.001, 4.001, 50.0))) fails :no_common_modulus
}

test "a flat curve has no best shift" {
  level = stepped([2.0; 5])
  expect align(level, level) fails :flat
  expect align(ramp(0.0), level) fails :flat
  expect align(
    stepped([0.0, 2.0, 2.0, 2.0, 2.0, 2.0]),
    stepped([2.0, 2.0, 2.0, 2.0, 2.0, 9.0]),
  ) fails _
}

test "a falling curve and a peak are aligned too" {
  falling = align(stepped([9.0, 7.0, 6.0, 3.0, 2.0]), stepped([7.0, 6.0, 3.0, 2.0, 0.0]))
  peaked = align(stepped([1.0, 2.0, 4.0, 3.0, 1.0]), stepped([0.0, 1.0, 2.0, 4.0, 3.0]))
  expect falling.log_shift == 1 and peaked.log_shift == -1
}

test "the residual is the root mean square gap" {
  // The gap zigzags between -0.1 and 0.1, which no shift can take out.
  found = align(ramp(0.0), stepped([0.1, 0.9, 2.1, 2.9, 4.1]))
  expect found.residual.is_near(0.1 / (3.0).sqrt(), 0.001)
}

fn noisy(temperature: sweep.Celsius, edit rng: random.Rng) -> Sweep {
  var logs = polymer.readings(temperature)
  for edit reading in logs { reading.1 += (rng.float() - 0.5) * 0.01 }
  sweep_of(temperature, logs)
}

test "a polymer's true shift is found through 1% of noise" (seed: u32) {
  var rng = random.new(seed)
  colder = sweep.Celsius(5 + rng.below(40))
  found = align(noisy(colder, edit rng), noisy(colder + 10, edit rng))
  truth = true_shift(F64(colder) + 10.0) - true_shift(F64(colder))
  expect (F64(found.log_shift) - truth).abs() < 0.03 and found.residual < 0.006
}

// A slow model of the residual, which samples the shared range.
fn sampled_residual(a: Sweep, b: Sweep, shift: F64) -> F64 {
  low = max(F64(a.points[0].log_frequency), F64(b.points[0].log_frequency) + shift)
  high = min(F64(a.highest_frequency()), F64(b.highest_frequency()) + shift)
  var total = 0.0
  for i in 0..400 {
    x = low + (high - low) * (F64(i) + 0.5) / 400.0
    total += (interpolate(a, x) - interpolate(b, x - shift)).powi(2)
  }

  (total / 400.0).sqrt()
}

fn interpolate(measured: Sweep, x: F64) -> F64 {
  at = measured.points.find_where(point => F64(point.log_frequency) > x) else panic("x is inside")
  (left, right) = (measured.points[at - 1], measured.points[at])
  share = (x - F64(left.log_frequency)) / F64(right.log_frequency - left.log_frequency)
  F64(left.log_modulus) * (1.0 - share) + F64(right.log_modulus) * share
}

// A rising curve on uneven frequencies.
fn uneven(edit rng: random.Rng) -> Sweep {
  var logs: List<(F64, F64)> = [(rng.float(), rng.float())]
  for i in 0..8 + rng.below(6) {
    logs.push((logs[i].0 + 0.2 + rng.float() * 0.4, logs[i].1 + 0.1 + rng.float() * 0.4))
  }

  sweep_of(25, logs)
}

fn expect_best_by_model(seed: u32) {
  var rng = random.new(seed)
  (a, b) = (uneven(edit rng), uneven(edit rng))
  found = align(a, b)
  shift = F64(found.log_shift)
  residual = sampled_residual(a, b, shift)
  expect (found.residual - residual).abs() < 1e-4
  for offset in [-0.5, -0.1, -0.01, 0.01, 0.1, 0.5] {
    expect sampled_residual(a, b, shift + offset) > residual
  }

  expect (align(b, a).log_shift + found.log_shift).abs() <= 0.000001
}

test "no other shift agrees better, by a slow model" (seed: u32) { expect_best_by_model(seed) }

test "the better of two dips a hundredth of a decade apart is found" { expect_best_by_model(2561) }

// The step from one point to the next: a run in hundredths of a decade, and a rise in thousandths.
// So the slope is from a plateau's to many times a glass transition's.
type Run = Int where 5 <= it <= 50
type Rise = Int where 1 <= it <= 1000
type SharedSteps = List<(Run, Rise)> where it.size <= 8
type Hundredths = Int where -600 <= it <= 600

fn sweep_along(knots: [(Int, Int)], shift: Int) -> Sweep {
  points = knots.map(((x, y)) => Point {
    log_frequency: Decades.units((x - shift) * 10_000_000),
    log_modulus: Decades.units(y * 1_000_000),
  })

  sweep_from(25, points)
}

// The claims on `align` take the search's word for where a pair agrees best. Here that's known.
test "two stretches of one rising curve are joined just if they share three points" (
  lower: [(Run, Rise); 4],
  shared: SharedSteps,
  upper: [(Run, Rise); 4],
  shift: Hundredths,
) {
  var knots: List<(Int, Int)> = [(0, 0)]
  for i, (run, rise) in lower[..] + shared + upper[..] {
    knots.push((knots[i].0 + run, knots[i].1 + rise))
  }

  (soft, stiff) = (sweep_along(knots[..knots.size - 4], 0), sweep_along(knots[4..], shift))
  if shared.size + 1 >= 3 {
    expect align(soft, stiff).log_shift.units == shift * 10_000_000
    expect align(stiff, soft).log_shift.units == -shift * 10_000_000
  } else {
    expect align(soft, stiff) fails :too_few_shared_points
    expect align(stiff, soft) fails :too_few_shared_points
  }
}

// Whether two stretches of a curve that jumps up and down, by up to a decade a point, are joined
// where they were cut.
fn rejoins_jagged(seed: u32) -> Bool {
  var rng = random.new(seed)
  (below, shared, above) = (2 + rng.below(40), 3 + rng.below(40), 2 + rng.below(40))
  var knots: List<(Int, Int)> = [(0, 0)]
  for i in 0..below + shared + above - 1 {
    knots.push((knots[i].0 + 5 + rng.below(45), knots[i].1 + rng.below(2_001) - 1_000))
  }

  (fixed, moving) = (sweep_along(knots[..knots.size - above], 0), sweep_along(knots[below..], 100))
  found = align(fixed, moving) catch _ { return false }
  found.log_shift == 1
}

// In each of these, the scan's lowest probe is in another valley than the deepest.
test "a jagged curve is joined where it was cut" {
  expect rejoins_jagged(each(29, 44, 197, 824, 861, 891, 1083, 1376, 1472, 1520))
}

// 1,000 readings over three decades, of a plateau with 1% of ripple and one narrow peak.
fn peaked_plateau(first: Int) -> Sweep {
  sweep_of(25, List.filled_by(1_000, i => {
    at = F64(first + i)
    peak = 0.5 / (1.0 + (at - 600.0).powi(2))
    (F64(i) * 0.003, 6.0 + at * 1e-5 + (at * at).sin() * 0.004 + peak)
  }))
}

test "a narrow peak is slid onto itself" {
  found = align(peaked_plateau(0), peaked_plateau(100))
  expect found.log_shift == 0.3 and found.residual < 1e-6
  expect found.is_best_certain and found.rival is :ruled_out
}

// Moves the second reading almost onto the first. The near-vertical step between the two rules out
// no stretch of shifts, so the probes run out.
fn with_near_repeat(measured: Sweep) -> Sweep {
  var points = copy measured.points
  points[1].log_frequency = points[0].log_frequency + 0.000000001
  sweep_from(measured.temperature, points)
}

test "a narrow peak is found though two readings have almost the same frequency" {
  ahead = each(37, 100, 211)
  (fixed, moving) = (with_near_repeat(peaked_plateau(0)), peaked_plateau(ahead))
  found = align(fixed, moving)
  expect found.log_shift.units == ahead * 3_000_000
  expect doubt.first_reason(fixed, moving, Method {}, found) == some(:search_cut_short)
}

type Stretch = Int where 0 <= it <= 495

// Neighboring points have nothing in common, so the two agree only within a point of the cut.
test "two stretches of pure scatter are joined where they were cut, however long they are" (
  below: Stretch,
  extra_shared: Stretch,
  above: Stretch,
  seed: u32,
) {
  set_time_limit(120s)
  var rng = random.new(seed)
  knots =
    List.filled_by(below + 10 + extra_shared + above, i => (i * 4 + rng.below(3), rng.below(2_000)))
  (fixed, moving) = (sweep_along(knots[..knots.size - above], 0), sweep_along(knots[below..], 100))
  expect align(fixed, moving).log_shift == 1
}

type Shape = plateau | rise | hump | spike
type Spacing = logarithmic | linear | ragged
type PointCount = Int where 5 <= it <= 300

// `scatter` is in thousandths of a decade, from none to more than a shape's own height.
data Readings { shape: Shape, spacing: Spacing, count: PointCount, scatter: u8, from: Hundredths }

fn Readings.curve(self, edit rng: random.Rng) -> List<Knot> {
  List.filled_by(@count, i => {
    x = match @spacing {
      :logarithmic => F64(i) * 3.0 / F64(@count)
      :linear => F64(i + 1).log10()
      :ragged => (F64(i) + rng.float() * 0.99) * 3.0 / F64(@count)
    }

    reduced = x + F64(@from) / 600.0 - 1.5
    y = match @shape {
      :plateau => reduced * 0.001
      :rise => reduced.tanh()
      :hump => 1.0 / (1.0 + reduced * reduced)
      :spike => 1.0 / (1.0 + reduced * reduced * 10_000.0)
    }

    Knot { x, y: y * 0.1 + rng.float() * F64(@scatter) / 1_000.0 }
  })
}

// If there's a `loss`, it has that shape and scatter, at the same frequencies as the first.
fn drawn_overlays(
  a: Readings,
  b: Readings,
  loss: (Shape, u8)?,
  edit rng: random.Rng,
) -> List<Overlay> {
  var start = copy rng
  first = Overlay { fixed: a.curve(edit rng), moving: b.curve(edit rng) }
  (shape, scatter) = loss else return [first]
  fixed = Readings { ..a, shape, scatter }.curve(edit start)
  moving = Readings { ..b, shape, scatter }.curve(edit start)
  [first, Overlay { fixed, moving }]
}

// The slow model's test checks the cost. This one tries it at far more shifts than the search does.
test "no shift agrees better than the one found, whatever the sweeps" (
  a: Readings,
  b: Readings,
  loss: (Shape, u8)?,
  seed: u32,
) {
  set_time_limit(120s)
  var rng = random.new(seed)
  overlays = drawn_overlays(a, b, loss, edit rng)
  Overlay { fixed, moving } = overlays[0]
  best = best_shift(overlays).log_shift
  found = cost_at(overlays, constant(F64(best))).v
  (low, high) = (-furthest_shift(moving, fixed), furthest_shift(fixed, moving))
  for step in 0..=2_000 {
    other = cost_at(overlays, constant(low + (high - low) * F64(step) / 2_000.0)).v
    expect found <= other * 1.00001 + 1e-11
  }
}

// The search never looks again at a stretch that `may_dip` has ruled out.
test "a stretch of shifts that has a dip is never ruled out" (
  a: Readings,
  b: Readings,
  loss: (Shape, u8)?,
  seed: u32,
) {
  var rng = random.new(seed)
  overlays = drawn_overlays(a, b, loss, edit rng)
  Overlay { fixed, moving } = overlays[0]
  ends = corners(fixed, moving, -furthest_shift(moving, fixed), furthest_shift(fixed, moving))
  bend = average_bend(overlays)
  for i in 1..ends.size {
    for halvings in 0..16 {
      room = ends[i] - ends[i - 1]
      width = room / (2.0).powi(halvings)
      from = ends[i - 1] + (room - width) * rng.float()
      probes = [0.0, rng.float(), 1.0][..].map(share => {
        at = from + width * share
        Probe { at, cost: cost_at(overlays, constant(at)).v, slope: 0.0 }
      })

      expect may_dip(fixed, moving, bend, probes[0], probes[2], probes[1].cost + 1e-12)
    }
  }
}

fn Readings.sweep(self, edit rng: random.Rng) -> Sweep {
  sweep_of(25, @curve(edit rng).map(knot => (knot.x, knot.y)))
}

// src/doubt_model.tests has a model of its own for short sweeps. These are long, with narrow dips.
test "if the search rules out a rival there is none, whatever the sweeps" (a: Readings, seed: u32) {
  set_time_limit(120s)
  var rng = random.new(seed)
  quiet = Readings { ..a, scatter: a.scatter / 16 }
  (fixed, moving) = (quiet.sweep(edit rng), Readings { ..quiet, from: 0 }.sweep(edit rng))
  found = align(fixed, moving) catch _ { return }
  if found.rival is not :ruled_out { return }

  overlays = overlays_of(fixed, moving, Method {})
  for step in -1_000..=1_000 {
    shift = Decades.units(step * 3_000_000)
    if (shift - found.log_shift).abs() < 0.5 or not shares_three(fixed, moving, shift) { continue }
    expect residual_at(overlays, shift) > found.residual * 3.0 + 0.000001
  }
}

fn shares_three(fixed: Sweep, moving: Sweep, shift: Decades) -> Bool {
  points_within(fixed, moving, shift) >= 3 and points_within(moving, fixed, -shift) >= 3
}

fn sweep_with_runs(runs: [Run]) -> Sweep {
  sweep_along(List.filled_by(runs.size + 1, i => (runs[..i].sum(run => run * run / 25), 0)), 0)
}

// Every span ends on a hundredth of a decade, so each end is tried, and the shifts just beside it.
test "rivals are sought at just the distant shifts that share three points of each" (
  a: [Run; 7],
  b: [Run; 4],
  chosen: Hundredths,
) {
  (long, short) = (sweep_with_runs(a), sweep_with_runs(b))
  (fixed, moving) = if chosen % 2 == 0 { (long, short) } else { (short, long) }
  chosen_shift = PairShift(Decades.units(chosen * 10_000_000))
  spans = rival_spans(fixed, moving, chosen_shift)
  for hundredths in -710..=710 {
    for nudge in -1..=1 {
      shift = Decades.units(hundredths * 10_000_000 + nudge)
      expect spans.any(span => span.low <= shift <= span.high)
        == ((shift - chosen_shift).abs() >= 0.5 and shares_three(fixed, moving, shift))
    }
  }
}

// Half a decade from where two of these ramps agree, the residual is 0.5.
test "a rival's residual is up to three times the chosen one's" {
  (lines, spans) =
    (overlays_of(ramp(0.0), ramp(0.0), Method {}), rival_spans(ramp(0.0), ramp(0.0), 0))
  expect look_for_rival(lines, spans, 0.5 / 3.0, 1_000) == :found
  expect look_for_rival(lines, spans, 0.5 / 3.03, 1_000) == :ruled_out
}

test "a perfect fit has a rival if half a decade changes the modulus by under a millionth" {
  for (slope, rival) in [(1.98e-6, Finding.found), (2.03e-6, Finding.ruled_out)] {
    gentle = stepped(List.filled_by(5, i => F64(i) * slope))
    found = align(gentle, gentle)
    expect found.rival == rival
    if rival is :ruled_out { expect found.is_best_certain }
  }
}

// They agree exactly at 0 and at ±4, where they share three points and no more.
test "a rival counts if it's the very last shift that's allowed" {
  repeating = stepped([0.0, 1.0, 3.0, 2.0, 0.0, 1.0, 3.0])
  spans = rival_spans(repeating, repeating, 0)
  expect look_for_rival(overlays_of(repeating, repeating, Method {}), spans, 0.0, 0) == :found
}

test "a rival is reported even if the search for the best shift ran out of probes" {
  fixed = with_near_repeat(stepped([1.3, 1.0, 2.0, 3.0, 4.0, 5.0]))
  moving = stepped([1.0, 1.5, 2.0, 3.9, 4.0, 5.0])
  found = align(fixed, moving)
  expect not found.is_best_certain
  expect doubt.first_reason(fixed, moving, Method {}, found) == some(:ambiguous)
}

// Gives every point a loss, or none of them.
fn of_one_kind(points: [Point], has_loss: Bool) -> List<Point> {
  points.map(point => Point {
    ..point,
    log_loss: if has_loss { point.log_loss else point.log_modulus } else { none },
  })
}

// The generated points reach the ends of their ranges, and come a billionth of a decade apart.
test "any two sweeps are refused or get a finite residual" (
  a: [Point; 6],
  b: [Point; 5],
  how: Method,
  temperatures: (sweep.Celsius, sweep.Celsius),
) {
  has_loss = how.fit is not none
  (fixed, moving) = (
    Sweep(temperatures.0, of_one_kind(a, has_loss)),
    Sweep(temperatures.1, of_one_kind(b, has_loss)),
  ) catch _ {
    return
  }

  found = align(fixed, moving, how) catch _ { return }
  expect found.residual.is_finite()
  for own in [found.storage_residual, found.loss_residual] {
    expect own.map(residual => residual.is_finite()) == if has_loss { some(true) } else { none }
  }
}

const both = Method { fit: :both }

fn level(at: F64) -> Sweep { stepped([at; 5]) }

test "with both moduli, it's enough that either one's ranges meet" {
  (plateau, drifted) = (level(2.0), level(2.01))
  expect align(with_loss(plateau, ramp(1.0)), with_loss(drifted, ramp(0.0)), both).log_shift == -1
  expect align(with_loss(ramp(1.0), plateau), with_loss(ramp(0.0), drifted), both).log_shift == -1
  expect align(
    with_loss(plateau, ramp(5.0)),
    with_loss(drifted, ramp(0.0)),
    both,
  ) fails :no_common_modulus
}

test "with both moduli, a pair is flat only if both of one sweep's never change" {
  (flat, rising) = (with_loss(level(2.0), level(2.0)), with_loss(ramp(0.0), ramp(0.0)))
  expect align(flat, rising, both) fails :flat
  expect align(rising, flat, both) fails :flat

  // Each has one flat modulus, and they agree best a decade apart, either way.
  crossed = align(with_loss(level(2.0), ramp(0.0)), with_loss(ramp(0.0), level(2.0)), both)
  expect crossed.log_shift.abs() == 1 and crossed.rival is :found
}

test "with both moduli, a pair still needs three shared points" {
  expect align(
    with_loss(level(2.0), ramp(0.0)),
    with_loss(level(2.0), ramp(2.5)),
    both,
  ) fails :too_few_shared_points
}

type Outcome = joined(PairShift, F64, Bool, Finding) | refused(Mismatch)

fn outcome(fixed: Sweep, moving: Sweep, how: Method) -> Outcome {
  found = align(fixed, moving, how) catch reason { return :refused(reason) }
  :joined(found.log_shift, found.residual, found.is_best_certain, found.rival)
}

test "fitting one modulus gives just what that modulus alone would" (
  a: Readings,
  from: Hundredths,
  seed: u32,
) {
  set_time_limit(120s)
  var rng = random.new(seed)
  quiet = Readings { ..a, scatter: a.scatter / 16 }
  (fixed, moving) = (quiet.sweep(edit rng), Readings { ..quiet, from }.sweep(edit rng))
  alone = outcome(fixed, moving, Method {})

  (fixed_other, moving_other) = (scrambled(fixed, edit rng), scrambled(moving, edit rng))
  expect outcome(with_loss(fixed, fixed_other), with_loss(moving, moving_other), Method {
    fit: :storage,
  }) == alone

  expect outcome(with_loss(fixed_other, fixed), with_loss(moving_other, moving), Method {
    fit: :loss,
  }) == alone
}

// The same frequencies, with moduli that mean nothing.
fn scrambled(measured: Sweep, edit rng: random.Rng) -> Sweep {
  var points = copy measured.points
  for edit point in points { point.log_modulus = sweep.Logarithm(rng.below(9)) }
  sweep_from(measured.temperature, points)
}
