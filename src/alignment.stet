// Slides one sweep along the log-frequency axis until it agrees with another.
//
// Each sweep is taken as straight lines between its points, on log-log axes. The best shift has the
// least mean squared gap in log modulus over the frequencies that the two then share. That mean is
// an integral and not a sum over points, so it doesn't jump as a point enters the shared range. If
// two moduli are fitted, the best shift has the least average of their two means.
import ./method { Method, VerticalShift }
import ./minimum { Finding, Probe, Sloped, constant }
import ./sweep { Decades, Modulus, Point, Sweep }

const min_shared_points = 3

// A rival is a shift this far or further from the chosen one, whose residual is at most so many
// times the chosen one's, plus a little. One that's within the margin above that may count too.
const rival_distance: Decades = 0.5
const rival_factor = 3.0
const rival_allowance = 0.000001
const rival_margin = 1.005

// The search for a rival gets these probes, and any that the search for the best shift has left.
const rival_probes = 2_048

// No two log frequencies are further apart than this.
pub type PairShift = Decades where -800 <= it <= 800

// `residual` is the root mean square of the gap that's left, in decades of modulus. If there are
// two moduli, each also has its own, whether or not it was fitted.
pub data Alignment {
  log_shift: PairShift,
  residual: F64,
  storage_residual: F64?,
  loss_residual: F64?,
  is_best_certain: Bool,  // whether a better shift was ruled out
  rival: Finding,
}

pub table Mismatch      | explanation: Literal {
  no_common_modulus     | "their curves never overlap"
  too_few_shared_points | "where they agree best, they share fewer than three points of each"
  flat                  | "a curve is flat, so no one shift fits best"
}

// Whether the log-frequency ranges share three points of each sweep, once `b` is moved by `shift`.
pub spec fn share_three_points(a: Sweep, b: Sweep, shift: Int) -> Bool {
  count_within(a, b, shift) >= 3 and count_within(b, a, -shift) >= 3
}

spec fn count_within(counted: Sweep, other: Sweep, shift: Int) -> Int {
  first = other.points[0].log_frequency.units + shift
  last = other.points[other.points.size - 1].log_frequency.units + shift
  counted.points.count(point => first <= point.log_frequency.units <= last)
}

spec fn reading(point: Point, modulus: Modulus) -> Int {
  if modulus is :loss and point.log_loss is some(loss) {
    loss.units
  } else {
    point.log_modulus.units
  }
}

// Whether this modulus is lower at every point of `a` than at any of `b`, once corrected.
pub spec fn is_wholly_softer(a: Sweep, b: Sweep, modulus: Modulus, how: Method) -> Bool {
  lift = how.vertical_shift(b.temperature, a.temperature).units
  every soft in a.points {
    every stiff in b.points { reading(soft, modulus) < reading(stiff, modulus) + lift }
  }
}

pub spec fn ranges_meet(a: Sweep, b: Sweep, modulus: Modulus, how: Method) -> Bool {
  opaque
  not is_wholly_softer(a, b, modulus, how) and not is_wholly_softer(b, a, modulus, how)
}

pub spec fn have_common_modulus(a: Sweep, b: Sweep, how: Method) -> Bool {
  match how.fit {
    none | some(:storage) => ranges_meet(a, b, :storage, how)
    some(:loss) => ranges_meet(a, b, :loss, how)
    some(:both) => ranges_meet(a, b, :storage, how) or ranges_meet(a, b, :loss, how)
  }
}

spec fn never_changes(measured: Sweep, modulus: Modulus) -> Bool {
  every a in measured.points {
    every b in measured.points { reading(a, modulus) == reading(b, modulus) }
  }
}

spec fn suits_any_shift(measured: Sweep, how: Method) -> Bool {
  match how.fit {
    none | some(:storage) => never_changes(measured, :storage)
    some(:loss) => never_changes(measured, :loss)
    some(:both) => never_changes(measured, :storage) and never_changes(measured, :loss)
  }
}

// Returns what to add to `moving`'s log frequencies, or fails with a Mismatch. Any correction
// brings `moving` to `fixed`'s temperature, so the answer can't depend on a curve's reference.
pub fn align(fixed: Sweep, moving: Sweep, how: Method = Method {}) -> Alignment {
  claim if succeeds { share_three_points(fixed, moving, result.log_shift.units) }
  claim (fails Mismatch.no_common_modulus) == not have_common_modulus(fixed, moving, how)
  claim (fails Mismatch.flat)
    == (have_common_modulus(fixed, moving, how)
      and (suits_any_shift(fixed, how) or suits_any_shift(moving, how)))

  // Any other pair is joined if it shares enough points where the search puts it, and just there.
  claim if not (fails Mismatch.no_common_modulus) and not (fails Mismatch.flat) {
    best = best_shift(overlays_of(fixed, moving, how)).log_shift
    if share_three_points(fixed, moving, best.units) {
      succeeds and result.log_shift == best
    } else {
      fails Mismatch.too_few_shared_points
    }
  }

  // What the two searches left open is passed on as they reported it.
  claim if succeeds {
    compared = overlays_of(fixed, moving, how)
    best = best_shift(compared)
    spans = rival_spans(fixed, moving, result.log_shift)
    rival = look_for_rival(compared, spans, result.residual, rival_probes + best.probes_left)
    result.is_best_certain == best.is_certain and result.rival == rival
  }

  fitted = how.fitted()
  if fitted.all(each => are_apart(fixed, moving, each, how)) { fail Mismatch.no_common_modulus }
  if fitted.all(each => is_flat(fixed, each)) or fitted.all(each => is_flat(moving, each)) {
    fail Mismatch.flat
  }

  overlays = overlays_of(fixed, moving, how)
  Best { log_shift, is_certain, probes_left } = best_shift(overlays)
  fixed_shared = points_within(fixed, moving, log_shift)
  moving_shared = points_within(moving, fixed, -log_shift)
  if min(fixed_shared, moving_shared) < min_shared_points { fail Mismatch.too_few_shared_points }

  residual = residual_at(overlays, log_shift)
  spans = rival_spans(fixed, moving, log_shift)
  Alignment {
    log_shift,
    residual,
    storage_residual: own_residual(fixed, moving, how, :storage, log_shift),
    loss_residual: own_residual(fixed, moving, how, :loss, log_shift),
    is_best_certain: is_certain,
    rival: look_for_rival(overlays, spans, residual, rival_probes + probes_left),
  }
}

fn own_residual(
  fixed: Sweep,
  moving: Sweep,
  how: Method,
  modulus: Modulus,
  shift: PairShift,
) -> F64? {
  if how.fit is none { return none }
  residual_at([overlay_of(fixed, moving, modulus, how)], shift)
}

pub fn are_apart(a: Sweep, b: Sweep, modulus: Modulus, how: Method) -> Bool {
  claim result == not ranges_meet(a, b, modulus, how)

  stays_below(a, b, modulus, how) or stays_below(b, a, modulus, how)
}

fn stays_below(soft: Sweep, stiff: Sweep, modulus: Modulus, how: Method) -> Bool {
  lift = how.vertical_shift(stiff.temperature, soft.temperature)
  top = soft.points.map(point => point.log_of(modulus)).max() else panic("a sweep has points")
  stiff.points.all(point => top < point.log_of(modulus) + lift)
}

fn is_flat(measured: Sweep, modulus: Modulus) -> Bool {
  claim result == never_changes(measured, modulus)

  measured.points.all(point => point.log_of(modulus) == measured.points[0].log_of(modulus))
}

// How many points of `own` lie in `other`'s range, once `other` is moved by `shift`.
fn points_within(own: Sweep, other: Sweep, shift: Decades) -> Size {
  (low, high) = (other.lowest_frequency() + shift, other.highest_frequency() + shift)
  own.points.count(point => low <= point.log_frequency <= high)
}

// The shifts from `low` to `high`, including both.
data Span { low: Decades, high: Decades }

spec fn has_shift(spans: [Span], shift: Int) -> Bool {
  any span in spans { span.low.units <= shift <= span.high.units }
}

// The shifts that are far enough from `chosen` to be rivals, and share three points of each sweep.
fn rival_spans(fixed: Sweep, moving: Sweep, chosen: PairShift) -> List<Span> {
  claim every shift: Int {
    has_shift(result, shift)
      == (share_three_points(fixed, moving, shift) and (shift - chosen.units).abs() >= 500_000_000)
  }

  distant = [
    Span { low: -800, high: chosen - rival_distance },
    Span { low: chosen + rival_distance, high: 800 },
  ]

  mirrored = spans_covering(moving, fixed).map(span => Span { low: -span.high, high: -span.low })
  in_both(in_both(spans_covering(fixed, moving), mirrored), distant)
}

// The shifts of `other` at which its range has three points of `own`. They needn't be one span,
// since `other` may fit in a hole among those points.
fn spans_covering(own: Sweep, other: Sweep) -> List<Span> {
  claim every shift: Int {
    has_shift(result, shift) == (count_within(own, other, shift) >= 3)
  }

  var spans = List<Span>()
  for last in 2..own.points.size {
    invariant every shift: Int {
      has_shift(spans, shift) == any i in 2..last { covers_three(own, other, shift, i) }
    }

    invariant if spans.last() is some(latest) {
      latest.low.units <= own.points[last - 1].log_frequency.units - other.highest_frequency().units
        and latest.high.units
          <= own.points[last - 2].log_frequency.units - other.lowest_frequency().units
    }

    low = own.points[last].log_frequency - other.highest_frequency()
    high = own.points[last - 2].log_frequency - other.lowest_frequency()
    if low > high { continue }
    if spans.is_empty() or spans[spans.size - 1].high < low {
      spans.push(Span { low, high })
    } else {
      spans[spans.size - 1].high = high
    }
  }

  prove every shift: Int {
    has_shift(spans, shift) == (count_within(own, other, shift) >= 3)
  } by {
    three_are_adjacent(own, other, shift, own.points.size)
  }

  spans
}

// Whether `other`'s range has point `last` of `own` and the two before it, once it's moved.
spec fn covers_three(own: Sweep, other: Sweep, shift: Int, last: Int) -> Bool {
  2 <= last < own.points.size
    and other.points[0].log_frequency.units + shift <= own.points[last - 2].log_frequency.units
    and own.points[last].log_frequency.units
      <= other.points[other.points.size - 1].log_frequency.units + shift
}

// A range has three of a sweep's first `n` points just if it has three in a row.
proof fn three_are_adjacent(own: Sweep, other: Sweep, shift: Int, n: Int) {
  require 2 <= n <= own.points.size
  claim {
    first = other.points[0].log_frequency.units + shift
    last = other.points[other.points.size - 1].log_frequency.units + shift
    within = own.points[..n].count(point => first <= point.log_frequency.units <= last)
    (within >= 3) == (any i in 2..n { covers_three(own, other, shift, i) })
      and if own.points[n - 1].log_frequency.units <= last {
        (within >= 1) == (first <= own.points[n - 1].log_frequency.units)
          and (within >= 2) == (first <= own.points[n - 2].log_frequency.units)
      }
  }

  if n > 2 { three_are_adjacent(own, other, shift, n - 1) }
}

fn in_both(these: [Span], those: [Span]) -> List<Span> {
  claim every shift: Int {
    has_shift(result, shift) == (has_shift(these, shift) and has_shift(those, shift))
  }

  var common = List<Span>()
  for a in these {
    for b in those {
      (low, high) = (max(a.low, b.low), min(a.high, b.high))
      if low <= high { common.push(Span { low, high }) }
    }
  }

  common
}

// A point as floats: x is its log frequency, and y its log modulus.
data Knot { x: F64, y: F64 }

fn curve_of(measured: Sweep, modulus: Modulus, lift: VerticalShift) -> List<Knot> {
  measured.points.map(point => Knot {
    x: F64(point.log_frequency),
    y: F64(point.log_of(modulus) + lift),
  })
}

// The two sweeps' curves of one modulus.
data Overlay { fixed: List<Knot>, moving: List<Knot> }

fn overlay_of(fixed: Sweep, moving: Sweep, modulus: Modulus, how: Method) -> Overlay {
  lift = how.vertical_shift(moving.temperature, fixed.temperature)
  Overlay { fixed: curve_of(fixed, modulus, 0), moving: curve_of(moving, modulus, lift) }
}

// Returns one for each modulus that's fitted. They all have the same frequencies.
fn overlays_of(fixed: Sweep, moving: Sweep, how: Method) -> List<Overlay> {
  how.fitted().map(modulus => overlay_of(fixed, moving, modulus, how))
}

// What the searches minimize: the average of the overlays' mean squared gaps.
fn cost_at(overlays: [Overlay], shift: Sloped) -> Sloped {
  var total = constant(0.0)
  for each in overlays { total += mean_squared_gap(each.fixed, each.moving, shift) }
  total / F64(overlays.size)
}

fn residual_at(overlays: [Overlay], shift: Decades) -> F64 {
  cost_at(overlays, constant(F64(shift))).v.sqrt()
}

// An average bends no more than the average of its parts' limits.
fn average_bend(overlays: [Overlay]) -> F64 {
  overlays.sum(each => max_bend(each.fixed, each.moving)) / F64(overlays.size)
}

data Best { log_shift: PairShift, is_certain: Bool, probes_left: Int }

// The search goes on until only two points of a curve reach the other, which is past what the rule
// allows. If it stopped at three, curves that agree only further apart would be held at that limit,
// and accepted with the wrong shift.
fn best_shift(overlays: [Overlay]) -> Best {
  Overlay { fixed, moving } = overlays[0]
  (low, high) = (-furthest_shift(moving, fixed), furthest_shift(fixed, moving))
  guess = minimum.find(low, high, shift => cost_at(overlays, shift))

  bend = average_bend(overlays)
  found = minimum.improve(
    guess,
    corners(fixed, moving, low, high),
    shift => cost_at(overlays, shift),
    (left, right, level) => may_dip(fixed, moving, bend, left, right, level),
  )

  rounded = Decades.from_float(found.at, :half_even) else panic("the search stays in its range")
  log_shift = PairShift.of(rounded) else panic("the search stays in its range")
  Best { log_shift, is_certain: found.is_certain, probes_left: found.probes_left }
}

// Looks in `spans` for a shift that fits nearly as well as the one that left this residual.
fn look_for_rival(overlays: [Overlay], spans: [Span], residual: F64, max_probes: Int) -> Finding {
  Overlay { fixed, moving } = overlays[0]
  var ranges = List<(F64, F64)>()
  for span in spans {
    ends = corners(fixed, moving, F64(span.low), F64(span.high))
    for i in 1..ends.size { ranges.push((ends[i - 1], ends[i])) }
  }

  (limit, bend) = (residual * rival_factor + rival_allowance, average_bend(overlays))
  minimum.look_under(
    limit.powi(2),
    (limit * rival_margin).powi(2),
    ranges,
    max_probes,
    shift => cost_at(overlays, shift),
    (left, right, level) => may_dip(fixed, moving, bend, left, right, level),
  )
}

// How far `moving` can go up before under two points of either curve reach the other's end.
fn furthest_shift(fixed: [Knot], moving: [Knot]) -> F64 {
  min(fixed[fixed.size - 1].x - moving[1].x, fixed[fixed.size - 2].x - moving[0].x)
}

// Returns `low`, `high` and the shifts between them at which the curves start or end together, in
// order. From one of these to the next, the shared range's width changes at a steady rate.
fn corners(fixed: [Knot], moving: [Knot], low: F64, high: F64) -> List<F64> {
  starts_together = fixed[0].x - moving[0].x
  ends_together = fixed[fixed.size - 1].x - moving[moving.size - 1].x
  [low, starts_together, ends_together, high][..]
    .filter(shift => low <= shift <= high)
    .sorted_by(shift => shift)
}

// Whether the mean squared gap could be under `level` between two probes that have no corner
// between them. It's under just where (mean - level) * shared width is negative. That product's
// second derivative is at most `bend`, so it sags at most bend * distance² / 8 below its two ends.
fn may_dip(
  fixed: [Knot],
  moving: [Knot],
  bend: F64,
  left: Probe,
  right: Probe,
  level: F64,
) -> Bool {
  sag = bend * (right.at - left.at).powi(2) / 8.0
  [left, right].any(end => (end.cost - level) * shared_width(fixed, moving, end.at) < sag)
}

fn shared_width(fixed: [Knot], moving: [Knot], shift: F64) -> F64 {
  min(fixed[fixed.size - 1].x, moving[moving.size - 1].x + shift)
    - max(fixed[0].x, moving[0].x + shift)
}

// A limit on the second derivative of the squared gap's integral, with respect to the shift. That
// derivative is twice the integral of the two slopes' product, which Cauchy-Schwarz limits, plus at
// each end of the shared range twice the gap times one curve's slope.
fn max_bend(fixed: [Knot], moving: [Knot]) -> F64 {
  (a, b) = (extremes_of(fixed), extremes_of(moving))
  widest_gap = max(a.top - b.bottom, b.top - a.bottom)
  2.0 * (a.roughness * b.roughness).sqrt() + 4.0 * widest_gap * max(a.steepest, b.steepest)
}

// `roughness` is the integral of a curve's squared slope.
data Extremes { bottom: F64, top: F64, steepest: F64 = 0.0, roughness: F64 = 0.0 }

fn extremes_of(curve: [Knot]) -> Extremes {
  var found = Extremes { bottom: curve[0].y, top: curve[0].y }
  for i in 1..curve.size {
    (run, rise) = (curve[i].x - curve[i - 1].x, curve[i].y - curve[i - 1].y)
    found.bottom = min(found.bottom, curve[i].y)
    found.top = max(found.top, curve[i].y)
    found.steepest = max(found.steepest, rise.abs() / run)
    found.roughness += rise * rise / run
  }

  found
}

// The ranges have to overlap at this shift. Between one knot of either curve and the next, the gap
// is a straight line, whose square has an exact integral.
fn mean_squared_gap(fixed: [Knot], moving: [Knot], shift: Sloped) -> Sloped {
  // These are the first knots after the start of the shared range.
  var i = max(1, fixed.partition_point(knot => knot.x <= moving[0].x + shift.v))
  var j = max(1, moving.partition_point(knot => knot.x + shift.v <= fixed[0].x))

  start = if fixed[0].x < moving[0].x + shift.v {
    shift + moving[0].x
  } else {
    constant(fixed[0].x)
  }

  var x = start, gap = height(fixed, i, start) - height(moving, j, start - shift)
  var area = constant(0.0)
  while i < fixed.size and j < moving.size {
    is_fixed_next = fixed[i].x < moving[j].x + shift.v
    next_x = if is_fixed_next { constant(fixed[i].x) } else { shift + moving[j].x }
    next_gap = height(fixed, i, next_x) - height(moving, j, next_x - shift)
    area += (next_x - x) * (gap * gap + gap * next_gap + next_gap * next_gap)
    x = next_x
    gap = next_gap
    if is_fixed_next { i += 1 } else { j += 1 }
  }

  area / ((x - start) * 3.0)
}

// The height at `x` of the line that ends at this knot.
fn height(curve: [Knot], knot: Int, x: Sloped) -> Sloped {
  (from, to) = (curve[knot - 1], curve[knot])
  (x - from.x) * ((to.y - from.y) / (to.x - from.x)) + from.y
}
