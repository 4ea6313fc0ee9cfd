// Finds where a function of one number is least.
import extra/dual { Dual }

// A number along with its derivative with respect to the one that's being searched for.
pub type Sloped = Dual<F64, 1>

pub fn constant(value: F64) -> Sloped { Dual { v: value, d: [0.0] } }

const coarse_steps = 256
const valleys_tried = 8
const trial_halvings = 6
const fine_steps = 64
const halvings = 36

// `improve` doesn't look for a cost that's lower by less than this share, plus this amount.
const relative_tolerance = 1e-6
const absolute_tolerance = 1e-12

// This bounds the time that a hostile upload can take. Smooth curves need about a hundred.
const max_improving_probes = 8_192

pub data Probe { at: F64, cost: F64, slope: F64 }

// `is_certain` is false if the probes ran out before a lower cost had been ruled out.
pub data Least { at: F64, is_certain: Bool, probes_left: Int }

pub type Finding = found | ruled_out | cut_short

// Returns where `cost` is least from `low` to `high`. That's exactly `low` or `high` if the cost is
// still falling there, or if that end ties with a place between them.
//
// It scans the whole range first, so it needs no first guess and isn't caught by a shallower dip.
// It can miss a dip that's narrower than one step of that scan, which `improve` would find.
pub fn find(low: F64, high: F64, cost: fn(Sloped) -> Sloped) -> F64 {
  // A kink in the cost can split one valley into two dips, so the valley is scanned again.
  (valley_low, valley_high) = deepest_valley(low, high, cost)
  probes = scan(valley_low, valley_high, fine_steps, cost)
  best = lowest(probes)
  step = (valley_high - valley_low) / F64(fine_steps)
  is_at_end = (best.at == low and best.slope >= 0.0) or (best.at == high and best.slope <= 0.0)
  if is_at_end { return best.at }

  bottom =
    descend(max(best.at - step, valley_low), min(best.at + step, valley_high), halvings, cost)
  if bottom.cost > best.cost { best.at } else { bottom.at }
}

// Returns `guess`, unless `cost` is lower somewhere between the first and the last of `corners`,
// however narrow the dip. Then it returns where it's least. A cost is never negative.
//
// `may_dip(left, right, level)` has to be true if the cost is under `level` anywhere between two
// probes, which never have a corner between them. Each such stretch is halved until none is left,
// or the probes run out.
pub fn improve(
  guess: F64,
  corners: [F64],
  cost: fn(Sloped) -> Sloped,
  may_dip: fn(Probe, Probe, F64) -> Bool,
) -> Least {
  var stretches = Deque<(Probe, Probe)>()
  for i in 1..corners.size {
    stretches.push_back((probe(corners[i - 1], cost), probe(corners[i], cost)))
  }

  // `reach` is how far `best` is from the probes beside it.
  var best = probe(guess, cost), reach = 0.0, probes = 0
  while probes < max_improving_probes {
    (left, right) = stretches.pop_front() else break
    if not may_beat(best, left, right, may_dip) { continue }

    middle = probe((left.at + right.at) / 2.0, cost)
    probes += 1
    stretches.push_back((left, middle))
    stretches.push_back((middle, right))
    if middle.cost < best.cost { best = middle }
    if left.at <= best.at <= right.at { reach = middle.at - left.at }
  }

  if best.at != guess {
    bottom = descend(best.at - reach, best.at + reach, halvings, cost)
    if bottom.cost <= best.cost { best = bottom }
  }

  is_certain = not stretches.any(((left, right)) => may_beat(best, left, right, may_dip))
  Least { at: best.at, is_certain, probes_left: max_improving_probes - probes }
}

fn may_beat(
  best: Probe,
  left: Probe,
  right: Probe,
  may_dip: fn(Probe, Probe, F64) -> Bool,
) -> Bool {
  level = best.cost * (1.0 - relative_tolerance) - absolute_tolerance
  level > 0.0 and may_dip(left, right, level)
}

// Finds a place in `ranges` whose cost is at most `near_enough`, or rules out any that's under
// `level`, which has to be lower. Without that margin, a dip that just touched the level could be
// halved forever. `may_dip` is as for `improve`, and no range has a corner inside it.
pub fn look_under(
  level: F64,
  near_enough: F64,
  ranges: [(F64, F64)],
  max_probes: Int,
  cost: fn(Sloped) -> Sloped,
  may_dip: fn(Probe, Probe, F64) -> Bool,
) -> Finding {
  var stretches = Deque<(Probe, Probe)>(), probes = 0
  for (low, high) in ranges { stretches.push_back((probe(low, cost), probe(high, cost))) }

  var is_cut_short = false
  loop {
    (left, right) = stretches.pop_front() else break
    if left.cost <= near_enough or right.cost <= near_enough { return :found }
    if not may_dip(left, right, level) { continue }
    if probes == max_probes {
      is_cut_short = true
      continue
    }

    middle = probe((left.at + right.at) / 2.0, cost)
    probes += 1
    stretches.push_back((left, middle))
    stretches.push_back((middle, right))
  }

  if is_cut_short { :cut_short } else { :ruled_out }
}

// Returns the range within one coarse step of the deepest valley's floor. The probes may only meet
// the sides of a steep valley, so the few that look deepest are each followed down a little.
fn deepest_valley(low: F64, high: F64, cost: fn(Sloped) -> Sloped) -> (F64, F64) {
  step = (high - low) / F64(coarse_steps)
  probes = scan(low, high, coarse_steps, cost)
  var valleys = List<Probe>()
  for i, each in probes {
    neighbors = probes[max(i - 1, 0)..min(i + 2, probes.size)]
    if neighbors.all(other => each.cost <= other.cost) { valleys.push(each) }
  }

  valleys.sort_by(each => each.cost)
  var best = lowest(probes)
  for side in valleys.first_items(valleys_tried) {
    floor = descend(max(side.at - step, low), min(side.at + step, high), trial_halvings, cost)
    if floor.cost < best.cost { best = floor }
  }

  (max(best.at - step, low), min(best.at + step, high))
}

// Returns evenly spaced probes, from exactly `low` to exactly `high`.
fn scan(low: F64, high: F64, steps: Size, cost: fn(Sloped) -> Sloped) -> List<Probe> {
  step = (high - low) / F64(steps)
  List.filled_by(steps + 1, i => probe(if i == steps { high } else { low + step * F64(i) }, cost))
}

// The first or the last probe wins a tie.
fn lowest(probes: [Probe]) -> Probe {
  var best = probes[probes.size - 1]
  for each in probes {
    if each.cost < best.cost { best = each }
  }

  best
}

// Halves a range toward its bottom. Near there the costs differ by less than their rounding, but
// the exact slope still says which side it's on.
fn descend(low: F64, high: F64, count: Int, cost: fn(Sloped) -> Sloped) -> Probe {
  var left = low, right = high
  for _ in 0..count {
    middle = (left + right) / 2.0
    if probe(middle, cost).slope < 0.0 { left = middle } else { right = middle }
  }

  probe(left, cost)
}

fn probe(at: F64, cost: fn(Sloped) -> Sloped) -> Probe {
  [x] = Dual.variables([at])
  found = cost(x)
  Probe { at, cost: found.v, slope: found.d[0] }
}
