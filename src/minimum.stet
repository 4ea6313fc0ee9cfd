// Finds where a function of one number is least.
import extra/dual { Dual }

// A number along with its derivative with respect to the one that's being searched for.
pub type Sloped = Dual<F64, 1>

pub fn constant(value: F64) -> Sloped { Dual { v: value, d: [0.0] } }

const coarse_steps = 256
const fine_steps = 64
const halvings = 36

data Probe { at: F64, cost: F64, slope: F64 }

// Returns where `cost` is least from `low` to `high`. That's exactly `low` or `high` if the cost is
// still falling there, or if that end ties with a place between them.
//
// It scans the whole range first, so it needs no first guess and isn't caught by a shallower dip.
// It can miss a dip that's narrower than one step of that scan.
pub fn find(low: F64, high: F64, cost: fn(Sloped) -> Sloped) -> F64 {
  // A kink in the cost can split one valley into two dips, so the valley is scanned again.
  (_, valley_low, valley_high) = scan(low, high, coarse_steps, cost)
  (best, dip_low, dip_high) = scan(valley_low, valley_high, fine_steps, cost)

  // Near the bottom the costs differ by less than their rounding, but the exact slope still says
  // which side it's on.
  var left = dip_low, right = dip_high
  for _ in 0..halvings {
    middle = (left + right) / 2.0
    if probe(middle, cost).slope < 0.0 { left = middle } else { right = middle }
  }

  is_at_end = (best.at == low and best.slope >= 0.0) or (best.at == high and best.slope <= 0.0)
  if is_at_end or probe(left, cost).cost > best.cost { best.at } else { left }
}

// Returns the best of some evenly spaced probes, and the range within one step of it.
fn scan(low: F64, high: F64, steps: Int, cost: fn(Sloped) -> Sloped) -> (Probe, F64, F64) {
  step = (high - low) / F64(steps)
  var best = probe(high, cost)
  for i in 0..steps {
    tried = probe(low + step * F64(i), cost)
    if tried.cost < best.cost { best = tried }
  }

  (best, max(best.at - step, low), min(best.at + step, high))
}

fn probe(at: F64, cost: fn(Sloped) -> Sloped) -> Probe {
  [x] = Dual.variables([at])
  found = cost(x)
  Probe { at, cost: found.v, slope: found.d[0] }
}
