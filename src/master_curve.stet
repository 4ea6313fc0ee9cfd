// Builds a master curve: aligns each pair of adjacent temperatures, chains those shifts to the
// reference, and fits the WLF constants.
import server/store
import ./alignment { Alignment, Mismatch, PairShift }
import ./sweep { Celsius, Decades, Logarithm, Sweep }
import ./wlf { NoFit, Observed, Wlf }

// A sweep's shift against its neighbor, which is the adjacent temperature toward the reference.
pub data Link { neighbor: Celsius, log_shift: PairShift, residual: F64 }

// `log_shift` is log10 of the shift factor, and is added to the sweep's log frequencies. Only the
// reference has no `link`.
pub data Placed { sweep: Sweep, log_shift: Decades, link: Link? }

pub type WlfOutcome = fitted(Wlf) | unfitted(NoFit)

pub type MasterCurve {
  pub readonly reference: Celsius,
  pub readonly placed: List<Placed>,  // coldest first
  pub readonly wlf: WlfOutcome,
}

pub MasterCurve is store.Row

// Two adjacent temperatures that couldn't be joined.
pub data Gap { colder: Celsius, warmer: Celsius, reason: Mismatch }

pub type Refusal = unknown_reference | gaps(List<Gap>)

// Fails with a Refusal. It lists every gap, so that one more round of measurements can fill them.
pub fn build(sweeps: [Sweep], reference: Celsius) -> MasterCurve {
  require every i in 1..sweeps.size { sweeps[i - 1].temperature < sweeps[i].temperature }

  reference_at =
    sweeps.find_where(each => each.temperature == reference) else fail Refusal.unknown_reference
  pairs = align_neighbors(sweeps)
  placed = List.filled_by(sweeps.size, at => place(sweeps, pairs, reference_at, at))
  MasterCurve { reference, placed, wlf: fit_wlf(placed, reference) }
}

// Item i is the shift of sweep i + 1 against sweep i. A pair is always aligned that way round, so
// that another reference moves the master curve without changing its shape.
fn align_neighbors(sweeps: [Sweep]) -> List<Alignment> {
  var pairs = List<Alignment>(), gaps = List<Gap>()
  for i in 1..sweeps.size {
    (colder, warmer) = (sweeps[i - 1], sweeps[i])
    pair = alignment.align(colder, warmer) catch reason {
      gaps.push(Gap { colder: colder.temperature, warmer: warmer.temperature, reason })
      continue
    }

    pairs.push(pair)
  }

  if not gaps.is_empty() { fail Refusal.gaps(gaps) }
  pairs
}

fn place(sweeps: [Sweep], pairs: [Alignment], reference_at: Size, at: Size) -> Placed {
  if at == reference_at {
    return Placed { sweep: sweeps[at], log_shift: 0, link: none }
  }

  if at > reference_at {
    Alignment { log_shift, residual } = pairs[at - 1]
    link = Link { neighbor: sweeps[at - 1].temperature, log_shift, residual }
    Placed { sweep: sweeps[at], log_shift: total_shift(pairs[reference_at..at]), link }
  } else {
    Alignment { log_shift, residual } = pairs[at]
    link = Link { neighbor: sweeps[at + 1].temperature, log_shift: -log_shift, residual }
    Placed { sweep: sweeps[at], log_shift: -total_shift(pairs[at..reference_at]), link }
  }
}

fn total_shift(pairs: [Alignment]) -> Decades { pairs.sum(pair => pair.log_shift) }

fn fit_wlf(placed: [Placed], reference: Celsius) -> WlfOutcome {
  others =
    placed.filter_map(each => if each.link is none { none } else { each.observed(reference) })
  :fitted(wlf.fit(others) catch reason { return :unfitted(reason) })
}

fn Placed.observed(self, reference: Celsius) -> Observed {
  Observed { offset: F64(@sweep.temperature - reference), log_shift: F64(@log_shift) }
}

// How far a sweep's shift is above the WLF equation's, if that was fitted.
pub fn MasterCurve.wlf_residual(self, placed: Placed) -> F64? {
  :fitted(constants) = @wlf else return none
  constants.residual_of(placed.observed(@reference))
}

// A measured point, moved to its reduced frequency. `temperature` says which sweep it's from.
pub data ReducedPoint { log_frequency: Decades, log_modulus: Logarithm, temperature: Celsius }

// Every point of every sweep, from the lowest reduced frequency to the highest.
pub fn MasterCurve.points(self) -> List<ReducedPoint> {
  var points = List<ReducedPoint>()
  for each in @placed {
    for point in each.sweep.points {
      points.push(ReducedPoint {
        log_frequency: point.log_frequency + each.log_shift,
        log_modulus: point.log_modulus,
        temperature: each.sweep.temperature,
      })
    }
  }

  points.sort_by(point => point.log_frequency)
  points
}
