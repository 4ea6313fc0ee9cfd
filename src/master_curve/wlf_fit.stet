// Gives a curve's shifts to the WLF fit, and says how far each is from the equation.
part of master_curve

fn fit_wlf(placed: [Placed], reference: Celsius) -> WlfOutcome {
  claim is_fit_of(result, placed, reference)

  others =
    placed.filter_map(each => if each.link is none { none } else { each.observed(reference) })
  :fitted(wlf.fit(others) catch reason { return :unfitted(reason) })
}

fn Placed.observed(self, reference: Celsius) -> Observed {
  Observed { offset: F64(@sweep.temperature - reference), log_shift: F64(@log_shift) }
}

// How far a sweep's shift is above the WLF equation's, if that was fitted.
pub fn MasterCurve.wlf_residual(self, placed: Placed) -> F64? {
  claim match @wlf {
    :fitted(constants) => result is some(residual)
      and identical(residual, wlf.miss(constants.c1, constants.c2, observation(placed, @reference)))
    :unfitted(_) => result is none
  }

  :fitted(constants) = @wlf else return none
  constants.residual_of(placed.observed(@reference))
}

// A sweep's shift, and how far its temperature is above the reference.
pub spec fn observation(placed: Placed, reference: Celsius) -> Observed {
  Observed { offset: F64(placed.sweep.temperature - reference), log_shift: F64(placed.log_shift) }
}

// Whether `outcome` is just what `wlf.fit` makes of every shift but the reference's.
spec fn is_fit_of(outcome: WlfOutcome, placed: [Placed], reference: Celsius) -> Bool {
  opaque
  observed = placed.filter(each => each.link is not none).map(each => observation(each, reference))
  match outcome {
    :fitted(constants) => wlf.fit(observed) returns found and identical(constants, found)
    :unfitted(reason) => wlf.fit(observed) fails failure and failure == reason
  }
}
