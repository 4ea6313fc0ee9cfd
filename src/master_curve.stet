// A master curve as it's stored, and the rules that every one follows. The parts in master_curve/
// make one and read it, so start with build.stet there.
part master_curve/build
part master_curve/refusals
part master_curve/chain
part master_curve/wlf_fit
part master_curve/doubtful_pairs
part master_curve/points
part master_curve/proofs

import json { Json }
import server/store
import ./alignment { Alignment, Mismatch, PairShift }
import ./doubt { Doubt }
import ./method { Method, VerticalShift }
import ./sweep { Celsius, Decades, Point, Sweep }
import ./window { Window }
import ./wlf { NoFit, Observed, Wlf }

// A sweep's shift against its neighbor, which is the adjacent temperature toward the reference. The
// last two residuals are none for sweeps with one modulus.
pub data Link {
  neighbor: Celsius,
  log_shift: PairShift,
  residual: F64,
  storage_residual: F64? = none,
  loss_residual: F64? = none,
}

pub Link is Json { writes_null = true }

// `log_shift` is log10 of the shift factor, and is added to the sweep's log frequencies.
// `log_vertical_shift` is added to its log moduli, which `sweep` has as they were measured. Only
// the reference has no `link`. `sweep` has just the readings inside the curve's window.
pub data Placed {
  sweep: Sweep,
  log_shift: Decades,
  link: Link?,
  log_vertical_shift: VerticalShift = 0,
  points_left_out: Size = 0,
}

// Two adjacent temperatures that were joined, at a shift that may be wrong.
pub data DoubtfulPair { colder: Celsius, warmer: Celsius, reason: Doubt }

pub type WlfOutcome = fitted(Wlf) | unfitted(NoFit)

// Its claims are also tested whenever one is read from the disk, so they hold of a stored curve.
pub type MasterCurve {
  pub readonly reference: Celsius,
  pub readonly placed: List<Placed>,  // coldest first
  pub readonly wlf: WlfOutcome,

  // Coldest first. It's none in a curve that was stored before pairs were checked.
  pub readonly doubtful_pairs: List<DoubtfulPair>? = none,
  pub readonly method: Method = Method {},
  pub readonly window: Window = Window {},
}
  // No two sweeps have one temperature.
  // allow(slow-guard): a sample has at most 100 sweeps
  claim every j in 0..@placed.size {
    every i in 0..j { @placed[i].sweep.temperature < @placed[j].sweep.temperature }
  }

  // The reference's shift is exactly zero.
  claim any each in @placed {
    each.sweep.temperature == @reference and each.log_shift == 0 and each.link is none
  }

  // The reference appears as it was measured.
  claim every each in @placed {
    if each.sweep.temperature == @reference { each.log_vertical_shift == 0 }
  }

  // Every other shift is its neighbor's plus their pairwise shift, so it's the sum of the pairwise
  // shifts that lead to it.
  claim every i in 1..@placed.size {
    if @placed[i].sweep.temperature > @reference {
      hangs_from(@placed[i], @placed[i - 1])
    } else {
      hangs_from(@placed[i - 1], @placed[i])
    }
  }

  // The curve has no hole, and no joint that rests on a point or two.
  claim every i in 1..@placed.size {
    alignment.share_three_points(
      @placed[i - 1].sweep,
      @placed[i].sweep,
      @placed[i].log_shift.units - @placed[i - 1].log_shift.units,
    )
  }

pub MasterCurve is store.Row

// Whether this is all that `window` leaves of `measured`, with a count of the rest.
pub spec fn Placed.is_cropped_from(self, measured: Sweep, window: Window) -> Bool {
  opaque
  @sweep.temperature == measured.temperature
    and @sweep.points == window.readings_of(measured)
    and @sweep.points.size + @points_left_out == measured.points.size
}

pub fn Placed.matches(self, measured: Sweep, window: Window) -> Bool {
  claim result == @is_cropped_from(measured, window)

  window.crop(measured) == some(@sweep)
    and @points_left_out == measured.points.size - @sweep.points.size
}

// Whether `placed` is shifted by its own link plus its neighbor's shift.
spec fn hangs_from(placed: Placed, neighbor: Placed) -> Bool {
  placed.link is some(link)
    and link.neighbor == neighbor.sweep.temperature
    and placed.log_shift.units == neighbor.log_shift.units + link.log_shift.units
}
