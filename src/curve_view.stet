// What a technician is sent for a master curve.
import json { Json }
import server/http { Created, Reply, Response }
import ./master_curve { DoubtfulPair, Link, ReducedPoint }
import ./method { FittedModuli }
import ./state { StoredCurve }
import ./sweep { Celsius, Decades }
import ./window { Frequency }
import ./wlf { NoFit, Observed, Wlf }

pub data ShiftView {
  temperature: Celsius,
  sweep_id: Text,
  sha256: Text,
  points_left_out: Size,
  log_shift: Decades,
  log_vertical_shift: Decades,
  pair: Link?,
  wlf_residual: F64?,
}

pub ShiftView is Json { writes_null = true }

pub data CurveView {
  id: Text,
  built_at: Moment,
  reference: Celsius,
  fit: FittedModuli?,
  correct_for_temperature: Bool,
  min_frequency: Frequency?,
  max_frequency: Frequency?,
  wlf: Wlf?,
  no_wlf_reason: NoFit?,
  doubtful_pairs: List<DoubtfulPair>?,
  shifts: List<ShiftView>,
  points: List<ReducedPoint>,
}

pub CurveView is Json { writes_null = true }

// Whether `view` has all that's stored about each sweep and the WLF fit, under the right names.
spec fn shows(view: CurveView, id: Str, stored: StoredCurve) -> Bool {
  view.id == id
    and view.built_at == stored.built_at
    and view.reference == stored.curve.reference
    and view.fit == stored.curve.method.fit
    and view.correct_for_temperature == stored.curve.method.correct_for_temperature
    and identical(view.min_frequency, stored.curve.window.min_frequency)
    and identical(view.max_frequency, stored.curve.window.max_frequency)
    and view.doubtful_pairs == stored.curve.doubtful_pairs
    and view.shifts.size == stored.curve.placed.size
    and (every i, placed in stored.curve.placed {
      view.shifts[i].temperature == placed.sweep.temperature
        and view.shifts[i].points_left_out == placed.points_left_out
        and view.shifts[i].log_shift == placed.log_shift
        and view.shifts[i].log_vertical_shift == placed.log_vertical_shift
        and identical(view.shifts[i].pair, placed.link)
        and view.shifts[i].sweep_id == stored.sources[i].upload_id
        and view.shifts[i].sha256 == stored.sources[i].file.sha256
    })
    and match stored.curve.wlf {
      :fitted(constants) => identical(view.wlf, some(constants)) and view.no_wlf_reason is none
      :unfitted(reason) => view.wlf is none and view.no_wlf_reason == some(reason)
    }
}

spec fn follows_from(shift: ShiftView, neighbor: ShiftView) -> Bool {
  shift.pair is some(pair)
    and pair.neighbor == neighbor.temperature
    and shift.log_shift.units == neighbor.log_shift.units + pair.log_shift.units
}

// Whether a technician who checks the view's numbers against each other finds that they agree.
spec fn adds_up(view: CurveView) -> Bool {
  has_zero = any shift in view.shifts {
    shift.temperature == view.reference and shift.log_shift == 0 and shift.pair is none
  }

  is_chained = every i in 1..view.shifts.size {
    (colder, warmer) = (view.shifts[i - 1], view.shifts[i])
    colder.temperature < warmer.temperature
      and if warmer.temperature > view.reference {
        follows_from(warmer, colder)
      } else {
        follows_from(colder, warmer)
      }
  }

  has_own_residuals = every shift in view.shifts {
    observed = Observed {
      offset: F64(shift.temperature - view.reference),
      log_shift: F64(shift.log_shift),
    }

    identical(shift.wlf_residual, view.wlf.map(fit => wlf.miss(fit.c1, fit.c2, observed)))
  }

  has_zero and is_chained and has_own_residuals
}

// Whether `view` is all that a technician should be sent for this curve.
pub spec fn is_view_of(view: CurveView, id: Str, stored: StoredCurve) -> Bool {
  opaque
  shows(view, id, stored) and adds_up(view) and stored.curve.has_just_these_points(view.points)
}

pub fn of(id: Str, stored: StoredCurve) -> CurveView {
  claim is_view_of(result, id, stored)

  StoredCurve { built_at, curve, sources } = stored
  shifts = List.filled_by(sources.size, i => ShiftView {
    temperature: curve.placed[i].sweep.temperature,
    sweep_id: sources[i].upload_id,
    sha256: sources[i].file.sha256,
    points_left_out: curve.placed[i].points_left_out,
    log_shift: curve.placed[i].log_shift,
    log_vertical_shift: curve.placed[i].log_vertical_shift,
    pair: curve.placed[i].link,
    wlf_residual: curve.wlf_residual(curve.placed[i]),
  })

  CurveView {
    id,
    built_at,
    reference: curve.reference,
    fit: curve.method.fit,
    correct_for_temperature: curve.method.correct_for_temperature,
    min_frequency: curve.window.min_frequency,
    max_frequency: curve.window.max_frequency,
    wlf: if curve.wlf is :fitted(constants) { constants } else { none },
    no_wlf_reason: if curve.wlf is :unfitted(reason) { reason } else { none },
    doubtful_pairs: curve.doubtful_pairs,
    shifts,
    points: curve.points(),
  }
}

// Whether the reply's JSON is a view of this curve.
pub spec fn has_curve(reply: Response, id: Str, stored: StoredCurve) -> Bool {
  opaque
  reply.bytes() is some(body)
    and any view: CurveView { json.spells(body, view) and is_view_of(view, id, stored) }
}

pub fn created(id: Str, stored: StoredCurve) -> Response {
  claim result.status == 201 and has_curve(result, id, stored)

  Created(of(id, stored)).respond()
}
