// What a technician is sent for a master curve, or for a refusal to build one.
import error
import json { Json }
import server/http { Response }
import ./master_curve { Gap, Link, ReducedPoint, Refusal }
import ./state { StoredCurve }
import ./sweep { Celsius, Decades }
import ./wlf { NoFit, Wlf }

pub data ShiftView {
  temperature: Celsius,
  sweep_id: Text,
  sha256: Text,
  log_shift: Decades,
  pair: Link?,
  wlf_residual: F64?,
}

pub ShiftView is Json { writes_null = true }

pub data CurveView {
  id: Text,
  built_at: Moment,
  reference: Celsius,
  wlf: Wlf?,
  no_wlf_reason: NoFit?,
  shifts: List<ShiftView>,
  points: List<ReducedPoint>,
}

pub CurveView is Json { writes_null = true }

pub fn of(id: Str, stored: StoredCurve) -> CurveView {
  StoredCurve { built_at, curve, sources } = stored
  shifts = List.filled_by(sources.size, i => ShiftView {
    temperature: curve.placed[i].sweep.temperature,
    sweep_id: sources[i].upload_id,
    sha256: sources[i].file.sha256,
    log_shift: curve.placed[i].log_shift,
    pair: curve.placed[i].link,
    wlf_residual: curve.wlf_residual(curve.placed[i]),
  })

  CurveView {
    id,
    built_at,
    reference: curve.reference,
    wlf: if curve.wlf is :fitted(constants) { constants } else { none },
    no_wlf_reason: if curve.wlf is :unfitted(reason) { reason } else { none },
    shifts,
    points: curve.points(),
  }
}

// This has the members of every other error, and the pairs as well.
data GapsView is Json { error: Text, message: Text, pairs: List<Gap> }

pub fn refusal(reason: Refusal) -> Response {
  match reason {
    :unknown_reference => fail error.new(
      422,
      "the reference has to be the temperature of one of this sample's sweeps",
      code: "unknown_reference",
    )
    :gaps(pairs) => {
      message = pairs.map(advice).join(" ")
      http.json(422, json.encode(GapsView { error: "no_overlap", message, pairs }))
    }
  }
}

fn advice(gap: Gap) -> Text {
  (colder, warmer) =
    (gap.colder.text().without_trailing_zeros(), gap.warmer.text().without_trailing_zeros())
  remedy = match gap.reason {
    :no_common_modulus | :too_few_shared_points => "Add a sweep between them."
    :flat => "Delete the flat sweep, or measure it over more frequencies."
  }

  "{colder} °C and {warmer} °C can't be joined: {gap.reason.explanation}. {remedy}"
}
