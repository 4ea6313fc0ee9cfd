// Builds a master curve: crops each sweep to the window, aligns each pair of adjacent temperatures,
// chains those shifts to the reference, fits the WLF constants, and lists the pairs to doubt.
part of master_curve

// Fails with a Refusal. It lists every gap, so that one more round of measurements can fill them.
pub fn build(
  sweeps: [Sweep],
  reference: Celsius,
  asked: Method = Method {},
  window: Window = Window {},
) -> MasterCurve {
  require every j in 0..sweeps.size {
    every i in 0..j { sweeps[i].temperature < sweeps[j].temperature }
  }

  require every each in sweeps { each.has_loss() == sweeps[0].has_loss() }

  // The curve is the one that was asked for, and has what the window leaves of each sweep.
  claim if succeeds {
    result.reference == reference
      and identical(result.window, window)
      and is_method_for(result.method, asked, sweeps)
      and result.placed.size == sweeps.size
      and every i, each in result.placed { each.is_cropped_from(sweeps[i], window) }
  }

  // Each sweep is placed by its temperature and by aligning it with its neighbors.
  claim if succeeds { has_vertical_shifts(result) and has_pairs_as_aligned(result) }

  // The WLF constants and the doubts follow from where the sweeps were placed.
  claim if succeeds {
    is_fit_of(result.wlf, result.placed, reference)
      and result.doubtful_pairs is some(doubts)
      and names_every_doubt(doubts, result.placed, result.method)
      and hides_no_mix_up(doubts, result.placed, result.method)
  }

  // A build is refused for the first reason that applies.
  claim (fails Refusal.unknown_reference) == not sweeps.any(each => each.temperature == reference)
  claim (fails Refusal.no_loss_modulus)
    == (sweeps.any(each => each.temperature == reference)
      and asked.fit is not none
      and not sweeps[0].has_loss())
  claim if not (fails Refusal.unknown_reference) and not (fails Refusal.no_loss_modulus) {
    (fails Refusal.too_few_points(_)) == sweeps.any(each => window.readings_of(each).size < 5)
  }

  // A refusal names all that's at fault, and nothing else.
  claim if fails Refusal.too_few_points(named) { names_every_short_sweep(named, sweeps, window) }
  claim if fails Refusal.gaps(gaps) {
    not gaps.is_empty()
      and names_every_gap(gaps, crop_all(sweeps, window), asked.for_sweeps(sweeps))
  }

  reference_at =
    sweeps.find_where(each => each.temperature == reference) else fail Refusal.unknown_reference
  if asked.fit is not none and not sweeps[0].has_loss() { fail Refusal.no_loss_modulus }

  how = asked.for_sweeps(sweeps)
  cropped = crop_all(sweeps, window)
  pairs = align_neighbors(cropped, how)
  shifts = chain(pairs, reference_at)
  placed = List.filled_by(sweeps.size, at => Placed {
    sweep: cropped[at].sweep,
    log_shift: shifts[at],
    link: link_of(sweeps, pairs, reference_at, at),
    log_vertical_shift: how.vertical_shift(sweeps[at].temperature, reference),
    points_left_out: cropped[at].points_left_out,
  })

  prove every i in 0..sweeps.size { placed[i].sweep == cropped[i].sweep }
  MasterCurve {
    reference,
    placed,
    wlf: fit_wlf(placed, reference),
    doubtful_pairs: list_doubtful_pairs(placed, pairs, how),
    method: how,
    window,
  }
}

// Both moduli are fitted if there are two, unless the technician chose otherwise.
spec fn is_method_for(how: Method, asked: Method, sweeps: [Sweep]) -> Bool {
  how == asked.for_sweeps(sweeps)
    and how.correct_for_temperature == asked.correct_for_temperature
    and sweeps.first() is some(first)
    and if first.has_loss() { how.fit == some(asked.fit else :both) } else { how.fit is none }
}

// With the correction, each sweep is raised by log T_ref - log T, and without it by nothing.
spec fn has_vertical_shifts(curve: MasterCurve) -> Bool {
  every each in curve.placed {
    each.log_vertical_shift.units
      == if curve.method.correct_for_temperature {
        sweep.log_kelvin(curve.reference).units - sweep.log_kelvin(each.sweep.temperature).units
      } else {
        0
      }
  }
}

// Whether adjacent sweeps are shown at just the heights at which they were compared, exactly as far
// apart as aligning them said, and with that pair's own residuals.
spec fn has_pairs_as_aligned(curve: MasterCurve) -> Bool {
  every i in 1..curve.placed.size {
    (colder, warmer) = (curve.placed[i - 1], curve.placed[i])
    lift = curve.method.vertical_shift(warmer.sweep.temperature, colder.sweep.temperature)
    outer = if warmer.sweep.temperature > curve.reference { warmer } else { colder }
    alignment.align(colder.sweep, warmer.sweep, curve.method) returns pair
      and warmer.log_vertical_shift.units - colder.log_vertical_shift.units == lift.units
      and warmer.log_shift.units - colder.log_shift.units == pair.log_shift.units
      and outer.link is some(link)
      and identical(link.residual, pair.residual)
      and identical(link.storage_residual, pair.storage_residual)
      and identical(link.loss_residual, pair.loss_residual)
  }
}
