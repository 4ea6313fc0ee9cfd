// Builds a master curve: crops each sweep to the window, aligns each pair of adjacent temperatures,
// chains those shifts to the reference, fits the WLF constants, and lists the pairs to doubt.
part of master_curve

// Fails with a Refusal. It lists every gap, so that one more round of measurements can fill them.
pub fn build(
  sweeps: [Sweep],
  reference: Celsius,
  asked: Method = Method {},
  window: Window = Window {},
) -> MasterCurve {
  require every j in 0..sweeps.size {
    every i in 0..j { sweeps[i].temperature < sweeps[j].temperature }
  }

  require every each in sweeps { each.has_loss() == sweeps[0].has_loss() }

  claim if succeeds {
    result.reference == reference
      and identical(result.window, window)
      and result.placed.size == sweeps.size
      and every i, each in result.placed { each.is_cropped_from(sweeps[i], window) }
  }

  // Both moduli are fitted if there are two, unless the technician chose otherwise.
  claim if succeeds {
    result.method == asked.for_sweeps(sweeps)
      and if sweeps[0].has_loss() {
        result.method.fit == some(asked.fit else :both)
      } else {
        result.method.fit is none
      }
  }

  claim if succeeds {
    every each in result.placed {
      each.log_vertical_shift.units
        == if asked.correct_for_temperature {
          sweep.log_kelvin(reference).units - sweep.log_kelvin(each.sweep.temperature).units
        } else {
          0
        }
    }
  }

  // Adjacent sweeps are shown at just the heights at which they were compared.
  claim if succeeds {
    every i in 1..sweeps.size {
      result.placed[i].log_vertical_shift.units - result.placed[i - 1].log_vertical_shift.units
        == asked.vertical_shift(sweeps[i].temperature, sweeps[i - 1].temperature).units
    }
  }

  // Adjacent sweeps end up exactly as far apart as aligning them said.
  claim if succeeds {
    every i in 1..sweeps.size {
      result.placed[i].log_shift.units - result.placed[i - 1].log_shift.units
        == alignment.align(
          result.placed[i - 1].sweep,
          result.placed[i].sweep,
          result.method,
        ).log_shift.units
    }
  }

  // Each pairwise shift comes with the residuals of that same pair.
  claim if succeeds {
    every i in 1..sweeps.size {
      outer = if sweeps[i].temperature > reference { i } else { i - 1 }
      result.placed[outer].link is some(link)
        and has_residuals_of(
          link,
          alignment.align(result.placed[i - 1].sweep, result.placed[i].sweep, result.method),
        )
    }
  }

  // The WLF constants and their residual are those of every shift but the reference's.
  claim if succeeds { is_fit_of(result.wlf, result.placed, reference) }

  // Each pair's doubt comes from that pair alone, so it doesn't depend on the reference.
  claim if succeeds {
    result.doubtful_pairs is some(doubts)
      and names_every_doubt(doubts, result.placed, result.method)
      and hides_no_mix_up(doubts, result.placed, result.method)
  }

  claim (fails Refusal.unknown_reference) == not sweeps.any(each => each.temperature == reference)
  claim (fails Refusal.no_loss_modulus)
    == (sweeps.any(each => each.temperature == reference)
      and asked.fit is not none
      and not sweeps[0].has_loss())
  claim if not (fails Refusal.unknown_reference) and not (fails Refusal.no_loss_modulus) {
    (fails Refusal.too_few_points(_)) == sweeps.any(each => window.readings_of(each).size < 5)
  }

  claim if fails Refusal.too_few_points(named) { names_every_short_sweep(named, sweeps, window) }
  claim if fails Refusal.gaps(gaps) {
    not gaps.is_empty()
      and names_every_gap(gaps, crop_all(sweeps, window), asked.for_sweeps(sweeps))
  }

  reference_at =
    sweeps.find_where(each => each.temperature == reference) else fail Refusal.unknown_reference
  if asked.fit is not none and not sweeps[0].has_loss() { fail Refusal.no_loss_modulus }

  how = asked.for_sweeps(sweeps)
  cropped = crop_all(sweeps, window)
  pairs = align_neighbors(cropped, how)
  shifts = chain(pairs, reference_at)
  placed = List.filled_by(sweeps.size, at => Placed {
    sweep: cropped[at].sweep,
    log_shift: shifts[at],
    link: link_of(sweeps, pairs, reference_at, at),
    log_vertical_shift: how.vertical_shift(sweeps[at].temperature, reference),
    points_left_out: cropped[at].points_left_out,
  })

  prove every i in 0..sweeps.size { placed[i].sweep == cropped[i].sweep }
  MasterCurve {
    reference,
    placed,
    wlf: fit_wlf(placed, reference),
    doubtful_pairs: list_doubtful_pairs(placed, pairs, how),
    method: how,
    window,
  }
}

spec fn has_residuals_of(link: Link, pair: Alignment) -> Bool {
  identical(link.residual, pair.residual)
    and identical(link.storage_residual, pair.storage_residual)
    and identical(link.loss_residual, pair.loss_residual)
}
