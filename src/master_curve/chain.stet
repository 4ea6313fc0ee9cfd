// Adds up the pairwise shifts into each sweep's shift against the reference.
part of master_curve

// Returns each sweep's shift. It starts from the coldest, which is as far from the reference as the
// pairs between them add up to.
fn chain(pairs: [Alignment], reference_at: Size) -> List<Decades> {
  require reference_at <= pairs.size
  claim result.size == pairs.size + 1 and result[reference_at] == 0
  claim every i in 1..result.size {
    result[i].units - result[i - 1].units == pairs[i - 1].log_shift.units
  }

  var shifts: List<Decades> = [-pairs[..reference_at].sum(pair => pair.log_shift)]
  for i, pair in pairs {
    invariant every k in 0..=i {
      shifts[k].units == total_units(pairs[..k]) - total_units(pairs[..reference_at])
    }

    shifts.push(shifts[i] + pair.log_shift)
  }

  shifts
}

spec fn total_units(pairs: [Alignment]) -> Int { pairs.sum(pair => pair.log_shift.units) }

fn link_of(sweeps: [Sweep], pairs: [Alignment], reference_at: Size, at: Size) -> Link? {
  if at > reference_at {
    link_to(sweeps[at - 1], pairs[at - 1].log_shift, pairs[at - 1])
  } else if at < reference_at {
    link_to(sweeps[at + 1], -pairs[at].log_shift, pairs[at])
  } else {
    none
  }
}

fn link_to(neighbor: Sweep, log_shift: PairShift, pair: Alignment) -> Link {
  Alignment { residual, storage_residual, loss_residual, .. } = pair
  Link { neighbor: neighbor.temperature, log_shift, residual, storage_residual, loss_residual }
}
