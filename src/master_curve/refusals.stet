// Why a build is refused, and its two steps that can refuse it: cropping, and aligning the pairs.
part of master_curve

// Two adjacent temperatures that couldn't be joined. `is_cropped` is whether the window left out a
// reading of either sweep, which only changes the advice.
pub data Gap { colder: Celsius, warmer: Celsius, reason: Mismatch, is_cropped: Bool }

// `too_few_points` has the temperatures at which the window leaves too little of a sweep.
pub type Refusal =
  | unknown_reference
  | no_loss_modulus
  | too_few_points(List<Celsius>)
  | gaps(List<Gap>)

// What a window leaves of a sweep.
data Cropped { sweep: Sweep, points_left_out: Size }

// A sweep that's left too short is never dropped, since a curve has to have every reading inside
// its window.
fn crop_all(sweeps: [Sweep], window: Window) -> List<Cropped> {
  claim if succeeds {
    result.size == sweeps.size and every i, each in sweeps {
      window.crop(each) == some(result[i].sweep)
        and result[i].sweep.points.size + result[i].points_left_out == each.points.size
    }
  }

  claim if fails {
    fails Refusal.too_few_points(named) and names_every_short_sweep(named, sweeps, window)
  }

  var cropped = List<Cropped>(), too_short = List<Celsius>()
  for each in sweeps {
    match window.crop(each) {
      some(kept) => {
        points_left_out = each.points.size - kept.points.size
        cropped.push(Cropped { sweep: kept, points_left_out })
      }
      none => too_short.push(each.temperature)
    }
  }

  if not too_short.is_empty() { fail Refusal.too_few_points(too_short) }
  cropped
}

// Whether the window leaves some sweeps under five readings, and `named` has just their
// temperatures.
spec fn names_every_short_sweep(named: [Celsius], sweeps: [Sweep], window: Window) -> Bool {
  not named.is_empty()
    and named
      == sweeps.filter(each => window.readings_of(each).size < 5).map(each => each.temperature)
}

// Item i is the shift of sweep i + 1 against sweep i. A pair is always aligned that way round, so
// that another reference moves the master curve without changing its shape.
fn align_neighbors(cropped: [Cropped], how: Method) -> List<Alignment> {
  claim if fails {
    fails Refusal.gaps(gaps) and not gaps.is_empty() and names_every_gap(gaps, cropped, how)
  }

  claim if succeeds {
    every i in 1..cropped.size {
      i <= result.size
        and is_alignment_of(result[i - 1], cropped[i - 1].sweep, cropped[i].sweep, how)
    }
  }

  var pairs = List<Alignment>(), gaps = List<Gap>()
  for i in 1..cropped.size {
    invariant if gaps.is_empty() {
      every k in 1..i {
        is_alignment_of(pairs[k - 1], cropped[k - 1].sweep, cropped[k].sweep, how)
      }
    }

    (colder, warmer) = (cropped[i - 1], cropped[i])
    pair = alignment.align(colder.sweep, warmer.sweep, how) catch reason {
      gaps.push(Gap {
        colder: colder.sweep.temperature,
        warmer: warmer.sweep.temperature,
        reason,
        is_cropped: colder.points_left_out > 0 or warmer.points_left_out > 0,
      })

      continue
    }

    pairs.push(pair)
  }

  if not gaps.is_empty() { fail Refusal.gaps(gaps) }
  pairs
}

// Whether `pair` is what aligning these two finds.
spec fn is_alignment_of(pair: Alignment, colder: Sweep, warmer: Sweep, how: Method) -> Bool {
  alignment.align(colder, warmer, how) returns found
    and identical(pair, found)
    and alignment.share_three_points(colder, warmer, pair.log_shift.units)
    and alignment.have_common_modulus(colder, warmer, how)
}

spec fn can_join(colder: Sweep, warmer: Sweep, how: Method) -> Bool {
  alignment.align(colder, warmer, how) succeeds
}

// Whether `gap` has these two temperatures, the reason that they can't be joined, and whether
// either has lost any readings.
spec fn is_gap_between(gap: Gap, colder: Cropped, warmer: Cropped, how: Method) -> Bool {
  gap.colder == colder.sweep.temperature
    and gap.warmer == warmer.sweep.temperature
    and alignment.align(colder.sweep, warmer.sweep, how) fails reason
    and gap.reason == reason
    and gap.is_cropped == (colder.points_left_out > 0 or warmer.points_left_out > 0)
}

// Whether `gaps` has each adjacent pair that can't be joined, and no other.
spec fn names_every_gap(gaps: [Gap], cropped: [Cropped], how: Method) -> Bool {
  (every i in 1..cropped.size {
    can_join(cropped[i - 1].sweep, cropped[i].sweep, how)
      or any gap in gaps { is_gap_between(gap, cropped[i - 1], cropped[i], how) }
  })
    and every gap in gaps {
      any i in 1..cropped.size { is_gap_between(gap, cropped[i - 1], cropped[i], how) }
    }
}
