// What's proved about two builds side by side. Nothing calls this code.
part of master_curve

// Another reference only moves the whole curve, with or without the correction.
pub proof fn reference_changes_no_pair(
  sweeps: [Sweep],
  one: Celsius,
  other: Celsius,
  asked: Method,
  window: Window,
) {
  require every j in 0..sweeps.size {
    every i in 0..j { sweeps[i].temperature < sweeps[j].temperature }
  }

  require every each in sweeps { each.has_loss() == sweeps[0].has_loss() }
  require sweeps.any(each => each.temperature == one), sweeps.any(each => each.temperature == other)

  claim if build(sweeps, one, asked, window) returns a
      and build(sweeps, other, asked, window) returns b {
    every i in 1..sweeps.size {
      a.placed[i].log_shift.units - a.placed[i - 1].log_shift.units
          == b.placed[i].log_shift.units - b.placed[i - 1].log_shift.units
        and a.placed[i].log_vertical_shift.units - a.placed[i - 1].log_vertical_shift.units
          == b.placed[i].log_vertical_shift.units - b.placed[i - 1].log_vertical_shift.units
    }
  }

  claim if build(sweeps, one, asked, window) returns a
      and build(sweeps, other, asked, window) returns b {
    every i in 1..sweeps.size {
      a.placed[if sweeps[i].temperature > one { i } else { i - 1 }].link is some(in_a)
        and b.placed[if sweeps[i].temperature > other { i } else { i - 1 }].link is some(in_b)
        and identical(in_a.residual, in_b.residual)
        and identical(in_a.storage_residual, in_b.storage_residual)
        and identical(in_a.loss_residual, in_b.loss_residual)
    }
  }

  claim if build(sweeps, one, asked, window) returns a
      and build(sweeps, other, asked, window) returns b {
    a.doubtful_pairs is some(these)
      and b.doubtful_pairs is some(those)
      and every pair in these { those.has(pair) }
  }

  claim if build(sweeps, one, asked, window) fails Refusal.gaps(these) {
    build(sweeps, other, asked, window) fails Refusal.gaps(those)
      and every gap in these { those.has(gap) }
  }

  if build(sweeps, one, asked, window) returns a
      and build(sweeps, other, asked, window) returns b
      and a.doubtful_pairs is some(these)
      and b.doubtful_pairs is some(those) {
    same_sweeps_get_same_doubts(these, those, a.placed, b.placed, a.method)
  }
}

proof fn same_sweeps_get_same_doubts(
  these: [DoubtfulPair],
  those: [DoubtfulPair],
  a: [Placed],
  b: [Placed],
  how: Method,
) {
  require a.size == b.size, every i in 0..a.size { a[i].sweep == b[i].sweep }
  require names_every_doubt(these, a, how), names_every_doubt(those, b, how)
  claim every pair in these { those.has(pair) }
}

// Whatever is outside the window may be changed, added or taken away.
pub proof fn outside_readings_change_no_shift(
  these: [Sweep],
  those: [Sweep],
  reference: Celsius,
  asked: Method,
  window: Window,
) {
  require every j in 0..these.size {
    every i in 0..j { these[i].temperature < these[j].temperature }
  }

  require these.size == those.size
  require every each in these { each.has_loss() == these[0].has_loss() }
  require every i, each in those {
    each.temperature == these[i].temperature
      and each.has_loss() == these[i].has_loss()
      and window.readings_of(each) == window.readings_of(these[i])
  }

  claim if build(these, reference, asked, window) returns a
      and build(those, reference, asked, window) returns b {
    every i in 0..these.size {
      a.placed[i].sweep == b.placed[i].sweep
        and a.placed[i].log_shift == b.placed[i].log_shift
        and a.placed[i].log_vertical_shift == b.placed[i].log_vertical_shift
    }
  }

  if build(these, reference, asked, window) returns a
      and build(those, reference, asked, window) returns b {
    prove every i in 0..these.size { a.placed[i].sweep == b.placed[i].sweep }
    equal_steps_keep_distance(a.placed, b.placed, these.size)
  }
}

// If two curves' first `n` sweeps are spaced alike, one curve's shifts are the other's plus a
// constant.
proof fn equal_steps_keep_distance(a: [Placed], b: [Placed], n: Int) {
  require 1 <= n <= a.size, n <= b.size
  require every i in 1..n {
    a[i].log_shift.units - a[i - 1].log_shift.units
      == b[i].log_shift.units - b[i - 1].log_shift.units
  }

  claim every i in 0..n {
    a[i].log_shift.units - b[i].log_shift.units == a[0].log_shift.units - b[0].log_shift.units
  }

  if n > 1 { equal_steps_keep_distance(a, b, n - 1) }
}
