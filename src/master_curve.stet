// Builds a master curve: crops each sweep to the window, aligns each pair of adjacent temperatures,
// chains those shifts to the reference, and fits the WLF constants.
import json { Json }
import server/store
import ./alignment { Alignment, Mismatch, PairShift }
import ./doubt { Doubt }
import ./method { Method, VerticalShift }
import ./sweep { Celsius, Decades, Point, Sweep }
import ./window { Window }
import ./wlf { NoFit, Observed, Wlf }

// A sweep's shift against its neighbor, which is the adjacent temperature toward the reference. The
// last two residuals are none for sweeps with one modulus.
pub data Link {
  neighbor: Celsius,
  log_shift: PairShift,
  residual: F64,
  storage_residual: F64? = none,
  loss_residual: F64? = none,
}

pub Link is Json { writes_null = true }

// `log_shift` is log10 of the shift factor, and is added to the sweep's log frequencies.
// `log_vertical_shift` is added to its log moduli, which `sweep` has as they were measured. Only
// the reference has no `link`. `sweep` has just the readings inside the curve's window.
pub data Placed {
  sweep: Sweep,
  log_shift: Decades,
  link: Link?,
  log_vertical_shift: VerticalShift = 0,
  points_left_out: Size = 0,
}

// Two adjacent temperatures that were joined, at a shift that may be wrong.
pub data DoubtfulPair { colder: Celsius, warmer: Celsius, reason: Doubt }

pub type WlfOutcome = fitted(Wlf) | unfitted(NoFit)

// Its claims are also tested whenever one is read from the disk, so they hold of a stored curve.
pub type MasterCurve {
  pub readonly reference: Celsius,
  pub readonly placed: List<Placed>,  // coldest first
  pub readonly wlf: WlfOutcome,

  // Coldest first. It's none in a curve that was stored before pairs were checked.
  pub readonly doubtful_pairs: List<DoubtfulPair>? = none,
  pub readonly method: Method = Method {},
  pub readonly window: Window = Window {},
}
  // No two sweeps have one temperature.
  // allow(slow-guard): a sample has at most 100 sweeps
  claim every j in 0..@placed.size {
    every i in 0..j { @placed[i].sweep.temperature < @placed[j].sweep.temperature }
  }

  // The reference's shift is exactly zero.
  claim any each in @placed {
    each.sweep.temperature == @reference and each.log_shift == 0 and each.link is none
  }

  // The reference appears as it was measured.
  claim every each in @placed {
    if each.sweep.temperature == @reference { each.log_vertical_shift == 0 }
  }

  // Every other shift is its neighbor's plus their pairwise shift, so it's the sum of the pairwise
  // shifts that lead to it.
  claim every i in 1..@placed.size {
    if @placed[i].sweep.temperature > @reference {
      hangs_from(@placed[i], @placed[i - 1])
    } else {
      hangs_from(@placed[i - 1], @placed[i])
    }
  }

  // The curve has no hole, and no joint that rests on a point or two.
  claim every i in 1..@placed.size {
    alignment.share_three_points(
      @placed[i - 1].sweep,
      @placed[i].sweep,
      @placed[i].log_shift.units - @placed[i - 1].log_shift.units,
    )
  }

pub MasterCurve is store.Row

// Two adjacent temperatures that couldn't be joined. `is_cropped` is whether the window left out a
// reading of either sweep, which only changes the advice.
pub data Gap { colder: Celsius, warmer: Celsius, reason: Mismatch, is_cropped: Bool }

// `too_few_points` has the temperatures at which the window leaves too little of a sweep.
pub type Refusal =
  | unknown_reference
  | no_loss_modulus
  | too_few_points(List<Celsius>)
  | gaps(List<Gap>)

// Whether this is all that `window` leaves of `measured`, with a count of the rest.
pub spec fn Placed.is_cropped_from(self, measured: Sweep, window: Window) -> Bool {
  opaque
  @sweep.temperature == measured.temperature
    and @sweep.points == window.readings_of(measured)
    and @sweep.points.size + @points_left_out == measured.points.size
}

pub fn Placed.matches(self, measured: Sweep, window: Window) -> Bool {
  claim result == @is_cropped_from(measured, window)

  window.crop(measured) == some(@sweep)
    and @points_left_out == measured.points.size - @sweep.points.size
}

// Whether `placed` is shifted by its own link plus its neighbor's shift.
spec fn hangs_from(placed: Placed, neighbor: Placed) -> Bool {
  placed.link is some(link)
    and link.neighbor == neighbor.sweep.temperature
    and placed.log_shift.units == neighbor.log_shift.units + link.log_shift.units
}

spec fn has_residuals_of(link: Link, pair: Alignment) -> Bool {
  identical(link.residual, pair.residual)
    and identical(link.storage_residual, pair.storage_residual)
    and identical(link.loss_residual, pair.loss_residual)
}

spec fn can_join(colder: Sweep, warmer: Sweep, how: Method) -> Bool {
  alignment.align(colder, warmer, how) succeeds
}

// Whether `gap` has these two temperatures, the reason that they can't be joined, and whether
// either has lost any readings.
spec fn is_gap_between(gap: Gap, colder: Cropped, warmer: Cropped, how: Method) -> Bool {
  gap.colder == colder.sweep.temperature
    and gap.warmer == warmer.sweep.temperature
    and alignment.align(colder.sweep, warmer.sweep, how) fails reason
    and gap.reason == reason
    and gap.is_cropped == (colder.points_left_out > 0 or warmer.points_left_out > 0)
}

// Whether `gaps` has each adjacent pair that can't be joined, and no other.
spec fn names_every_gap(gaps: [Gap], cropped: [Cropped], how: Method) -> Bool {
  (every i in 1..cropped.size {
    can_join(cropped[i - 1].sweep, cropped[i].sweep, how)
      or any gap in gaps { is_gap_between(gap, cropped[i - 1], cropped[i], how) }
  })
    and every gap in gaps {
      any i in 1..cropped.size { is_gap_between(gap, cropped[i - 1], cropped[i], how) }
    }
}

// Whether the window leaves some sweeps under five readings, and `named` has just their
// temperatures.
spec fn names_every_short_sweep(named: [Celsius], sweeps: [Sweep], window: Window) -> Bool {
  not named.is_empty()
    and named
      == sweeps.filter(each => window.readings_of(each).size < 5).map(each => each.temperature)
}

// Whether `pair` has these two temperatures, and their doubt.
spec fn is_entry_for(pair: DoubtfulPair, colder: Sweep, warmer: Sweep, how: Method) -> Bool {
  pair.colder == colder.temperature
    and pair.warmer == warmer.temperature
    and doubt.is_joined_with(colder, warmer, how, pair.reason)
}

// Whether `doubts` has each adjacent pair that's doubted and no other, once and coldest first.
spec fn names_every_doubt(doubts: [DoubtfulPair], placed: [Placed], how: Method) -> Bool {
  opaque
  (every i in 1..placed.size {
    doubt.is_joined_with(placed[i - 1].sweep, placed[i].sweep, how, none) or any pair in doubts {
      is_entry_for(pair, placed[i - 1].sweep, placed[i].sweep, how)
    }
  })
    and (every pair in doubts {
      any i in 1..placed.size {
        is_entry_for(pair, placed[i - 1].sweep, placed[i].sweep, how)
      }
    })
    and every k in 1..doubts.size { doubts[k - 1].colder < doubts[k].colder }
}

// Whether a technician can trust each pair that isn't in `doubts`. That's not claimed of every
// MasterCurve, since one that was stored earlier needn't meet it.
spec fn hides_no_mix_up(doubts: [DoubtfulPair], placed: [Placed], how: Method) -> Bool {
  opaque
  every i in 1..placed.size {
    is_plausible(placed[i - 1], placed[i], how) or any pair in doubts {
      pair.colder == placed[i - 1].sweep.temperature and pair.warmer == placed[i].sweep.temperature
    }
  }
}

// Whether these are two measurements, and the warmer is shifted below the colder. If one of two
// moduli decided their shift, their ranges also have to meet for both.
spec fn is_plausible(colder: Placed, warmer: Placed, how: Method) -> Bool {
  warmer.sweep.points != colder.sweep.points
    and warmer.log_shift < colder.log_shift
    and if how.fit is some(:storage | :loss) {
      doubt.both_moduli_meet(colder.sweep, warmer.sweep, how)
    }
}

// A sweep's shift, and how far its temperature is above the reference.
pub spec fn observation(placed: Placed, reference: Celsius) -> Observed {
  Observed { offset: F64(placed.sweep.temperature - reference), log_shift: F64(placed.log_shift) }
}

// Whether `outcome` is just what `wlf.fit` makes of every shift but the reference's.
spec fn is_fit_of(outcome: WlfOutcome, placed: [Placed], reference: Celsius) -> Bool {
  opaque
  observed = placed.filter(each => each.link is not none).map(each => observation(each, reference))
  match outcome {
    :fitted(constants) => wlf.fit(observed) returns found and identical(constants, found)
    :unfitted(reason) => wlf.fit(observed) fails failure and failure == reason
  }
}

// Fails with a Refusal. It lists every gap, so that one more round of measurements can fill them.
pub fn build(
  sweeps: [Sweep],
  reference: Celsius,
  asked: Method = Method {},
  window: Window = Window {},
) -> MasterCurve {
  require every j in 0..sweeps.size {
    every i in 0..j { sweeps[i].temperature < sweeps[j].temperature }
  }

  require every each in sweeps { each.has_loss() == sweeps[0].has_loss() }

  claim if succeeds {
    result.reference == reference
      and identical(result.window, window)
      and result.placed.size == sweeps.size
      and every i, each in result.placed { each.is_cropped_from(sweeps[i], window) }
  }

  // Both moduli are fitted if there are two, unless the technician chose otherwise.
  claim if succeeds {
    result.method == asked.for_sweeps(sweeps)
      and if sweeps[0].has_loss() {
        result.method.fit == some(asked.fit else :both)
      } else {
        result.method.fit is none
      }
  }

  claim if succeeds {
    every each in result.placed {
      each.log_vertical_shift.units
        == if asked.correct_for_temperature {
          sweep.log_kelvin(reference).units - sweep.log_kelvin(each.sweep.temperature).units
        } else {
          0
        }
    }
  }

  // Adjacent sweeps are shown at just the heights at which they were compared.
  claim if succeeds {
    every i in 1..sweeps.size {
      result.placed[i].log_vertical_shift.units - result.placed[i - 1].log_vertical_shift.units
        == asked.vertical_shift(sweeps[i].temperature, sweeps[i - 1].temperature).units
    }
  }

  // Adjacent sweeps end up exactly as far apart as aligning them said.
  claim if succeeds {
    every i in 1..sweeps.size {
      result.placed[i].log_shift.units - result.placed[i - 1].log_shift.units
        == alignment.align(
          result.placed[i - 1].sweep,
          result.placed[i].sweep,
          result.method,
        ).log_shift.units
    }
  }

  // Each pairwise shift comes with the residuals of that same pair.
  claim if succeeds {
    every i in 1..sweeps.size {
      outer = if sweeps[i].temperature > reference { i } else { i - 1 }
      result.placed[outer].link is some(link)
        and has_residuals_of(
          link,
          alignment.align(result.placed[i - 1].sweep, result.placed[i].sweep, result.method),
        )
    }
  }

  // The WLF constants and their residual are those of every shift but the reference's.
  claim if succeeds { is_fit_of(result.wlf, result.placed, reference) }

  // Each pair's doubt comes from that pair alone, so it doesn't depend on the reference.
  claim if succeeds {
    result.doubtful_pairs is some(doubts)
      and names_every_doubt(doubts, result.placed, result.method)
      and hides_no_mix_up(doubts, result.placed, result.method)
  }

  claim (fails Refusal.unknown_reference) == not sweeps.any(each => each.temperature == reference)
  claim (fails Refusal.no_loss_modulus)
    == (sweeps.any(each => each.temperature == reference)
      and asked.fit is not none
      and not sweeps[0].has_loss())
  claim if not (fails Refusal.unknown_reference) and not (fails Refusal.no_loss_modulus) {
    (fails Refusal.too_few_points(_)) == sweeps.any(each => window.readings_of(each).size < 5)
  }

  claim if fails Refusal.too_few_points(named) { names_every_short_sweep(named, sweeps, window) }
  claim if fails Refusal.gaps(gaps) {
    not gaps.is_empty()
      and names_every_gap(gaps, crop_all(sweeps, window), asked.for_sweeps(sweeps))
  }

  reference_at =
    sweeps.find_where(each => each.temperature == reference) else fail Refusal.unknown_reference
  if asked.fit is not none and not sweeps[0].has_loss() { fail Refusal.no_loss_modulus }

  how = asked.for_sweeps(sweeps)
  cropped = crop_all(sweeps, window)
  pairs = align_neighbors(cropped, how)
  shifts = chain(pairs, reference_at)
  placed = List.filled_by(sweeps.size, at => Placed {
    sweep: cropped[at].sweep,
    log_shift: shifts[at],
    link: link_of(sweeps, pairs, reference_at, at),
    log_vertical_shift: how.vertical_shift(sweeps[at].temperature, reference),
    points_left_out: cropped[at].points_left_out,
  })

  prove every i in 0..sweeps.size { placed[i].sweep == cropped[i].sweep }
  MasterCurve {
    reference,
    placed,
    wlf: fit_wlf(placed, reference),
    doubtful_pairs: list_doubtful_pairs(placed, pairs, how),
    method: how,
    window,
  }
}

// Another reference only moves the whole curve, with or without the correction.
pub proof fn reference_changes_no_pair(
  sweeps: [Sweep],
  one: Celsius,
  other: Celsius,
  asked: Method,
  window: Window,
) {
  require every j in 0..sweeps.size {
    every i in 0..j { sweeps[i].temperature < sweeps[j].temperature }
  }

  require every each in sweeps { each.has_loss() == sweeps[0].has_loss() }
  require sweeps.any(each => each.temperature == one), sweeps.any(each => each.temperature == other)

  claim if build(sweeps, one, asked, window) returns a
      and build(sweeps, other, asked, window) returns b {
    every i in 1..sweeps.size {
      a.placed[i].log_shift.units - a.placed[i - 1].log_shift.units
          == b.placed[i].log_shift.units - b.placed[i - 1].log_shift.units
        and a.placed[i].log_vertical_shift.units - a.placed[i - 1].log_vertical_shift.units
          == b.placed[i].log_vertical_shift.units - b.placed[i - 1].log_vertical_shift.units
    }
  }

  claim if build(sweeps, one, asked, window) returns a
      and build(sweeps, other, asked, window) returns b {
    every i in 1..sweeps.size {
      a.placed[if sweeps[i].temperature > one { i } else { i - 1 }].link is some(in_a)
        and b.placed[if sweeps[i].temperature > other { i } else { i - 1 }].link is some(in_b)
        and identical(in_a.residual, in_b.residual)
        and identical(in_a.storage_residual, in_b.storage_residual)
        and identical(in_a.loss_residual, in_b.loss_residual)
    }
  }

  claim if build(sweeps, one, asked, window) returns a
      and build(sweeps, other, asked, window) returns b {
    a.doubtful_pairs is some(these)
      and b.doubtful_pairs is some(those)
      and every pair in these { those.has(pair) }
  }

  claim if build(sweeps, one, asked, window) fails Refusal.gaps(these) {
    build(sweeps, other, asked, window) fails Refusal.gaps(those)
      and every gap in these { those.has(gap) }
  }

  if build(sweeps, one, asked, window) returns a
      and build(sweeps, other, asked, window) returns b
      and a.doubtful_pairs is some(these)
      and b.doubtful_pairs is some(those) {
    same_sweeps_get_same_doubts(these, those, a.placed, b.placed, a.method)
  }
}

proof fn same_sweeps_get_same_doubts(
  these: [DoubtfulPair],
  those: [DoubtfulPair],
  a: [Placed],
  b: [Placed],
  how: Method,
) {
  require a.size == b.size, every i in 0..a.size { a[i].sweep == b[i].sweep }
  require names_every_doubt(these, a, how), names_every_doubt(those, b, how)
  claim every pair in these { those.has(pair) }
}

// Whatever is outside the window may be changed, added or taken away.
pub proof fn outside_readings_change_no_shift(
  these: [Sweep],
  those: [Sweep],
  reference: Celsius,
  asked: Method,
  window: Window,
) {
  require every j in 0..these.size {
    every i in 0..j { these[i].temperature < these[j].temperature }
  }

  require these.size == those.size
  require every each in these { each.has_loss() == these[0].has_loss() }
  require every i, each in those {
    each.temperature == these[i].temperature
      and each.has_loss() == these[i].has_loss()
      and window.readings_of(each) == window.readings_of(these[i])
  }

  claim if build(these, reference, asked, window) returns a
      and build(those, reference, asked, window) returns b {
    every i in 0..these.size {
      a.placed[i].sweep == b.placed[i].sweep
        and a.placed[i].log_shift == b.placed[i].log_shift
        and a.placed[i].log_vertical_shift == b.placed[i].log_vertical_shift
    }
  }

  if build(these, reference, asked, window) returns a
      and build(those, reference, asked, window) returns b {
    prove every i in 0..these.size { a.placed[i].sweep == b.placed[i].sweep }
    prove a.method == b.method
    equal_steps_keep_distance(a.placed, b.placed, these.size)
  }
}

// If two curves' first `n` sweeps are spaced alike, one curve's shifts are the other's plus a
// constant.
proof fn equal_steps_keep_distance(a: [Placed], b: [Placed], n: Int) {
  require 1 <= n <= a.size, n <= b.size
  require every i in 1..n {
    a[i].log_shift.units - a[i - 1].log_shift.units
      == b[i].log_shift.units - b[i - 1].log_shift.units
  }

  claim every i in 0..n {
    a[i].log_shift.units - b[i].log_shift.units == a[0].log_shift.units - b[0].log_shift.units
  }

  if n > 1 { equal_steps_keep_distance(a, b, n - 1) }
}

// What a window leaves of a sweep.
data Cropped { sweep: Sweep, points_left_out: Size }

// A sweep that's left too short is never dropped, since a curve has to have every reading inside
// its window.
fn crop_all(sweeps: [Sweep], window: Window) -> List<Cropped> {
  claim if succeeds {
    result.size == sweeps.size and every i, each in sweeps {
      window.crop(each) == some(result[i].sweep)
        and result[i].sweep.points.size + result[i].points_left_out == each.points.size
    }
  }

  claim if fails {
    fails Refusal.too_few_points(named) and names_every_short_sweep(named, sweeps, window)
  }

  var cropped = List<Cropped>(), too_short = List<Celsius>()
  for each in sweeps {
    match window.crop(each) {
      some(kept) => {
        points_left_out = each.points.size - kept.points.size
        cropped.push(Cropped { sweep: kept, points_left_out })
      }
      none => too_short.push(each.temperature)
    }
  }

  if not too_short.is_empty() { fail Refusal.too_few_points(too_short) }
  cropped
}

// Whether `pair` is what aligning these two finds.
spec fn is_alignment_of(pair: Alignment, colder: Sweep, warmer: Sweep, how: Method) -> Bool {
  alignment.align(colder, warmer, how) returns found
    and identical(pair, found)
    and alignment.share_three_points(colder, warmer, pair.log_shift.units)
    and alignment.have_common_modulus(colder, warmer, how)
}

// Item i is the shift of sweep i + 1 against sweep i. A pair is always aligned that way round, so
// that another reference moves the master curve without changing its shape.
fn align_neighbors(cropped: [Cropped], how: Method) -> List<Alignment> {
  claim if fails {
    fails Refusal.gaps(gaps) and not gaps.is_empty() and names_every_gap(gaps, cropped, how)
  }

  claim if succeeds {
    every i in 1..cropped.size {
      i <= result.size
        and is_alignment_of(result[i - 1], cropped[i - 1].sweep, cropped[i].sweep, how)
    }
  }

  var pairs = List<Alignment>(), gaps = List<Gap>()
  for i in 1..cropped.size {
    invariant if gaps.is_empty() {
      every k in 1..i {
        is_alignment_of(pairs[k - 1], cropped[k - 1].sweep, cropped[k].sweep, how)
      }
    }

    (colder, warmer) = (cropped[i - 1], cropped[i])
    pair = alignment.align(colder.sweep, warmer.sweep, how) catch reason {
      gaps.push(Gap {
        colder: colder.sweep.temperature,
        warmer: warmer.sweep.temperature,
        reason,
        is_cropped: colder.points_left_out > 0 or warmer.points_left_out > 0,
      })

      continue
    }

    pairs.push(pair)
  }

  if not gaps.is_empty() { fail Refusal.gaps(gaps) }
  pairs
}

// Returns each sweep's shift. It starts from the coldest, which is as far from the reference as the
// pairs between them add up to.
fn chain(pairs: [Alignment], reference_at: Size) -> List<Decades> {
  require reference_at <= pairs.size
  claim result.size == pairs.size + 1 and result[reference_at] == 0
  claim every i in 1..result.size {
    result[i].units - result[i - 1].units == pairs[i - 1].log_shift.units
  }

  var shifts: List<Decades> = [-pairs[..reference_at].sum(pair => pair.log_shift)]
  for i, pair in pairs {
    invariant every k in 0..=i {
      shifts[k].units == total_units(pairs[..k]) - total_units(pairs[..reference_at])
    }

    shifts.push(shifts[i] + pair.log_shift)
  }

  shifts
}

spec fn total_units(pairs: [Alignment]) -> Int { pairs.sum(pair => pair.log_shift.units) }

fn link_of(sweeps: [Sweep], pairs: [Alignment], reference_at: Size, at: Size) -> Link? {
  if at > reference_at {
    link_to(sweeps[at - 1], pairs[at - 1].log_shift, pairs[at - 1])
  } else if at < reference_at {
    link_to(sweeps[at + 1], -pairs[at].log_shift, pairs[at])
  } else {
    none
  }
}

fn link_to(neighbor: Sweep, log_shift: PairShift, pair: Alignment) -> Link {
  Alignment { residual, storage_residual, loss_residual, .. } = pair
  Link { neighbor: neighbor.temperature, log_shift, residual, storage_residual, loss_residual }
}

// `pairs[i]` is what aligning `placed[i]` and the next sweep found.
fn list_doubtful_pairs(placed: [Placed], pairs: [Alignment], how: Method) -> List<DoubtfulPair> {
  proved require every j in 0..placed.size {
    every i in 0..j { placed[i].sweep.temperature < placed[j].sweep.temperature }
  }

  proved require every i in 1..placed.size {
    i <= pairs.size
      and is_alignment_of(pairs[i - 1], placed[i - 1].sweep, placed[i].sweep, how)
      and placed[i].log_shift.units - placed[i - 1].log_shift.units == pairs[i - 1].log_shift.units
  }

  claim names_every_doubt(result, placed, how)
  claim hides_no_mix_up(result, placed, how)

  var doubts = List<DoubtfulPair>()
  for i in 1..placed.size {
    (colder, warmer) = (placed[i - 1].sweep, placed[i].sweep)
    reason = doubt.first_reason(colder, warmer, how, pairs[i - 1]) else continue
    doubts.push(DoubtfulPair { colder: colder.temperature, warmer: warmer.temperature, reason })
  }

  doubts
}

fn fit_wlf(placed: [Placed], reference: Celsius) -> WlfOutcome {
  claim is_fit_of(result, placed, reference)

  others =
    placed.filter_map(each => if each.link is none { none } else { each.observed(reference) })
  :fitted(wlf.fit(others) catch reason { return :unfitted(reason) })
}

fn Placed.observed(self, reference: Celsius) -> Observed {
  Observed { offset: F64(@sweep.temperature - reference), log_shift: F64(@log_shift) }
}

// How far a sweep's shift is above the WLF equation's, if that was fitted.
pub fn MasterCurve.wlf_residual(self, placed: Placed) -> F64? {
  claim match @wlf {
    :fitted(constants) => result is some(residual)
      and identical(residual, wlf.miss(constants.c1, constants.c2, observation(placed, @reference)))
    :unfitted(_) => result is none
  }

  :fitted(constants) = @wlf else return none
  constants.residual_of(placed.observed(@reference))
}

// A measured point, moved by its sweep's two shifts. `temperature` says which sweep it's from.
pub data ReducedPoint {
  log_frequency: Decades,
  log_modulus: Decades,
  log_loss: Decades?,
  temperature: Celsius,
}

pub ReducedPoint is Json { writes_null = true }

// Whether its loss is exactly as far from its storage as was measured, or neither has a loss.
spec fn has_ratio_of(reduced: ReducedPoint, measured: Point) -> Bool {
  match measured.log_loss {
    some(loss) => reduced.log_loss is some(moved)
      and moved.units - reduced.log_modulus.units == loss.units - measured.log_modulus.units
    none => reduced.log_loss is none
  }
}

// Whether these are every point of every sweep, from the lowest reduced frequency to the highest.
pub spec fn MasterCurve.has_just_these_points(self, points: [ReducedPoint]) -> Bool {
  points.size == @placed.sum(each => each.sweep.points.size)
    and (every i in 1..points.size { points[i - 1].log_frequency <= points[i].log_frequency })
    and every each in @placed {
      every point in each.sweep.points {
        any reduced in points {
          reduced.log_frequency.units == point.log_frequency.units + each.log_shift.units
            and reduced.log_modulus.units == point.log_modulus.units + each.log_vertical_shift.units
            and has_ratio_of(reduced, point)
            and reduced.temperature == each.sweep.temperature
        }
      }
    }
}

pub fn MasterCurve.points(self) -> List<ReducedPoint> {
  claim @has_just_these_points(result)

  var points = List<ReducedPoint>()
  for each in @placed {
    for point in each.sweep.points {
      points.push(ReducedPoint {
        log_frequency: point.log_frequency + each.log_shift,
        log_modulus: point.log_modulus + each.log_vertical_shift,
        log_loss: point.log_loss.map(loss => loss + each.log_vertical_shift),
        temperature: each.sweep.temperature,
      })
    }
  }

  points.sort_by(point => point.log_frequency)
  points
}
